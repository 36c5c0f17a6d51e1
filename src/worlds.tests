// Generated sales. A world is small, so that records often share a day or fall on a deadline, and
// it counts wood in logs of one size, so that a model can follow each of them.
import random { Rng }
import ./helpers { day }
import ./risk { Clause, Ground }
import ./sale { Contract, Damage, Harvest, Lot, Sale, SalvagePrice, SoldStand, Stand, Status }
import ./sale { Decline, Stock, Survey }
import ./timber { revise }
import ./units { Price, Volume }

pub const last_day = 12
const signed = 2
pub const last_deadline = signed + last_day
const grades: List<Text> = ["A", "B", "C", "D"]
const species: List<Text> = ["spruce", "pine"]
const plot_names: List<Text> = ["North", "South", "Brook"]

// Brook is in the contract too, if that has three stands.
const reserve_names: List<Text> = ["Ridge", "Brook", "Mill Side", "Owl Wood"]

// The species and the rank of each lot in a stand. Two share a species, and two a grade.
const kinds: List<(Text, Int)> = [("spruce", 1), ("spruce", 0), ("pine", 0)]

type Day = Int where 0 <= it <= last_day
pub type Count = Int where 0 <= it <= 3
type Spare = Int where 0 <= it <= 14
type Grade = Int where 0 <= it <= 3
type Litres = Int where 1 <= it <= 25_000
type Passing = at_felling | on(Day) | at_signing

pub data World {
  log_litres: Litres,
  passing: Passing,
  salvage_days: Count,
  salvage_prices: [[Price; 3]; 2],  // Sorted for the sale, but not always below the agreed price.
  plots: List<Plot>,
  reserves: List<Reserve>,
} where 1 <= plots.size <= 3 and reserves.size <= 4

// What a test takes as its input.
pub type Drawn = quiet(World) | busy(u64) | salvaged(u64)

pub fn Drawn.world(self) -> World {
  match self {
    :quiet(world) => world
    :busy(seed) => World.busy(seed)
    :salvaged(seed) => World.salvaged(seed)
  }
}

// A contracted stand.
data Plot { days_early: Day, deals: [Deal; 3], visits: List<Visit>, loads: List<Load> }
  where visits.size <= 6 and loads.size <= 6

data Deal { spare: Spare, price: Price, replaced: Count }

// A stand in the register. `stock` has its logs of each species that are A, B and C.
data Reserve { status: Status, health: Health, stock: [[Count; 3]; 2], declined: List<Pick> = [] }
  where declined.size <= 4

// A contracted lot. Its plot is the last one, if the world has fewer.
data Pick { plot: Int, lot: Int } where 0 <= plot < 3 and 0 <= lot < 3

type Health = never_surveyed | clean | attacked | damaged

// For each lot that it looked at, `found` has the logs that are now B, C and D.
data Visit { on: Day, backdated: Count?, found: [[Count; 3]?; 3] }
data Load { on: Day, lot: Int, cut_as: Grade?, logs: Count } where 0 <= lot < 3

pub fn World.logs(self, count: Int) -> Volume { Volume.units(count * @log_litres) }

// The sale is valid, though its surveys and harvests together may need more wood than there is.
pub fn World.sale(self) -> Sale {
  risk_passes = match @passing {
    :at_signing => Clause.at_signing
    :on(number) => Clause.on(day(max(number, signed)))
    :at_felling => Clause.at_felling
  }

  contract = Contract { signed: day(signed), risk_passes, salvage_days: @salvage_days, stands: [] }
  var sale = Sale { as_of: day(last_day), grades, contract }
  for at, prices in @salvage_prices {
    for worse, price in prices.sorted().reversed() {
      grade = grades[worse + 1]
      sale.salvage_prices.push(SalvagePrice { species: species[at], grade, price })
    }
  }

  for at, plot in @plots {
    name = plot_names[at]
    sale.contract.stands.push(SoldStand {
      name,
      cut_by: day(last_deadline - plot.days_early),
      lots: List.filled_by(kinds.size, lot => @lot(plot, lot)),
    })

    sale.surveys.append(plot.visits.map(visit => @survey(name, visit)))
    sale.harvests.append(plot.loads.map(load => @harvest(name, load)))
  }

  for at, reserve in @reserves { @register(edit sale, reserve_names[at], reserve) }
  sale
}

fn World.register(self, edit sale: Sale, name: Str, reserve: Reserve) {
  var stand = Stand { name, status: reserve.status }
  for at, counts in reserve.stock {
    for rank, count in counts {
      stand.stock.push(Stock { species: species[at], grade: grades[rank], volume: @logs(count) })
    }
  }

  for pick in reserve.declined {
    (replaces, lot) = pick.of(sale)
    sale.declines.push(Decline { replaces, species: lot.species, grade: lot.grade, stand: name })
  }

  // A contracted stand has surveys of its own, and a sale in which it's protected isn't valid.
  is_contracted = sale.contract.stands.any(sold => sold.name == name)
  if is_contracted and stand.status == :protected { stand.status = :available }
  sale.register.push(stand)
  if is_contracted { return }

  visit = match reserve.health {
    :never_surveyed => return
    :clean => Visit { on: signed, backdated: none, found: [[0, 0, 0], none, none] }
    :attacked => Visit { on: signed, backdated: 1, found: [none, none, none] }
    :damaged => Visit { on: signed, backdated: none, found: [none, none, [1, 0, 0]] }
  }

  sale.surveys.push(@survey(name, visit))
}

fn Pick.of(self, sale: Sale) -> (Text, Lot) {
  stand = sale.contract.stands[min(@plot, sale.contract.stands.size - 1)]
  (stand.name, stand.lots[@lot])
}

// A lot is large enough for its surveys alone, and for its harvests alone.
fn World.lot(self, plot: Plot, lot: Int) -> Lot {
  surveyed = plot.visits.filter_map(visit => visit.found[lot]).map(found => found.sum()).max()
  cut = plot.loads.filter(load => load.lot == lot).sum(load => load.logs)
  deal = plot.deals[lot]
  size = max(surveyed else 0, cut) + deal.spare
  Lot {
    species: kinds[lot].0,
    grade: grades[kinds[lot].1],
    volume: @logs(size),
    price: deal.price,
    replaced: @logs(min(deal.replaced, size)),
  }
}

fn World.survey(self, stand: Str, visit: Visit) -> Survey {
  var damage = List<Damage>()
  for lot, (name, rank) in kinds {
    found = visit.found[lot] else continue
    for now in rank + 1..grades.size {
      volume = @logs(found[now - 1])
      damage.push(Damage { species: name, grade: grades[rank], now: grades[now], volume })
    }
  }

  infested_since = visit.backdated.map(days => day(visit.on - days))
  Survey { stand, date: day(visit.on), infested_since, damage }
}

fn World.harvest(self, stand: Str, load: Load) -> Harvest {
  Harvest {
    stand,
    date: day(max(load.on, signed)),
    species: kinds[load.lot].0,
    grade: grades[kinds[load.lot].1],
    cut_as: load.cut_as.map(rank => grades[rank]),
    volume: @logs(load.logs),
  }
}

// A test's own worlds shrink well, but are mostly quiet, and their lots seldom compete for a stand.
// These have many records and several healthy stands.
fn World.busy(seed: u64) -> World {
  var rng = random.new(seed)
  var world = World {
    log_litres: rng.between(1, 25_000),
    passing: [Passing.at_felling, :at_felling, :on(any_day(edit rng)), :at_signing][rng.below(4)],
    salvage_days: rng.below(4),
    salvage_prices: [any_prices(edit rng), any_prices(edit rng)],
    plots: List.filled_by(rng.between(2, 3), _ => any_plot(edit rng)),
    reserves: List.filled_by(4, _ => any_reserve(edit rng)),
  }

  for edit reserve in world.reserves {
    reserve.declined = List.filled_by(rng.below(4), _ => any_pick(edit rng))
  }

  world
}

// In a busy world, some overdue wood is nearly always left. These have little damage, and loads
// that often clear all of it.
fn World.salvaged(seed: u64) -> World {
  var rng = random.new(seed), world = World.busy(seed)
  for edit plot in world.plots {
    plot.visits = List.filled_by(rng.between(3, 6), _ => light_visit(edit rng))
    plot.loads = List.filled_by(rng.between(2, 4), _ => Load {
      on: any_day(edit rng),
      lot: 1,
      cut_as: rng.between(1, 3),
      logs: rng.between(1, 3),
    })
  }

  world
}

// A quarter of these are clean, and a few are of another lot.
fn light_visit(edit rng: Rng) -> Visit {
  var visit = Visit { on: any_day(edit rng), backdated: none, found: [none, none, none] }
  if rng.chance(0.25) { return visit }
  if rng.chance(0.3) { visit.backdated = rng.below(4) }
  visit.found[if rng.chance(0.8) { 1 } else { 2 }] = [rng.below(2), rng.below(2), rng.below(2)]
  visit
}

fn any_day(edit rng: Rng) -> Day { rng.between(0, last_day) }
fn any_counts(edit rng: Rng) -> [Count; 3] { [rng.below(4), rng.below(4), rng.below(4)] }
fn count_or_none(edit rng: Rng) -> Count? { Count.of(rng.below(6)) }

fn any_prices(edit rng: Rng) -> [Price; 3] {
  [Price.units(rng.below(9_000)), Price.units(rng.below(9_000)), Price.units(rng.below(9_000))]
}

fn any_finding(edit rng: Rng) -> [Count; 3]? {
  if rng.chance(0.6) { any_counts(edit rng) } else { none }
}

fn any_deal(edit rng: Rng) -> Deal {
  Deal {
    spare: rng.between(2, 9),
    price: Price.units(rng.between(5_000, 12_000)),
    replaced: rng.below(3),
  }
}

fn any_plot(edit rng: Rng) -> Plot {
  felling_day = any_day(edit rng)
  Plot {
    days_early: rng.below(7),
    deals: [any_deal(edit rng), any_deal(edit rng), any_deal(edit rng)],
    visits: List.filled_by(rng.below(7), _ => Visit {
      on: any_day(edit rng),
      backdated: count_or_none(edit rng),
      found: [any_finding(edit rng), any_finding(edit rng), any_finding(edit rng)],
    }),
    loads: List.filled_by(rng.below(7), _ => Load {
      on: if rng.chance(0.5) { felling_day } else { any_day(edit rng) },
      lot: rng.below(3),
      cut_as: count_or_none(edit rng),
      logs: rng.below(4),
    }),
  }
}

fn any_reserve(edit rng: Rng) -> Reserve {
  Reserve {
    status: if rng.chance(0.6) { :available } else { Status.all[rng.below(3)] },
    health: if rng.chance(0.5) { :clean } else { Health.all[rng.below(4)] },
    stock: [any_counts(edit rng), any_counts(edit rng)],
  }
}

fn any_pick(edit rng: Rng) -> Pick { Pick { plot: rng.below(3), lot: rng.below(3) } }

// The other tests would still pass if the worlds stopped reaching these cases.
test "busy worlds have every kind of loss, and lots that compete for substitutes" {
  var revisions = List<timber.Revision>()
  for seed in 0..100 {
    revision = revise(World.busy(u64(seed)).sale()) catch _ { continue }
    revisions.push(revision)
  }

  expect 60 <= revisions.size < 100
  for ground in Ground.all {
    expect revisions.count(one => one.losses.any(loss => loss.ground == ground)) >= 20
  }

  expect revisions.count(one => {
    Set.of(one.substitutes.map(offer => offer.stand)).size >= 2
      and Set.of(one.substitutes.map(offer => offer.replaces)).size >= 2
      and not one.shortfalls.is_empty()
  }) >= 20
}
