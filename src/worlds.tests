// Generated sales. A world is small, so that records often share a day or fall on a deadline, and
// it counts wood in logs of one size, so that a model can follow each of them.
import random { Rng }
import ./helpers { day }
import ./risk { Clause, Ground }
import ./sale { Contract, Damage, Harvest, Lot, Sale, SalvagePrice, SoldStand, Stand, Status }
import ./sale { Acceptance, Decline, Extension, Stock, Survey }
import ./timber { revise }
import ./units { Price, Volume }

pub const last_day = 12
const signed = 2
pub const last_deadline = signed + last_day
const grades: List<Text> = ["A", "B", "C", "D"]
const species: List<Text> = ["spruce", "pine"]
const plot_names: List<Text> = ["North", "South", "Brook"]

// Brook is in the contract too, if that has three stands.
const reserve_names: List<Text> = ["Ridge", "Brook", "Mill Side", "Owl Wood"]

// The species and the rank of each lot in a stand. Two share a species, and two a grade.
const kinds: List<(Text, Int)> = [("spruce", 1), ("spruce", 0), ("pine", 0)]

type Day = Int where 0 <= it <= last_day
pub type Count = Int where 0 <= it <= 3
type Spare = Int where 0 <= it <= 14
type Grade = Int where 0 <= it <= 3
type Litres = Int where 1 <= it <= 25_000
type Passing = at_felling | on(Day) | at_signing

pub data World {
  log_litres: Litres,
  passing: Passing,
  salvage_days: Count,
  salvage_prices: [[Price; 3]; 2],  // Sorted for the sale, but not always below the agreed price.
  plots: List<Plot>,
  reserves: List<Reserve>,
  reprieves: List<Reprieve> = [],
} where 1 <= plots.size <= 3 and reserves.size <= 4 and reprieves.size <= 8

// What a test takes as its input.
pub type Drawn = quiet(World) | busy(u64) | salvaged(u64) | amended(u64) | extended(u64)

pub fn Drawn.world(self) -> World {
  match self {
    :quiet(world) => world
    :busy(seed) => World.busy(seed)
    :salvaged(seed) => World.salvaged(seed)
    :amended(seed) => World.amended(seed)
    :extended(seed) => World.extended(seed)
  }
}

// A contracted stand.
data Plot { days_early: Day, deals: [Deal; 3], visits: List<Visit>, loads: List<Load> }
  where visits.size <= 6 and loads.size <= 6

data Deal { spare: Spare, price: Price, replaced: Count }

// A stand in the register. `stock` has its logs of each species that are A, B and C.
// Its takes come on top of that, and they and its own records only count if it can be accepted.
data Reserve {
  status: Status,
  health: Health,
  stock: [[Count; 3]; 2],
  declined: List<Pick> = [],
  takes: List<Take> = [],
  visits: List<Visit> = [],
  loads: List<Load> = [],
} where declined.size <= 4 and takes.size <= 6 and visits.size <= 6 and loads.size <= 6

// An acceptance. If it `is_best`, it's of A whatever the lot's grade.
data Take { pick: Pick, is_best: Bool, on: Day, days_to_cut: Day, logs: Int } where 1 <= logs <= 6

// A contracted lot. Its plot is the last one, if the world has fewer.
data Pick { plot: Int, lot: Int } where 0 <= plot < 3 and 0 <= lot < 3

// An extension. `stand` counts round the stands that the buyer has wood in.
data Reprieve { stand: Int, on: Day, days_to_cut: Day } where 0 <= stand < 12

type Health = never_surveyed | clean | attacked | damaged

// For each lot that it looked at, `found` has the logs that are now B, C and D.
data Visit { on: Day, backdated: Count?, found: [[Count; 3]?; 3] }
data Load { on: Day, lot: Int, cut_as: Grade?, logs: Count } where 0 <= lot < 3

pub fn World.logs(self, count: Int) -> Volume { Volume.units(count * @log_litres) }

// The sale is valid, though its surveys and harvests together may need more wood than there is.
pub fn World.sale(self) -> Sale {
  risk_passes = match @passing {
    :at_signing => Clause.at_signing
    :on(number) => Clause.on(day(max(number, signed)))
    :at_felling => Clause.at_felling
  }

  contract = Contract { signed: day(signed), risk_passes, salvage_days: @salvage_days, stands: [] }
  var sale = Sale { as_of: day(last_day), grades, contract }
  for at, prices in @salvage_prices {
    for worse, price in prices.sorted().reversed() {
      grade = grades[worse + 1]
      sale.salvage_prices.push(SalvagePrice { species: species[at], grade, price })
    }
  }

  for at, plot in @plots {
    name = plot_names[at]
    sale.contract.stands.push(SoldStand {
      name,
      cut_by: day(last_deadline - plot.days_early),
      lots: List.filled_by(kinds.size, lot => @lot(plot, lot)),
    })

    sale.surveys.append(plot.visits.map(visit => @survey(name, visit)))
    sale.harvests.append(plot.loads.map(load => @harvest(name, load)))
  }

  for at, reserve in @reserves { @register(edit sale, reserve_names[at], reserve) }

  stocked = sale.contract.stands.filter(stand => stand.lots.any(lot => lot.volume > 0))
  bought = Set.of(stocked.map(stand => stand.name) + sale.acceptances.map(one => one.stand)).keys()
  if not bought.is_empty() {
    sale.extensions = @reprieves.map(one => one.extension(bought))
  }

  sale
}

fn Reprieve.extension(self, stands: [Text]) -> Extension {
  on = max(@on, signed)
  Extension { stand: stands[@stand % stands.size], date: day(on), cut_by: day(on + @days_to_cut) }
}

fn World.register(self, edit sale: Sale, name: Str, reserve: Reserve) {
  var stand = Stand { name, status: reserve.status }
  for at, counts in reserve.stock {
    for rank, count in counts {
      stand.stock.push(Stock { species: species[at], grade: grades[rank], volume: @logs(count) })
    }
  }

  for pick in reserve.declined {
    (replaces, lot) = pick.of(sale)
    sale.declines.push(Decline { replaces, species: lot.species, grade: lot.grade, stand: name })
  }

  // A contracted stand has surveys of its own, and a sale in which it's protected isn't valid.
  is_contracted = sale.contract.stands.any(sold => sold.name == name)
  if is_contracted and stand.status == :protected { stand.status = :available }
  sale.register.push(stand)
  if is_contracted { return }

  if reserve.status == :available and reserve.health is :never_surveyed | :clean {
    @accept(edit sale, name, reserve)
  }

  visit = match reserve.health {
    :never_surveyed => return
    :clean => Visit { on: signed, backdated: none, found: [[0, 0, 0], none, none] }
    :attacked => Visit { on: signed, backdated: 1, found: [none, none, none] }
    :damaged => Visit { on: signed, backdated: none, found: [none, none, [1, 0, 0]] }
  }

  sale.surveys.push(@survey(name, visit))
}

// The stand is the last in the register so far.
fn World.accept(self, edit sale: Sale, name: Str, reserve: Reserve) {
  taken = reserve.takes.map(one => @acceptance(sale, name, one))
  sale.acceptances.extend(taken)
  for edit stock in sale.register[sale.register.size - 1].stock {
    stock.volume += of_stock(taken, stock.species, stock.grade).sum(one => one.volume)
  }

  // Beetles are only found after the last acceptance, and in no more wood than was accepted.
  last = taken.map(one => one.date).max() else return
  for visit in reserve.visits {
    var survey = @survey(name, visit)
    lines = survey.damage.filter(line => may_be_reported(taken, line))
    survey.damage = lines.filter(line => {
      found = lines.filter(other => (other.species, other.grade) == (line.species, line.grade))
      bought = of_stock(taken, line.species, line.grade)
      bought.is_empty() or found.sum(one => one.volume) <= bought.sum(one => one.volume)
    })

    if survey.date > last { sale.surveys.push(survey) }
  }

  for load in reserve.loads.map(load => @harvest(name, load)) {
    if of_stock(taken, load.species, load.grade).any(one => one.date <= load.date) {
      sale.harvests.push(load)
    }
  }
}

// Takes one stand's acceptances. A later line of one of their species has to name one's stock.
pub fn may_be_reported(taken: [Acceptance], line: Damage) -> Bool {
  taken.all(one => one.species != line.species)
    or not of_stock(taken, line.species, line.grade).is_empty()
}

fn of_stock(taken: [Acceptance], kind: Str, grade: Str) -> List<Acceptance> {
  taken.filter(one => one.species == kind and one.cut_as == grade)
}

fn World.acceptance(self, sale: Sale, stand: Str, taken: Take) -> Acceptance {
  (replaces, lot) = taken.pick.of(sale)
  on = max(taken.on, signed)
  Acceptance {
    date: day(on),
    stand,
    replaces,
    species: lot.species,
    grade: lot.grade,
    cut_as: if taken.is_best { "A" } else { lot.grade },
    volume: @logs(taken.logs),
    price: lot.price,
    cut_by: day(min(on + taken.days_to_cut, last_deadline)),
  }
}

pub fn World.without_acceptances(self) -> World {
  World { ..self, reserves: @reserves.map(reserve => Reserve { ..reserve, takes: [] }) }
}

fn Pick.of(self, sale: Sale) -> (Text, Lot) {
  stand = sale.contract.stands[min(@plot, sale.contract.stands.size - 1)]
  (stand.name, stand.lots[@lot])
}

// A lot is large enough for its surveys alone, and for its harvests alone.
fn World.lot(self, plot: Plot, lot: Int) -> Lot {
  surveyed = plot.visits.filter_map(visit => visit.found[lot]).map(found => found.sum()).max()
  cut = plot.loads.filter(load => load.lot == lot).sum(load => load.logs)
  deal = plot.deals[lot]
  size = max(surveyed else 0, cut) + deal.spare
  Lot {
    species: kinds[lot].0,
    grade: grades[kinds[lot].1],
    volume: @logs(size),
    price: deal.price,
    replaced: @logs(min(deal.replaced, size)),
  }
}

fn World.survey(self, stand: Str, visit: Visit) -> Survey {
  var damage = List<Damage>()
  for lot, (name, rank) in kinds {
    found = visit.found[lot] else continue
    for now in rank + 1..grades.size {
      volume = @logs(found[now - 1])
      damage.push(Damage { species: name, grade: grades[rank], now: grades[now], volume })
    }
  }

  infested_since = visit.backdated.map(days => day(visit.on - days))
  Survey { stand, date: day(visit.on), infested_since, damage }
}

fn World.harvest(self, stand: Str, load: Load) -> Harvest {
  Harvest {
    stand,
    date: day(max(load.on, signed)),
    species: kinds[load.lot].0,
    grade: grades[kinds[load.lot].1],
    cut_as: load.cut_as.map(rank => grades[rank]),
    volume: @logs(load.logs),
  }
}

// A test's own worlds shrink well, but are mostly quiet, and their lots seldom compete for a stand.
// These have many records and several healthy stands.
fn World.busy(seed: u64) -> World {
  var rng = random.new(seed)
  var world = World {
    log_litres: rng.between(1, 25_000),
    passing: [Passing.at_felling, :at_felling, :on(any_day(edit rng)), :at_signing][rng.below(4)],
    salvage_days: rng.below(4),
    salvage_prices: [any_prices(edit rng), any_prices(edit rng)],
    plots: List.filled_by(rng.between(2, 3), _ => any_plot(edit rng)),
    reserves: List.filled_by(4, _ => any_reserve(edit rng)),
  }

  for edit reserve in world.reserves {
    reserve.declined = List.filled_by(rng.below(4), _ => any_pick(edit rng))
  }

  world
}

// In a busy world, some overdue wood is nearly always left. These have little damage, and loads
// that often clear all of it.
fn World.salvaged(seed: u64) -> World {
  var rng = random.new(seed), world = World.busy(seed)
  for edit plot in world.plots {
    plot.visits = List.filled_by(rng.between(3, 6), _ => light_visit(edit rng))
    plot.loads = List.filled_by(rng.between(2, 4), _ => Load {
      on: any_day(edit rng),
      lot: 1,
      cut_as: rng.between(1, 3),
      logs: rng.between(1, 3),
    })
  }

  world
}

// These have stands with several acceptances of one stock, which often tie, and then beetles.
fn World.amended(seed: u64) -> World {
  var rng = random.new(seed), world = World.salvaged(seed)
  world.passing = [Passing.at_felling, :on(any_day(edit rng)), :at_signing][rng.below(3)]
  for edit reserve in world.reserves {
    if rng.chance(0.3) { continue }
    reserve.status = :available
    reserve.health = :never_surveyed
    reserve.takes = List.filled_by(rng.between(2, 6), _ => Take {
      pick: any_pick(edit rng),
      is_best: rng.chance(0.8),
      on: [2, 2, 4, 6][rng.below(4)],
      days_to_cut: [2, 6, 8, 12, 12, 12][rng.below(6)],
      logs: rng.between(2, 6),
    })

    reserve.visits = List.filled_by(rng.below(5), _ => {
      var visit = light_visit(edit rng)
      visit.on = rng.between(5, last_day)
      visit
    })

    // This attack began between two of the acceptances, and no later survey corrects all of it.
    if rng.chance(0.5) {
      reserve.visits.retain(visit => visit.found[1] is some(found) and found.sum() > 1)
      reserve.visits.push(Visit { on: 7, backdated: 3, found: [none, any_counts(edit rng), none] })
    }

    reserve.loads = List.filled_by(rng.below(4), _ => Load {
      on: any_day(edit rng),
      lot: [0, 1, 1, 2][rng.below(4)],
      cut_as: count_or_none(edit rng),
      logs: rng.below(4),
    })
  }

  world
}

// These have extensions too, most of them early enough to be in time.
fn World.extended(seed: u64) -> World {
  var rng = random.new(~seed), world = World.amended(seed)
  world.reprieves = List.filled_by(rng.between(2, 8), _ => Reprieve {
    stand: rng.below(12),
    on: min(any_day(edit rng), any_day(edit rng)),
    days_to_cut: any_day(edit rng),
  })

  world
}

// A quarter of these are clean, and a few are of another lot.
fn light_visit(edit rng: Rng) -> Visit {
  var visit = Visit { on: any_day(edit rng), backdated: none, found: [none, none, none] }
  if rng.chance(0.25) { return visit }
  if rng.chance(0.3) { visit.backdated = rng.below(4) }
  visit.found[if rng.chance(0.8) { 1 } else { 2 }] = [rng.below(2), rng.below(2), rng.below(2)]
  visit
}

fn any_day(edit rng: Rng) -> Day { rng.between(0, last_day) }
fn any_counts(edit rng: Rng) -> [Count; 3] { [rng.below(4), rng.below(4), rng.below(4)] }
fn count_or_none(edit rng: Rng) -> Count? { Count.of(rng.below(6)) }

fn any_prices(edit rng: Rng) -> [Price; 3] {
  [Price.units(rng.below(9_000)), Price.units(rng.below(9_000)), Price.units(rng.below(9_000))]
}

fn any_finding(edit rng: Rng) -> [Count; 3]? {
  if rng.chance(0.6) { any_counts(edit rng) } else { none }
}

fn any_deal(edit rng: Rng) -> Deal {
  Deal {
    spare: rng.between(2, 9),
    price: Price.units(rng.between(5_000, 12_000)),
    replaced: rng.below(3),
  }
}

fn any_plot(edit rng: Rng) -> Plot {
  felling_day = any_day(edit rng)
  Plot {
    days_early: rng.below(7),
    deals: [any_deal(edit rng), any_deal(edit rng), any_deal(edit rng)],
    visits: List.filled_by(rng.below(7), _ => Visit {
      on: any_day(edit rng),
      backdated: count_or_none(edit rng),
      found: [any_finding(edit rng), any_finding(edit rng), any_finding(edit rng)],
    }),
    loads: List.filled_by(rng.below(7), _ => Load {
      on: if rng.chance(0.5) { felling_day } else { any_day(edit rng) },
      lot: rng.below(3),
      cut_as: count_or_none(edit rng),
      logs: rng.below(4),
    }),
  }
}

fn any_reserve(edit rng: Rng) -> Reserve {
  Reserve {
    status: if rng.chance(0.6) { :available } else { Status.all[rng.below(3)] },
    health: if rng.chance(0.5) { :clean } else { Health.all[rng.below(4)] },
    stock: [any_counts(edit rng), any_counts(edit rng)],
  }
}

fn any_pick(edit rng: Rng) -> Pick { Pick { plot: rng.below(3), lot: rng.below(3) } }

// The other tests would still pass if the worlds stopped reaching these cases.
test "busy worlds have every kind of loss, and lots that compete for substitutes" {
  var revisions = List<timber.Revision>()
  for seed in 0..100 {
    revision = revise(World.busy(u64(seed)).sale()) catch _ { continue }
    revisions.push(revision)
  }

  expect 60 <= revisions.size < 100
  for ground in Ground.all {
    expect revisions.count(one => one.losses.any(loss => loss.ground == ground)) >= 20
  }

  expect revisions.count(one => {
    Set.of(one.substitutes.map(offer => offer.stand)).size >= 2
      and Set.of(one.substitutes.map(offer => offer.replaces)).size >= 2
      and not one.shortfalls.is_empty()
  }) >= 20
}

test "amended worlds have every kind of loss in accepted wood, and surpluses beside offers" {
  var revisions = List<timber.Revision>(), split_days = 0
  for seed in 0..200 {
    var revision = revise(World.amended(u64(seed)).sale()) catch _ { continue }
    revision.losses.retain(loss => not plot_names.has(loss.stand))
    days = revision.losses.group_by(loss => (loss.stand, loss.found))
    split_days += days.count((_, losses) => losses.any(loss => loss.borne_by != losses[0].borne_by))
    revisions.push(revision)
  }

  expect 100 <= revisions.size < 200 and split_days >= 5
  for ground in Ground.all {
    expect revisions.count(one => one.losses.any(loss => loss.ground == ground)) >= 20
  }

  expect revisions.count(one => not one.surpluses.is_empty() and not one.substitutes.is_empty())
    >= 20
}

test "extended worlds have extensions that move a loss, and ones that come too late to" {
  var moved = 0, too_late = 0
  for seed in 0..200 {
    sale = World.extended(u64(seed)).sale()
    revision = revise(sale) catch _ { continue }
    early = sale.extensions.map(one => Extension { ..one, date: day(signed) })
    if revise(Sale { ..sale, extensions: [] }).losses != revision.losses { moved += 1 }
    if revise(Sale { ..sale, extensions: early }).losses != revision.losses { too_late += 1 }
  }

  expect moved >= 20 and too_late >= 20
}
