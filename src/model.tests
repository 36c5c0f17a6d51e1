// Compares the library with a slow model that follows every cubic metre by itself, and tries the
// rules in NOTES.md on the same generated sales.
import ./helpers { day, spruce_sale }
import ./problem { Problem }
import ./risk { Clause }
import ./sale { Damage, Harvest, Lot, Sale, SalvagePrice, Survey }
import ./timber { Revision, revise }
import ./units { CubicMetres, Price, Volume }

// The world is small, so that records often share a day or fall on a deadline.
type Day = Int where 0 <= it <= 12
type Count = Int where 0 <= it <= 3
type Grade = Int where 0 <= it <= 3
type Species = spruce | pine
type Passing = at_signing | on(Day) | at_felling

data Visit { on: Day, backdated: Count?, species: Species, b: Count, c: Count, d: Count }
data Load { on: Day, species: Species, grade: Grade, volume: Count }

data World { passing: Passing, salvage_days: Count, visits: List<Visit>, loads: List<Load> }
  where visits.size <= 6 and loads.size <= 6

const grades: List<Text> = ["A", "B", "C", "D"]
const signed = 2
const cut_by = 10
const lot_size = 14

// The first price is the agreed one.
fn price_of(species: Species, grade: Int) -> Int {
  prices = if species == :spruce { [100, 70, 45, 10] } else { [80, 61, 33, 0] }
  prices[grade]
}

fn Load.day(self) -> Int { max(@on, signed) }

fn World.sale(self) -> Sale {
  var sale = Sale { ..spruce_sale(), grades, salvage_prices: [] }
  sale.contract.signed = day(signed)
  sale.contract.salvage_days = @salvage_days
  sale.contract.risk_passes = match @passing {
    :at_signing => Clause.at_signing
    :on(number) => Clause.on(day(number))
    :at_felling => Clause.at_felling
  }

  edit stand = sale.contract.stands[0]
  stand.cut_by = day(cut_by)
  stand.lots = Species.all.map(species => Lot {
    species: species.name,
    grade: "A",
    volume: Volume(lot_size),
    price: Price(price_of(species, 0)),
  })

  sale.salvage_prices = Species.all.flat_map(species => [1, 2, 3].map(grade => SalvagePrice {
    species: species.name,
    grade: grades[grade],
    price: Price(price_of(species, grade)),
  }))

  sale.surveys = @visits.map(visit => visit.survey())
  sale.harvests = @loads.map(load => load.harvest())
  sale
}

fn Visit.survey(self) -> Survey {
  found = [("B", @b), ("C", @c), ("D", @d)]
  Survey {
    stand: "North",
    date: day(@on),
    infested_since: @backdated.map(days => day(@on - days)),
    damage: found.map(((now, count)) => Damage {
      species: @species.name,
      grade: "A",
      now,
      volume: Volume(count),
    }),
  }
}

fn Load.harvest(self) -> Harvest {
  Harvest {
    stand: "North",
    date: day(@day()),
    species: @species.name,
    grade: "A",
    cut_as: grades[@grade],
    volume: Volume(@volume),
  }
}

// One cubic metre.
data Log {
  species: Species,
  price: Int,
  grade: Int = 0,
  due: Int = cut_by,
  hit: Int = 99,
  cut: Int? = none,
}

data Model { logs: List<Log>, losses: List<Text> = [] }
data Today { number: Int, is_sellers: Bool, salvage_by: Int }
data Impossible {}

fn World.began(self) -> Int? {
  @visits
    .filter(visit => visit.backdated is not none or visit.b + visit.c + visit.d > 0)
    .map(visit => visit.on - (visit.backdated else 0))
    .min()
}

fn World.today(self, number: Int, logs: [Log]) -> Today {
  is_late = logs.any(log => log.cut is none and log.due < number)
  was_graded = @visits.any(visit => visit.on < number and visit.b + visit.c + visit.d > 0)
  happened = if was_graded { number } else { @began() else number }
  passes = match @passing {
    :at_signing => signed
    :on(then) => then
    :at_felling => 999
  }

  Today {
    number,
    is_sellers: not is_late and happened < passes,
    salvage_by: max(number, signed) + @salvage_days,
  }
}

// Returns the worst standing log that is no worse than `grade`, and of those the first to be hit.
fn Model.pick(self, species: Species, grade: Int) -> Int {
  fits = List
    .filled_by(@logs.size, at => at)
    .filter(
      at => @logs[at].species == species and @logs[at].cut is none and @logs[at].grade <= grade
    )
  fits.min_by(at => (-@logs[at].grade, @logs[at].hit)) else fail Impossible {}
}

fn Model.decay(edit self, at: Int, grade: Int, today: Today) {
  edit log = @logs[at]
  party = if today.is_sellers { "seller" } else { "buyer" }
  @losses.push("{day(today.number)} {log.species} {grades[log.grade]}>{grades[grade]} {party}")
  if today.is_sellers {
    log.price -= price_of(log.species, log.grade) - price_of(log.species, grade)
  }

  if log.grade == 0 {
    log.due = min(cut_by, today.salvage_by)
    log.hit = today.number
  }

  log.grade = grade
}

fn World.model(self) -> Model {
  var model = Model {
    logs: Species.all.flat_map(species => List.filled(lot_size, Log {
      species,
      price: price_of(species, 0),
    })),
  }

  for number in 0..=12 {
    today = @today(number, model.logs)
    for grade in reverse 1..4 {
      for visit in @visits.filter(visit => visit.on == number) {
        seen = [visit.b, visit.c, visit.d][grade - 1..].sum()
        while model.logs.count(
          log => log.species == visit.species and log.cut is none and log.grade >= grade
        ) < seen {
          model.decay(model.pick(visit.species, grade - 1), grade, today)
        }
      }
    }

    is_infested = @began() is some(began) and began <= number
    for load in @loads.filter(load => load.day() == number).sorted_by(load => load.grade) {
      grade = if is_infested { load.grade } else { 0 }
      for _ in 0..load.volume {
        at = model.pick(load.species, grade)
        if model.logs[at].grade < grade { model.decay(at, grade, today) }
        model.logs[at].cut = number
      }
    }
  }

  model
}

fn per_cubic_metre(volume: CubicMetres, line: Text) -> List<Text> {
  List.filled(volume.to_int(:up), line)
}

fn revised(sale: Sale) -> Revision? {
  revise(sale) catch _ { return none }
}

test "a revision agrees with the model" (world: World) {
  model = world.model() catch _ {
    expect revise(world.sale()) fails Problem { reason: :overcut | :more_than_stands, .. }
    return
  }

  revision = revise(world.sale())
  losses = revision.losses.flat_map(
    loss => per_cubic_metre(
      loss.volume,
      "{loss.found} {loss.species} {loss.from}>{loss.to} {loss.borne_by}",
    )
  )
  expect losses.sorted() == model.losses.sorted()

  standing = revision.cutting_list.flat_map(
    cut => per_cubic_metre(cut.volume, "due {cut.cut_by} {cut.species} {cut.cut_as} {cut.price}")
  )
  felled = revision.harvested.flat_map(
    cut => per_cubic_metre(cut.volume, "cut {cut.date} {cut.species} {cut.cut_as} {cut.price}")
  )
  logs = model.logs.map(log => {
    state = if log.cut is some(number) { "cut {day(number)}" } else { "due {day(log.due)}" }
    "{state} {log.species} {grades[log.grade]} {Price(log.price)}"
  })

  expect (standing + felled).sorted() == logs.sorted()
  expect revision.price.revised.units == 100 * model.logs.sum(log => log.price)
}

test "the order of the records doesn't matter, and nor does a second copy of each survey" (
  world: World,
) {
  sale = world.sale()
  shuffled = Sale {
    ..sale,
    surveys: sale.surveys.reversed() + sale.surveys,
    harvests: sale.harvests.reversed(),
  }

  expect revised(shuffled) == revised(sale)
}

test "a later survey that finds the same damage changes nothing" (world: World, later: Count) {
  var sale = Sale { ..world.sale(), harvests: [] }
  first = revise(sale)
  sale.surveys += sale.surveys.map(survey => Survey { ..survey, date: day(12 + later) })
  expect revise(sale) == first
}

test "wood cut before the infestation keeps its agreed price" (world: World) {
  revision = revised(world.sale()) else return
  for cut in revision.harvested.filter(cut => cut.date < day(world.began() else 99)) {
    expect cut.price == if cut.species == "spruce" { 100 } else { 80 }
  }
}

test "once the buyer has left wood standing too long, no decay lowers the price" (world: World) {
  var sale = world.sale()
  before = revised(sale) else return
  damage = Species.all.map(species => Damage {
    species: species.name,
    grade: "A",
    now: "D",
    volume: before.cutting_list.filter(cut => cut.species == species.name).sum(cut => cut.volume),
  })

  sale.surveys.push(Survey { stand: "North", date: day(13), damage })
  after = revise(sale)
  expect after.cutting_list.all(cut => cut.cut_as == "D")
  expect after.price == before.price and after.shortfalls == before.shortfalls
}
