// Compares the library with a slow model that follows every log by itself. The model reads a sale's
// fields, and calls none of the library's code.
import time { Date }
import ./cutting { Cut, Deadline, Harvested }
import ./helpers { day }
import ./loss { Loss }
import ./problem { Problem }
import ./risk { Ground }
import ./sale { Acceptance, Decline, Lot, Sale, SoldStand, Survey }
import ./substitutes { Offer, Shortfall }
import ./timber { PriceChange, revise }
import ./units { CubicMetres, Money, Price, Volume }
import ./worlds { Drawn, last_day, last_deadline }

// An accepted log's `lot` has its real grade, and the volume and price of its acceptance.
data Log {
  stand: Text,
  lot: Lot,
  acceptance: Int? = none,  // A position in the sale's list.
  rank: Int,
  worth: Price,
  price: Price,
  due: Date,
  cut_by: Date,                // That of its stand or its acceptance.
  reprieved: List<Date> = [],  // The days on which it was overdue, and an extension was agreed.
  hit: Int = 99,               // The day that it was first found damaged.
  cut: Date? = none,
  is_owed: Bool = false,
}

// A log in the register that could be a substitute.
data Spare { stand: Text, species: Text, rank: Int }

// Each loss and each offer is about one log.
data Model {
  sale: Sale,
  log_size: Volume,
  logs: List<Log> = [],
  losses: List<Loss> = [],
  offers: List<Offer> = [],
  shortfalls: List<Shortfall> = [],
  surpluses: List<Shortfall> = [],
}

data Today { number: Int, is_infested: Bool, happened: Date, ground: Ground }
data Impossible {}

fn Model.rank(self, grade: Text) -> Int { @sale.grades.find(grade) else panic("a known grade") }
fn Model.count(self, volume: CubicMetres) -> Int { volume.units / @log_size.units }

fn Model.after_salvage(self, start: Date) -> Date {
  start.plus_days(@sale.contract.salvage_days) else panic("a world's days are few")
}

fn Log.stands_in(self, stand: Str, lot: Lot) -> Bool {
  @cut is none and @stand == stand and (@lot.species, @lot.grade) == (lot.species, lot.grade)
}

fn Model.acceptance_of(self, log: Log) -> Acceptance? { @sale.acceptances[try log.acceptance] }

fn is_for(one: Acceptance, stand: Str, lot: Lot) -> Bool {
  one.replaces == stand and one.species == lot.species and one.grade == lot.grade
}

// Of two logs that are otherwise alike, a record means the one for which this is less.
fn Model.precedence(self, log: Log) -> List<Int> {
  one = @acceptance_of(log) else return []
  lots =
    @sale.contract.stands.flat_map(stand => stand.lots.map(lot => is_for(one, stand.name, lot)))
  place = lots.find(true) else panic("a world's acceptances are for its lots")
  [one.cut_by.day_number(), one.date.day_number(), place, -one.volume.units]
}

// The log is overdue, or was when it was cut or extended and the stand hasn't been surveyed since.
fn Log.makes_late(self, date: Date, surveys: [Survey]) -> Bool {
  if @reprieved.any(then => not surveys.any(survey => then <= survey.date < date)) { return true }
  cut = @cut else return @due < date
  @due < cut and not surveys.any(survey => cut <= survey.date < date)
}

fn has_damage(survey: Survey) -> Bool { survey.damage.sum(damage => damage.volume.units) > 0 }

fn Model.is_ending(self, survey: Survey) -> Bool {
  survey.date <= @sale.contract.signed
    and @sale.surveys
      .filter(one => one.stand == survey.stand and one.date == survey.date)
      .all(is_clean)
}

fn Model.today(self, stand: Str, number: Int) -> Today {
  date = day(number)
  surveys = @sale.surveys.filter(survey => survey.stand == stand)
  endings = surveys.filter(survey => @is_ending(survey))
  dating = surveys.filter(survey => endings.all(clean => clean.date <= survey.date))
  signs = dating.filter_map(survey => survey.infested_since)
    + dating.filter(has_damage).map(survey => survey.date)
  was_graded = dating.any(survey => survey.date < date and has_damage(survey))
  estimates = surveys.filter(survey => survey.date == date).filter_map(one => one.infested_since)
  happened = (if was_graded { estimates.min() } else { signs.min() }) else date
  passes = match @sale.contract.risk_passes {
    :at_signing => @sale.contract.signed
    :on(then) => then
    :at_felling => day(999)
  }

  ground = if @logs.any(log => log.stand == stand and log.makes_late(date, surveys)) {
    Ground.missed_deadline
  } else if happened < passes {
    Ground.before_risk_passed
  } else {
    Ground.after_risk_passed
  }

  Today { number, is_infested: signs.any(sign => sign <= date), happened, ground }
}

// Returns the worst standing log that is no worse than `rank`, and of those the first to be hit.
fn Model.pick(self, stand: Str, lot: Lot, rank: Int) -> Int {
  fits = List
    .filled_by(@logs.size, at => at)
    .filter(at => @logs[at].rank <= rank and @logs[at].stands_in(stand, lot))
  fits.min_by(at => (-@logs[at].rank, @logs[at].hit, @precedence(@logs[at])))
    else fail Impossible {}
}

fn Model.decay(edit self, at: Int, rank: Int, today: Today) {
  var log = @logs[at]
  to = @sale.grades[rank]
  listed = @sale.salvage_prices.filter(one => one.species == log.lot.species and one.grade == to)
  value_lost: Price = max(log.worth - listed[0].price, 0)
  is_older = @acceptance_of(log) is some(one) and today.happened < one.date
  ground = if is_older and today.ground != :missed_deadline {
    Ground.before_risk_passed
  } else {
    today.ground
  }

  is_sellers = ground == :before_risk_passed
  @losses.push(Loss {
    stand: log.stand,
    species: log.lot.species,
    grade: log.lot.grade,
    from: @sale.grades[log.rank],
    to,
    volume: @log_size,
    value_lost,
    happened: today.happened,
    found: day(today.number),
    borne_by: if is_sellers { :seller } else { :buyer },
    ground,
  })

  if log.rank == @rank(log.lot.grade) {
    log.due = min(log.due, @after_salvage(max(day(today.number), @sale.contract.signed)))
    log.hit = today.number
    log.is_owed = is_sellers
  }

  if is_sellers { log.price -= value_lost }
  log.worth -= value_lost
  log.rank = rank
  @logs[at] = log
}

fn is_clean(survey: Survey) -> Bool { survey.damage.is_empty() and survey.infested_since is none }

fn is_of(survey: Survey, stand: Str, lot: Lot) -> Bool {
  is_named = survey.damage.any(one => one.species == lot.species and one.grade == lot.grade)
  survey.stand == stand and (is_named or is_clean(survey))
}

// The logs of the lot that the survey reports at this grade or a worse one.
fn Model.seen(self, survey: Survey, lot: Lot, rank: Int) -> Int {
  survey.damage
    .filter(one => one.species == lot.species and one.grade == lot.grade)
    .sum(one => if @rank(one.now) >= rank { @count(one.volume) } else { 0 })
}

// How many of those count, in the light of each later survey.
fn Model.upheld(self, survey: Survey, lot: Lot, rank: Int) -> Int {
  surveys = @sale.surveys.filter(one => is_of(one, survey.stand, lot))
  var logs = @seen(survey, lot, rank)
  for later in surveys.filter(one => one.date > survey.date) {
    loads = @sale.harvests
      .filter(load => load.stand == survey.stand and @rank(load.cut_as else lot.grade) >= rank)
      .filter(load => load.species == lot.species and load.grade == lot.grade)
    cut = @count(loads.filter(load => survey.date <= load.date < later.date).sum(one => one.volume))
    that_day = @count(loads.filter(load => load.date == later.date).sum(one => one.volume))
    while surveys.all(one => one.date != later.date or @seen(one, lot, rank) + cut < logs)
        and (@is_ending(later) or that_day + cut < logs) {
      logs -= 1
    }
  }

  logs
}

fn Model.survey(edit self, stand: Str, lot: Lot, today: Today) {
  surveys = @sale.surveys.filter(one => one.stand == stand and one.date == day(today.number))
  standing = @logs.count(log => log.stands_in(stand, lot))
  if surveys.any(survey => @seen(survey, lot, 0) > standing) { fail Impossible {} }
  if not today.is_infested { return }

  for rank in reverse @rank(lot.grade) + 1..@sale.grades.size {
    for survey in surveys {
      upheld = @upheld(survey, lot, rank)
      while @logs.count(log => log.rank >= rank and log.stands_in(stand, lot)) < upheld {
        @decay(@pick(stand, lot, rank - 1), rank, today)
      }
    }
  }
}

fn Model.harvest(edit self, stand: Str, lot: Lot, today: Today) {
  loads = @sale.harvests
    .filter(load => load.stand == stand and load.date == day(today.number))
    .filter(load => load.species == lot.species and load.grade == lot.grade)
  for load in loads.sorted_by(load => @rank(load.cut_as else lot.grade)) {
    graded = @rank(if today.is_infested { load.cut_as else lot.grade } else { lot.grade })
    rank = max(graded, @rank(lot.grade))
    for _ in 0..@count(load.volume) {
      at = @pick(stand, lot, rank)
      if @logs[at].rank < rank { @decay(at, rank, today) }
      @logs[at].cut = load.date
    }
  }
}

// In the evening, the stand's salvage gets the time that has been allowed so far.
fn Model.extend(edit self, stand: Str, date: Date) {
  agreed = @sale.extensions.filter(one => one.stand == stand and one.date <= date)
  for edit log in @logs {
    if log.stand != stand or log.cut is not none or log.hit > last_day { continue }
    for one in agreed {
      if one.date == date and log.due < date { log.reprieved.push(date) }
      if log.due < one.cut_by { log.due = one.cut_by }
      if log.due > log.cut_by { log.due = log.cut_by }
    }
  }
}

fn Model.spares(self) -> List<Spare> {
  var spares = List<Spare>()
  for stand in @sale.register {
    surveys = @sale.surveys.filter(survey => survey.stand == stand.name)
    if stand.status is :protected | :sold { continue }
    if @sale.contract.stands.any(sold => sold.name == stand.name) { continue }
    if surveys.any(survey => has_damage(survey) or survey.infested_since is not none) { continue }

    for stock in stand.stock {
      spare = Spare { stand: stand.name, species: stock.species, rank: @rank(stock.grade) }
      taken = @logs.count(
        log => log.stand == stand.name
          and (log.lot.species, log.lot.grade) == (stock.species, stock.grade)
      )
      spares.grow_by(@count(stock.volume) - taken, spare)
    }
  }

  spares
}

// Finds the nearest comparable log for each one that the lot is still owed.
fn Model.replace(edit self, stand: SoldStand, lot: Lot, edit spares: List<Spare>) {
  own = @logs.filter(log => log.stand == stand.name and log.lot == lot)
  accepted = @logs.filter(log => @acceptance_of(log) is some(one) and is_for(one, stand.name, lot))
  var owed =
    max((own + accepted).count(log => log.is_owed) - @count(lot.replaced), 0) - accepted.size
  for rank in reverse 0..@rank(lot.grade) + 1 {
    while owed > 0 {
      at = spares.find_where(one => {
        decline = Decline {
          replaces: stand.name,
          species: lot.species,
          grade: lot.grade,
          stand: one.stand,
        }

        one.species == lot.species and one.rank == rank and not @sale.declines.has(decline)
      }) else break

      @offers.push(Offer {
        stand: spares.remove(at).stand,
        replaces: stand.name,
        species: lot.species,
        grade: lot.grade,
        cut_as: @sale.grades[rank],
        volume: @log_size,
        price: lot.price,
        cut_by: max(stand.cut_by, @after_salvage(@sale.as_of)),
      })

      owed -= 1
    }
  }

  volume = CubicMetres.units(owed.abs() * @log_size.units)
  line = Shortfall { stand: stand.name, species: lot.species, grade: lot.grade, volume }
  if owed > 0 { @shortfalls.push(line) }
  if owed < 0 { @surpluses.push(line) }
}

fn Model.follow_accepted(edit self, stand: Str) {
  var lots = List<Lot>()
  for number in 0..=last_day {
    for at, one in copy @sale.acceptances {
      if one.stand != stand or one.date != day(number) { continue }
      lot = Lot { species: one.species, grade: one.cut_as, volume: one.volume, price: one.price }
      if lots.all(other => (other.species, other.grade) != (lot.species, lot.grade)) {
        lots.push(lot)
      }

      @logs.grow_by(@count(one.volume), Log {
        stand,
        lot,
        acceptance: at,
        rank: @rank(one.cut_as),
        worth: one.price,
        price: one.price,
        due: one.cut_by,
        cut_by: one.cut_by,
      })
    }

    today = @today(stand, number)
    for lot in lots {
      @survey(stand, lot, today)
      @harvest(stand, lot, today)
    }

    @extend(stand, day(number))
  }
}

fn Model.of(sale: Sale, log_size: Volume) -> Model {
  var model = Model { sale, log_size }
  for stand in sale.contract.stands {
    for lot in stand.lots {
      model.logs.grow_by(model.count(lot.volume), Log {
        stand: stand.name,
        lot,
        rank: model.rank(lot.grade),
        worth: lot.price,
        price: lot.price,
        due: stand.cut_by,
        cut_by: stand.cut_by,
      })
    }

    for number in 0..=last_day {
      today = model.today(stand.name, number)
      for lot in stand.lots {
        model.survey(stand.name, lot, today)
        model.harvest(stand.name, lot, today)
      }

      model.extend(stand.name, day(number))
    }
  }

  for stand in sale.register { model.follow_accepted(stand.name) }

  var spares = model.spares()
  for grade in sale.grades {
    for stand in sale.contract.stands {
      for lot in stand.lots {
        if lot.grade == grade { model.replace(stand, lot, edit spares) }
      }
    }
  }

  model
}

fn Model.standing(self) -> List<Cut> {
  @logs.filter(log => log.cut is none).map(log => Cut {
    cut_by: log.due,
    stand: log.stand,
    kind: if log.hit <= last_day { :salvage } else { :sound },
    species: log.lot.species,
    grade: log.lot.grade,
    cut_as: @sale.grades[log.rank],
    volume: @log_size,
    price: log.price,
  })
}

fn Model.offered(self) -> List<Cut> {
  @offers.map(offer => {
    Offer { cut_by, stand, species, grade, cut_as, volume, price, .. } = offer
    Cut { cut_by, stand, kind: :substitute, species, grade, cut_as, volume, price }
  })
}

fn Model.harvested(self) -> List<Harvested> {
  @logs.filter_map(log => Harvested {
    date: try log.cut,
    stand: log.stand,
    species: log.lot.species,
    grade: log.lot.grade,
    cut_as: @sale.grades[log.rank],
    volume: @log_size,
    price: log.price,
  })
}

fn Model.deadlines(self) -> List<Deadline> {
  salvage = @standing().filter(cut => cut.kind == :salvage)
  var deadlines = List<Deadline>()
  stands =
    Set.of(@sale.contract.stands.map(stand => stand.name) + @sale.register.map(stand => stand.name))
  for cut_by in day(0).through(day(last_deadline)) {
    for stand in stands {
      due = salvage.filter(cut => cut.cut_by == cut_by and cut.stand == stand)
      if due.is_empty() { continue }
      volume = due.sum(cut => cut.volume)
      deadlines.push(Deadline { cut_by, stand, volume, is_overdue: @sale.as_of > cut_by })
    }
  }

  deadlines
}

// What some logs cost together, to the nearest cent.
fn Model.bill(self, prices: [Price]) -> Money {
  exact = prices.sum(price => price.units * @log_size.units)
  Money.units(exact / 1000 + if exact % 1000 >= 500 { 1 } else { 0 })
}

fn Model.price(self) -> PriceChange {
  lots = @logs
    .group_by(log => (log.stand, log.lot.species, log.lot.grade, log.acceptance else -1))
    .values()
  agreed = lots
    .filter(logs => logs[0].acceptance is none)
    .sum(logs => @bill(logs.map(log => log.lot.price)))
  accepted = lots.sum(logs => @bill(logs.map(log => log.lot.price))) - agreed
  reduction = agreed + accepted - lots.sum(logs => @bill(logs.map(log => log.price)))
  offers = @offers.group_by(offer => "{offer}").values()
  substitutes = offers.sum(logs => @bill(logs.map(log => log.price)))
  change = accepted + substitutes - reduction
  PriceChange { agreed, accepted, reduction, substitutes, revised: agreed + change, change }
}

// Repeats a line of a revision once for each of its logs.
fn Model.per_log<Line: Copy>(self, volume: CubicMetres, line: Line) -> List<Line> {
  expect volume > 0 and volume.units % @log_size.units == 0
  List.filled(@count(volume), line)
}

fn in_any_order<Line: Shown>(lines: [Line]) -> List<Text> { lines.map(line => "{line}").sorted() }

test "a revision agrees with the model" (drawn: Drawn) {
  world = drawn.world()
  sale = world.sale()
  volume = world.logs(1)
  model = Model.of(sale, volume) catch _ {
    expect revise(sale) fails Problem { reason: :overcut | :more_than_stands, .. }
    return
  }

  revision = revise(sale)
  losses = revision.losses.flat_map(loss => model.per_log(loss.volume, Loss { ..loss, volume }))
  expect in_any_order(losses) == in_any_order(model.losses)
  expect revision.losses.map(loss => loss.found).is_sorted()

  cuts = revision.cutting_list.flat_map(cut => model.per_log(cut.volume, Cut { ..cut, volume }))
  expect in_any_order(cuts) == in_any_order(model.standing() + model.offered())
  expect revision.cutting_list.map(cut => cut.cut_by).is_sorted()

  felled =
    revision.harvested.flat_map(cut => model.per_log(cut.volume, Harvested { ..cut, volume }))
  expect in_any_order(felled) == in_any_order(model.harvested())
  expect revision.harvested.map(cut => cut.date).is_sorted()

  offers = revision.substitutes.flat_map(one => model.per_log(one.volume, Offer { ..one, volume }))
  expect offers == model.offers
  expect revision.shortfalls == model.shortfalls
  expect revision.surpluses == model.surpluses
  expect revision.salvage_deadlines == model.deadlines()
  expect revision.price == model.price()
}
