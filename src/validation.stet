// Refuses a sale whose names, dates or prices don't fit together. Its surveys' and harvests'
// volumes are checked later, as each stand's history is replayed.
import time { Date }
import ./infestation { finds_beetles }
import ./problem { Problem, refuse_if }
import ./rules
import ./sale {
  Acceptance, Contract, Damage, Decline, Harvest, Sale, SoldStand, Stand, Survey, WoodName,
}
import ./spelling { Names }
import ./tally

// What the parts that have been checked so far declare.
type Declared {
  grades: Names = Names("grade"),
  species: Names = Names("species"),
  stands: Names = Names("stand"),
  sold: Set<Text> = Set(),
  registered: Set<Text> = Set(),
  lots: Set<WoodName> = Set(),
  stock: Set<WoodName> = Set(),
  // The day of the first acceptance from each stand, and from each stock.
  accepted_stands: Map<Text, Date> = Map(),
  accepted_stock: Map<WoodName, Date> = Map(),
}

pub fn validate(sale: Sale) {
  claim if succeeds { sale.is_unambiguous() }
  claim if succeeds { sale.surveys.all(survey => survey.looks_back()) }
  claim if succeeds {
    sale.contract.passes_risk_once_signed() and sale.has_falling_prices()
  }

  claim if succeeds {
    rules.has_valid_acceptances(sale) and rules.has_valid_extensions(sale)
  }

  claim if succeeds { rules.drops_no_damage(sale) }

  var declared = Declared {}
  for grade in sale.grades {
    refuse_if(declared.grades.has(grade), "grade {grade}", :listed_twice)
    declared.grades.add(grade)
  }

  declared.add_prices(sale)
  for stand in sale.contract.stands { declared.add_sold_stand(sale, stand) }
  for stand in sale.register { declared.add_registered_stand(stand) }
  for acceptance in sale.acceptances { declared.add_acceptance(acceptance) }
  check_acceptances(sale)
  for survey in sale.surveys { declared.check_survey(sale, survey) }
  for harvest in sale.harvests { declared.check_harvest(sale, harvest) }
  for decline in sale.declines { declared.check_decline(decline) }
  check_extensions(sale)
  check_clause(sale.contract)
  check_price_order(sale)
  check_damaged_grades(sale)
}

fn Declared.check_grade(self, grade: Str, place: Str) {
  refuse_if(not @grades.has(grade), "{place}, grade {grade}", :unknown_grade)
}

fn Declared.add_prices(edit self, sale: Sale) {
  var priced = Set<(Text, Text)>()
  for price in sale.salvage_prices {
    place = "salvage price of {price.species}"
    @species.add(price.species)
    @check_grade(price.grade, place)
    is_new = priced.add((price.species, price.grade))
    refuse_if(not is_new, "{place} {price.grade}", :listed_twice)
  }
}

fn Declared.add_sold_stand(edit self, sale: Sale, stand: SoldStand) {
  claim if succeeds {
    stand.has_distinct_lots() and not (old @sold).has(stand.name)
  }

  claim if succeeds { @sold.has(stand.name) and @sold.has_all(old @sold) }

  place = "contracted stand {stand.name}"
  @stands.add(stand.name)
  refuse_if(not @sold.add(stand.name), place, :listed_twice)
  refuse_if(stand.cut_by < sale.contract.signed, "deadline of {place}", :before_signing)

  for lot in stand.lots {
    subject = "{place}, {lot.species} {lot.grade}"
    @species.add(lot.species)
    @check_grade(lot.grade, place)
    refuse_if(not @lots.add(lot.name_in(stand.name)), subject, :listed_twice)
    refuse_if(lot.replaced > lot.volume, subject, :replaced_too_much)
  }
}

fn Declared.add_registered_stand(edit self, stand: Stand) {
  claim if succeeds {
    stand.has_distinct_stock() and not (old @registered).has(stand.name)
  }

  claim if succeeds {
    @registered.has(stand.name) and @registered.has_all(old @registered)
  }

  place = "registered stand {stand.name}"
  @stands.add(stand.name)
  refuse_if(not @registered.add(stand.name), place, :listed_twice)
  refuse_if(stand.status == :protected and @sold.has(stand.name), place, :protected_stand)

  for stock in stand.stock {
    @species.add(stock.species)
    @check_grade(stock.grade, place)
    is_new = @stock.add(stock.name_in(stand.name))
    refuse_if(not is_new, "{place}, {stock.species} {stock.grade}", :listed_twice)
  }
}

fn subject_of(acceptance: Acceptance) -> Text {
  Acceptance { date, stand, replaces, species, grade, .. } = acceptance
  "acceptance of {stand} on {date} for {replaces}, {species} {grade}"
}

fn Declared.add_acceptance(edit self, acceptance: Acceptance) {
  @check_grade(acceptance.cut_as, subject_of(acceptance))
  date = acceptance.date
  @accepted_stands[acceptance.stand] = min(date, @accepted_stands.get(acceptance.stand) else date)
  @accepted_stock[acceptance.stock()] = min(date, @accepted_stock.get(acceptance.stock()) else date)
}

fn check_acceptances(sale: Sale) {
  proved require sale.is_unambiguous()
  claim if succeeds { rules.has_valid_acceptances(sale) }

  if sale.acceptances.is_empty() { return }
  sold = sale.contract.stands.group_by(stand => stand.name)
  registered = sale.register.group_by(stand => stand.name)
  attacks = sale.surveys.filter(finds_beetles).group_by(survey => survey.stand)
  accepted = tally.accepted_by_stock(sale)
  for at, one in sale.acceptances {
    invariant every done in sale.acceptances[..at] {
      rules.has_valid_terms(sale, done) and rules.has_valid_stand(sale, done)
    }

    subject = subject_of(one)
    check_terms(sale, one, sold.get(one.replaces)?.first())

    stand = registered.get(one.stand)?.first()
      else fail Problem { subject, reason: :not_registered }
    refuse_if(stand.status == :protected, subject, :protected_stand)
    refuse_if(stand.status == :sold or sold.has(one.stand), subject, :sold_stand)
    was_attacked = (attacks.get(one.stand) else []).any(survey => survey.date <= one.date)
    refuse_if(was_attacked, subject, :infested_stand)

    stock =
      stand.stock.first_where(wood => wood.species == one.species and wood.grade == one.cut_as)
    refuse_if(accepted.of(one.stock()) > (stock?.volume else 0), subject, :more_than_stock)

    prove sale.register.has(stand) and stand.name == one.stand
    prove sale.accepted_from(one.stock()) >= one.volume.units
    prove sale.surveys_of(one.stand)
      .all(survey => survey.date > one.date or not finds_beetles(survey))
    prove rules.has_valid_stand(sale, one)
  }
}

// `replaced` is the contracted stand that the acceptance names, if there is one.
fn check_terms(sale: Sale, one: Acceptance, replaced: read SoldStand?) {
  proved require if replaced is some(stand) {
    sale.contract.stands.has(stand) and stand.name == one.replaces
  }

  claim if succeeds { rules.has_valid_terms(sale, one) }

  subject = subject_of(one)
  lot = replaced?.lots.first_where(lot => lot.species == one.species and lot.grade == one.grade)
    else fail Problem { subject, reason: :not_contracted }

  refuse_if(one.date < sale.contract.signed, subject, :before_signing)
  refuse_if(one.date > sale.as_of, subject, :in_the_future)
  refuse_if(one.cut_by < one.date, subject, :due_too_early)
  refuse_if(one.volume == 0, subject, :no_volume)
  refuse_if(one.price != lot.price, subject, :wrong_price)
  refuse_if(sale.rank_of(one.cut_as) > sale.rank_of(one.grade), subject, :worse_grade)
}

fn subject_of_line(survey: Survey, damage: Damage) -> Text {
  "survey of {survey.stand} on {survey.date}, {damage.species} {damage.grade} to {damage.now}"
}

fn Declared.check_survey(self, sale: Sale, survey: Survey) {
  claim if succeeds { survey.looks_back() }

  place = "survey of {survey.stand} on {survey.date}"
  refuse_if(not @stands.has(survey.stand), place, :unknown_stand)
  refuse_if(survey.date > sale.as_of, place, :in_the_future)
  refuse_if(survey.infested_since is some(began) and began > survey.date, place, :infested_later)

  has_bought = @sold.has(survey.stand)
    or (@accepted_stands.get(survey.stand) is some(first) and first < survey.date)
  var seen = Set<(Text, Text, Text)>()
  for damage in survey.damage {
    subject = subject_of_line(survey, damage)
    @check_grade(damage.grade, place)
    @check_grade(damage.now, place)
    refuse_if(sale.rank_of(damage.now) <= sale.rank_of(damage.grade), subject, :not_a_downgrade)
    refuse_if(not seen.add((damage.species, damage.grade, damage.now)), subject, :listed_twice)

    // Where the buyer has wood, a misspelled species would drop a loss without a word.
    wood = damage.name_in(survey.stand)
    is_known = @lots.has(wood) or @stock.has(wood)
    refuse_if(has_bought and not is_known, subject, :not_contracted)
  }
}

// A line for an unsold grade of the buyer's species is most likely their own wood, entered under
// the grade that it has fallen to.
fn check_damaged_grades(sale: Sale) {
  claim succeeds == rules.drops_no_damage(sale)

  named = sale.contract.stands.flat_map(lot_names)
  lots = Set.of(named)
  contracted = Set.of(named.map(lot => (lot.stand, lot.species)))
  stocks = Set.of(sale.acceptances.map(one => one.stock()))
  accepted = first_accepted(sale.acceptances)
  for at, survey in sale.surveys {
    invariant every done in sale.surveys[..at] {
      every line in done.damage { rules.is_placed(sale, done, line) }
    }

    for next, damage in survey.damage {
      invariant every line in survey.damage[..next] { rules.is_placed(sale, survey, line) }

      wood = damage.name_in(survey.stand)
      is_bought = lots.has(wood) or stocks.has(wood)
      prove is_bought == rules.is_bought(sale, survey.stand, damage.species, damage.grade)
      if is_bought { continue }

      kind: (Text, Text) = (survey.stand, damage.species)
      had_bought =
        contracted.has(kind) or (accepted.get(kind) is some(first) and first < survey.date)
      prove had_bought == rules.had_bought(sale, survey.stand, damage.species, survey.date)
      refuse_if(had_bought, subject_of_line(survey, damage), :not_contracted)
    }
  }
}

// Returns the day on which each species was first accepted from each stand.
fn first_accepted(acceptances: [Acceptance]) -> Map<(Text, Text), Date> {
  claim every kind: (Text, Text) {
    every day: Date {
      (result.get(kind) is some(first) and first < day)
        == acceptances.any(one => (one.stand, one.species) == kind and one.date < day)
    }
  }

  var firsts = Map<(Text, Text), Date>()
  for one in acceptances {
    kind: (Text, Text) = (one.stand, one.species)
    firsts[kind] = min(one.date, firsts.get(kind) else one.date)
  }

  firsts
}

fn lot_names(stand: SoldStand) -> List<WoodName> { stand.lots.map(lot => lot.name_in(stand.name)) }

fn Declared.check_harvest(self, sale: Sale, harvest: Harvest) {
  place = "harvest in {harvest.stand} on {harvest.date}"
  subject = "{place}, {harvest.species} {harvest.grade}"
  wood = harvest.name()
  if not @lots.has(wood) {
    accepted = @accepted_stock.get(wood) else fail Problem { subject, reason: :not_contracted }
    refuse_if(harvest.date < accepted, subject, :before_acceptance)
  }

  refuse_if(harvest.date < sale.contract.signed, place, :before_signing)
  refuse_if(harvest.date > sale.as_of, place, :in_the_future)
  if harvest.cut_as is some(grade) { @check_grade(grade, place) }
}

fn Declared.check_decline(self, decline: Decline) {
  Decline { replaces, species, grade, stand } = decline
  subject = "decline of {stand} for {replaces}, {species} {grade}"
  refuse_if(not @lots.has(decline.lot()), subject, :not_contracted)
  refuse_if(not @registered.has(stand), subject, :not_registered)
}

fn check_extensions(sale: Sale) {
  claim succeeds == rules.has_valid_extensions(sale)

  if sale.extensions.is_empty() { return }
  stocked = sale.contract.stands.filter(stand => stand.lots.any(lot => lot.volume > 0))
  bought = Set.of(stocked.map(stand => stand.name) + sale.acceptances.map(one => one.stand))
  for one in sale.extensions {
    subject = "extension for {one.stand} on {one.date} to {one.cut_by}"
    refuse_if(not bought.has(one.stand), subject, :nothing_bought)
    refuse_if(one.date < sale.contract.signed, subject, :before_signing)
    refuse_if(one.date > sale.as_of, subject, :in_the_future)
    refuse_if(one.cut_by < one.date, subject, :due_too_early)
  }
}

fn check_clause(contract: Contract) {
  claim succeeds == contract.passes_risk_once_signed()

  :on(date) = contract.risk_passes else return
  refuse_if(date < contract.signed, "passing of the risk on {date}", :before_signing)
}

fn check_price_order(sale: Sale) {
  claim succeeds == sale.has_falling_prices()

  ranked = sale.salvage_prices.map(one => (sale.rank_of(one.grade), one))
  by_species = ranked.group_by(((_, one)) => one.species)
  for at, (rank, better) in ranked {
    invariant every done in sale.salvage_prices[..at] {
      sale.salvage_prices.all(worse => not sale.rises(done, worse))
    }

    listed = by_species[better.species]
    dearer = listed.first_where(((lower, one)) => lower > rank and one.price > better.price)
    if dearer is some((_, worse)) {
      subject = "salvage prices of {better.species} {better.grade} and {worse.grade}"
      fail Problem { subject, reason: :rising_price }
    }

    prove every other, worse in sale.salvage_prices { not sale.rises(better, worse) } by {
      prove if worse.species == better.species { listed.has(ranked[other]) }
    }
  }
}
