// Refuses a sale whose names, dates or prices don't fit together. Its surveys' and harvests'
// volumes are checked later, as each stand's history is replayed.
import ./bought { Bought, Scope }
import ./infestation { finds_beetles }
import ./problem { Problem, refuse_if }
import ./sale { Acceptance, Contract, Decline, Harvest, Sale, SoldStand, Stand, Survey, WoodName }
import ./spelling { Names }
import ./tally
import ./validity

// What the parts that have been checked so far declare.
type Declared {
  grades: Names = Names("grade"),
  species: Names = Names("species"),
  stands: Names = Names("stand"),
  bought: Bought = Bought(),
  registered: Set<Text> = Set(),
  stock: Set<WoodName> = Set(),
}

pub fn validate(sale: Sale) {
  claim if succeeds { sale.is_unambiguous() }
  claim if succeeds { sale.surveys.all(survey => survey.looks_back()) }
  claim if succeeds {
    sale.contract.passes_risk_once_signed() and sale.has_falling_prices()
  }

  claim if succeeds {
    validity.has_valid_acceptances(sale) and validity.has_valid_extensions(sale)
  }

  claim if succeeds { validity.drops_no_damage(sale) }

  var declared = Declared {}
  for grade in sale.grades {
    refuse_if(declared.grades.has(grade), "grade {grade}", :listed_twice)
    declared.grades.add(grade)
  }

  declared.add_prices(sale)
  for at, stand in sale.contract.stands {
    invariant declared.bought.has_contracted(sale.contract.stands[..at])

    declared.add_contracted_stand(sale, stand)
  }

  for stand in sale.register { declared.add_registered_stand(stand) }
  for one in sale.acceptances { declared.check_grade(one.cut_as, subject_of(one)) }
  check_acceptances(sale)
  declared.bought.add_acceptances(sale.acceptances)
  proof bought.answers_as_sale(declared.bought, sale)

  misgraded = declared.check_surveys(sale)
  for harvest in sale.harvests { declared.check_harvest(sale, harvest) }
  for decline in sale.declines { declared.check_decline(decline) }
  check_extensions(sale)
  check_clause(sale.contract)
  check_price_order(sale)
  if misgraded is some(problem) { fail problem }
}

fn Declared.check_grade(self, grade: Str, place: Str) {
  refuse_if(not @grades.has(grade), "{place}, grade {grade}", :unknown_grade)
}

fn Declared.add_prices(edit self, sale: Sale) {
  var priced = Set<(Text, Text)>()
  for price in sale.salvage_prices {
    place = "salvage price of {price.species}"
    @species.add(price.species)
    @check_grade(price.grade, place)
    is_new = priced.add((price.species, price.grade))
    refuse_if(not is_new, "{place} {price.grade}", :listed_twice)
  }
}

fn Declared.add_contracted_stand(edit self, sale: Sale, stand: SoldStand) {
  claim if succeeds {
    stand.has_distinct_lots() and not (old @bought).is_contracted(:stand(stand.name))
  }

  claim if succeeds { @bought.has_added(old @bought, stand.name, stand.lots) }

  place = "contracted stand {stand.name}"
  @stands.add(stand.name)
  refuse_if(not @bought.add_stand(stand.name), place, :listed_twice)
  refuse_if(stand.cut_by < sale.contract.signed, "deadline of {place}", :before_signing)

  for at, lot in stand.lots {
    invariant @bought.has_added(old @bought, stand.name, stand.lots[..at])

    subject = "{place}, {lot.species} {lot.grade}"
    @species.add(lot.species)
    @check_grade(lot.grade, place)
    refuse_if(not @bought.add_lot(lot.name_in(stand.name)), subject, :listed_twice)
    refuse_if(lot.replaced > lot.volume, subject, :replaced_too_much)
  }
}

fn Declared.add_registered_stand(edit self, stand: Stand) {
  claim if succeeds {
    stand.has_distinct_stock() and not (old @registered).has(stand.name)
  }

  claim if succeeds {
    @registered.has(stand.name) and @registered.has_all(old @registered)
  }

  place = "registered stand {stand.name}"
  @stands.add(stand.name)
  refuse_if(not @registered.add(stand.name), place, :listed_twice)
  is_barred = stand.status == :protected and @bought.is_contracted(:stand(stand.name))
  refuse_if(is_barred, place, :protected_stand)

  for stock in stand.stock {
    @species.add(stock.species)
    @check_grade(stock.grade, place)
    is_new = @stock.add(stock.name_in(stand.name))
    refuse_if(not is_new, "{place}, {stock.species} {stock.grade}", :listed_twice)
  }
}

fn subject_of(acceptance: Acceptance) -> Text {
  Acceptance { date, stand, replaces, species, grade, .. } = acceptance
  "acceptance of {stand} on {date} for {replaces}, {species} {grade}"
}

fn check_acceptances(sale: Sale) {
  proved require sale.is_unambiguous()
  claim if succeeds { validity.has_valid_acceptances(sale) }

  if sale.acceptances.is_empty() { return }
  contracted = sale.contract.stands.group_by(stand => stand.name)
  registered = sale.register.group_by(stand => stand.name)
  attacks = sale.surveys.filter(finds_beetles).group_by(survey => survey.stand)
  accepted = tally.accepted_by_stock(sale)
  for at, one in sale.acceptances {
    invariant every done in sale.acceptances[..at] {
      validity.has_valid_terms(sale, done) and validity.has_valid_stand(sale, done)
    }

    subject = subject_of(one)
    check_terms(sale, one, contracted.get(one.replaces)?.first())

    stand = registered.get(one.stand)?.first()
      else fail Problem { subject, reason: :not_registered }
    refuse_if(stand.status == :protected, subject, :protected_stand)
    refuse_if(stand.status == :sold or contracted.has(one.stand), subject, :sold_stand)
    was_attacked = (attacks.get(one.stand) else []).any(survey => survey.date <= one.date)
    refuse_if(was_attacked, subject, :infested_stand)

    stock =
      stand.stock.first_where(wood => wood.species == one.species and wood.grade == one.cut_as)
    refuse_if(accepted.of(one.stock()) > (stock?.volume else 0), subject, :more_than_stock)

    prove sale.register.has(stand) and stand.name == one.stand
    prove sale.accepted_from(one.stock()) >= one.volume.units
    prove sale.surveys_of(one.stand)
      .all(survey => survey.date > one.date or not finds_beetles(survey))
    prove validity.has_valid_stand(sale, one)
  }
}

// `replaced` is the contracted stand that the acceptance names, if there is one.
fn check_terms(sale: Sale, one: Acceptance, replaced: read SoldStand?) {
  proved require if replaced is some(stand) {
    sale.contract.stands.has(stand) and stand.name == one.replaces
  }

  claim if succeeds { validity.has_valid_terms(sale, one) }

  subject = subject_of(one)
  lot = replaced?.lots.first_where(lot => lot.species == one.species and lot.grade == one.grade)
    else fail Problem { subject, reason: :not_contracted }

  refuse_if(one.date < sale.contract.signed, subject, :before_signing)
  refuse_if(one.date > sale.as_of, subject, :in_the_future)
  refuse_if(one.cut_by < one.date, subject, :due_too_early)
  refuse_if(one.volume == 0, subject, :no_volume)
  refuse_if(one.price != lot.price, subject, :wrong_price)
  refuse_if(sale.rank_of(one.cut_as) > sale.rank_of(one.grade), subject, :worse_grade)
}

// Of a sale's faults, a damage line with an unsold grade is named last. So this returns the first
// such line's problem, and fails with any other.
fn Declared.check_surveys(self, sale: Sale) -> Problem? {
  proved require @bought.is_of(sale)
  claim if succeeds { sale.surveys.all(survey => survey.looks_back()) }
  claim if succeeds { (result is none) == validity.drops_no_damage(sale) }

  var misgraded: Problem? = none
  for survey in sale.surveys {
    found = @check_survey(sale, survey)
    if misgraded is none { misgraded = found }
  }

  misgraded
}

// The same, for one survey.
fn Declared.check_survey(self, sale: Sale, survey: Survey) -> Problem? {
  proved require @bought.is_of(sale)
  claim if succeeds { survey.looks_back() }
  claim if succeeds {
    (result is none) == survey.damage.all(line => validity.is_placed(sale, survey, line))
  }

  place = "survey of {survey.stand} on {survey.date}"
  refuse_if(not @stands.has(survey.stand), place, :unknown_stand)
  refuse_if(survey.date > sale.as_of, place, :in_the_future)
  refuse_if(survey.infested_since is some(began) and began > survey.date, place, :infested_later)

  var seen = Set<(WoodName, Text)>(), misgraded: Problem? = none
  for damage in survey.damage {
    subject = "{place}, {damage.species} {damage.grade} to {damage.now}"
    wood = damage.name_in(survey.stand)
    @check_grade(damage.grade, place)
    @check_grade(damage.now, place)
    refuse_if(sale.rank_of(damage.now) <= sale.rank_of(damage.grade), subject, :not_a_downgrade)
    refuse_if(not seen.add((wood, damage.now)), subject, :listed_twice)
    if @bought.has(:wood(wood)) { continue }

    // Where the buyer has wood, a misspelled species would drop a loss without a word.
    is_unknown = not @stock.has(wood) and @bought.had(:stand(wood.stand), survey.date)
    refuse_if(is_unknown, subject, :not_contracted)

    // A line for an unsold grade of the buyer's species is most likely their own wood, entered
    // under the grade that it has fallen to.
    if misgraded is none and @bought.had(:species(wood.stand, wood.species), survey.date) {
      misgraded = Problem { subject, reason: :not_contracted }
    }
  }

  misgraded
}

fn Declared.check_harvest(self, sale: Sale, harvest: Harvest) {
  place = "harvest in {harvest.stand} on {harvest.date}"
  subject = "{place}, {harvest.species} {harvest.grade}"
  wood = Scope.wood(harvest.name())
  if not @bought.is_contracted(wood) {
    accepted = @bought.accepted_on(wood) else fail Problem { subject, reason: :not_contracted }
    refuse_if(harvest.date < accepted, subject, :before_acceptance)
  }

  refuse_if(harvest.date < sale.contract.signed, place, :before_signing)
  refuse_if(harvest.date > sale.as_of, place, :in_the_future)
  if harvest.cut_as is some(grade) { @check_grade(grade, place) }
}

fn Declared.check_decline(self, decline: Decline) {
  Decline { replaces, species, grade, stand } = decline
  subject = "decline of {stand} for {replaces}, {species} {grade}"
  refuse_if(not @bought.is_contracted(:wood(decline.lot())), subject, :not_contracted)
  refuse_if(not @registered.has(stand), subject, :not_registered)
}

fn check_extensions(sale: Sale) {
  claim succeeds == validity.has_valid_extensions(sale)

  if sale.extensions.is_empty() { return }
  stocked = sale.contract.stands.filter(stand => stand.lots.any(lot => lot.volume > 0))
  with_wood = Set.of(stocked.map(stand => stand.name) + sale.acceptances.map(one => one.stand))
  for one in sale.extensions {
    subject = "extension for {one.stand} on {one.date} to {one.cut_by}"
    refuse_if(not with_wood.has(one.stand), subject, :nothing_bought)
    refuse_if(one.date < sale.contract.signed, subject, :before_signing)
    refuse_if(one.date > sale.as_of, subject, :in_the_future)
    refuse_if(one.cut_by < one.date, subject, :due_too_early)
  }
}

fn check_clause(contract: Contract) {
  claim succeeds == contract.passes_risk_once_signed()

  :on(date) = contract.risk_passes else return
  refuse_if(date < contract.signed, "passing of the risk on {date}", :before_signing)
}

fn check_price_order(sale: Sale) {
  claim succeeds == sale.has_falling_prices()

  ranked = sale.salvage_prices.map(one => (sale.rank_of(one.grade), one))
  by_species = ranked.group_by(((_, one)) => one.species)
  for at, (rank, better) in ranked {
    invariant every done in sale.salvage_prices[..at] {
      sale.salvage_prices.all(worse => not sale.rises(done, worse))
    }

    listed = by_species[better.species]
    dearer = listed.first_where(((lower, one)) => lower > rank and one.price > better.price)
    if dearer is some((_, worse)) {
      subject = "salvage prices of {better.species} {better.grade} and {worse.grade}"
      fail Problem { subject, reason: :rising_price }
    }

    prove every other, worse in sale.salvage_prices { not sale.rises(better, worse) } by {
      prove if worse.species == better.species { listed.has(ranked[other]) }
    }
  }
}
