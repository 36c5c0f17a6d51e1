import ./helpers { acceptance, day, harvest, spruce_sale, spruce_stand, survey }
import ./problem { Reason }
import ./sale { Damage, Lot, SalvagePrice, Stock }

// Returns why a valid sale is refused after `spoil` has changed it.
fn refusal(spoil: fn(edit Sale)) -> Reason? {
  var sale = spruce_sale([survey(50, [("B", 100)])], [harvest(60, 100, "B")])
  sale.register = [spruce_stand("East", "A", 50)]
  spoil(edit sale)
  validate(sale) catch problem { return problem.reason }
  none
}

test "a consistent sale is accepted" {
  expect refusal(_ => {}) is none
  expect refusal(sale => sale.register[0].name = "North") is none
  expect refusal(sale => sale.surveys[0].date = day(0)) is none
  expect refusal(sale => sale.surveys[0].date = sale.as_of) is none
  expect refusal(sale => sale.harvests[0].date = sale.contract.signed) is none
}

test "a name has one spelling" {
  expect refusal(sale => sale.register[0].name = " north") == :two_spellings
  expect refusal(sale => sale.register[0].stock[0].species = "Spruce") == :two_spellings
  expect refusal(sale => sale.salvage_prices[1].species = "Spruce") == :two_spellings
  expect refusal(sale => sale.contract.stands[0].lots[0].species = "Spruce") == :two_spellings
  expect refusal(sale => sale.grades.push("a")) == :two_spellings
  expect refusal(sale => sale.register[0].name = " ") == :blank_name
  expect refusal(sale => sale.register[0].name = "\u{200b}") == :blank_name
}

test "names that a reader can tell apart are different stands" {
  names = ["1 12", "11 2", "112", "11²", "Süd", "Sud"]
  expect refusal(sale => sale.register = names.map(name => spruce_stand(name, "A", 1))) is none
}

test "nothing is declared twice" {
  expect refusal(sale => sale.grades.push("A")) == :listed_twice
  expect refusal(sale => sale.salvage_prices[1].grade = "B") == :listed_twice
  expect refusal(sale => sale.register.push(spruce_stand("East", "B", 1, :sold))) == :listed_twice
  expect refusal(sale => sale.register[0].stock.push(sale.register[0].stock[0])) == :listed_twice
  expect refusal(sale => sale.surveys[0] = survey(50, [("B", 1), ("B", 2)])) == :listed_twice
  expect refusal(sale => sale.contract.stands.push(sale.contract.stands[0])) == :listed_twice
  expect refusal(sale => sale.contract.stands[0].lots.push(sale.contract.stands[0].lots[0]))
    == :listed_twice
}

test "every grade is on the scale" {
  expect refusal(sale => sale.contract.stands[0].lots[0].grade = "X") == :unknown_grade
  expect refusal(sale => sale.salvage_prices[0].grade = "X") == :unknown_grade
  expect refusal(sale => sale.register[0].stock[0].grade = "a") == :unknown_grade
  expect refusal(sale => sale.surveys[0].damage[0].grade = "X") == :unknown_grade
  expect refusal(sale => sale.surveys[0].damage[0].now = "X") == :unknown_grade
  expect refusal(sale => sale.harvests[0].cut_as = "X") == :unknown_grade
}

test "a record is about wood that the sale knows" {
  expect refusal(sale => sale.surveys[0].stand = "east") == :unknown_stand
  expect refusal(sale => sale.surveys[0].damage[0].species = "sprcue") == :not_contracted
  expect refusal(sale => sale.harvests[0].stand = "East") == :not_contracted
  expect refusal(sale => sale.surveys[0].damage[0].now = "A") == :not_a_downgrade
  expect refusal(sale => sale.surveys[0].damage[0].grade = "C") == :not_a_downgrade
  expect refusal(sale => sale.contract.stands[0].lots[0].replaced = 301) == :replaced_too_much
}

test "a protected stand can't be in the contract" {
  expect refusal(sale => sale.register[0] = spruce_stand("North", "A", 1, :protected))
    == :protected_stand
}

test "dates are in a possible order" {
  expect refusal(sale => sale.surveys[0].date = day(301)) == :in_the_future
  expect refusal(sale => sale.harvests[0].date = day(301)) == :in_the_future
  expect refusal(sale => sale.harvests[0].date = day(9)) == :before_signing
  expect refusal(sale => sale.contract.stands[0].cut_by = day(9)) == :before_signing
  expect refusal(sale => sale.surveys[0].infested_since = day(51)) == :infested_later
}

// No lot would take such a harvest, so it would be left out of the revision without a word.
test "a harvest has to match a lot in full, wherever it is in the list" {
  stray =
    each(Harvest { ..harvest(60, 1), species: "pine" }, Harvest { ..harvest(60, 1), grade: "B" })
  at = each(0, 1)
  expect refusal(sale => sale.harvests.insert(at, stray)) == :not_contracted
}

test "a later survey is checked like the first" {
  stray = Survey { ..survey(55, []), stand: "West" }
  expect refusal(sale => sale.surveys.push(stray)) == :unknown_stand
}

test "a survey of a contracted stand may also report its unsold stock, but only of other species" {
  species = each("pine", "spruce")
  expect refusal(sale => {
    sale.register = [spruce_stand("North", "B", 50)]
    sale.register[0].stock[0].species = species
    sale.surveys[0].damage.push(Damage { species, grade: "B", now: "C", volume: each(0, 5) })
  }) == if species == "pine" { none } else { :not_contracted }
}

test "salvage prices are compared within a species, in any order and across a gap" {
  best = SalvagePrice { species: "pine", grade: "A", price: 20 }
  worst = SalvagePrice { ..best, grade: "C" }
  dearer = SalvagePrice { ..worst, price: 20.01 }
  expect refusal(sale => sale.salvage_prices.extend([worst, best])) is none
  expect refusal(sale => sale.salvage_prices.extend([dearer, best])) == :rising_price
  expect refusal(sale => sale.salvage_prices.extend([best, dearer])) == :rising_price
}

test "a decline names a contracted lot and a registered stand" {
  decline = Decline { replaces: "North", species: "spruce", grade: "A", stand: "East" }
  expect refusal(sale => sale.declines = [decline, decline]) is none
  expect refusal(sale => sale.declines = [decline, Decline { ..decline, grade: "B" }])
    == :not_contracted
  expect refusal(sale => sale.declines = [Decline { ..decline, replaces: "East" }])
    == :not_contracted
  expect validate(Sale {
    ..spruce_sale(),
    declines: [Decline { ..decline, stand: "North" }],
  }) fails Problem { subject: "decline of North for North, spruce A", reason: :not_registered }
}

// As `refusal`, for a sale in which 20 and 30 cubic metres were accepted from East. `spoil` is
// given the later of those.
fn acceptance_refusal(spoil: fn(edit Acceptance)) -> Reason? {
  refusal(sale => {
    sale.acceptances = [acceptance(70, 20), acceptance(80, 30)]
    spoil(edit sale.acceptances[1])
  })
}

fn refusal_once_accepted(spoil: fn(edit Sale)) -> Reason? {
  refusal(sale => {
    sale.acceptances = [acceptance(80, 30), acceptance(70, 20)]
    spoil(edit sale)
  })
}

test "an acceptance is dated from the signing to the revision, and isn't due before that" {
  expect acceptance_refusal(one => one.date = day(10)) is none
  expect acceptance_refusal(one => one.date = day(9)) == :before_signing
  expect acceptance_refusal(one => one.date = day(301)) == :in_the_future
  expect acceptance_refusal(one => one.cut_by = day(79)) == :due_too_early
  expect acceptance_refusal(one => one = Acceptance { ..one, date: day(300), cut_by: day(300) })
    is none
}

test "an acceptance is of comparable wood, for a contracted lot at its price" {
  expect acceptance_refusal(one => one.replaces = "East") == :not_contracted
  expect acceptance_refusal(one => one.species = "pine") == :not_contracted
  expect acceptance_refusal(one => one.grade = "X") == :not_contracted
  expect acceptance_refusal(one => one.cut_as = "X") == :unknown_grade
  expect acceptance_refusal(one => one.cut_as = "B") == :worse_grade
  expect acceptance_refusal(one => one.price = each(99.99, 100.01)) == :wrong_price
  expect acceptance_refusal(one => one.volume = 0) == :no_volume
}

test "an acceptance is from an available stand, whose stock is enough for them all" {
  expect acceptance_refusal(one => one.stand = each("east", "North")) == :not_registered
  expect acceptance_refusal(one => one.volume = 30.001) == :more_than_stock
  expect refusal_once_accepted(sale => sale.register[0].stock[0].grade = "B") == :more_than_stock
  expect refusal_once_accepted(sale => sale.register[0].status = :sold) == :sold_stand
  expect refusal_once_accepted(sale => sale.register[0].status = :protected) == :protected_stand

  contracted = SoldStand { name: "East", cut_by: day(200), lots: [] }
  expect refusal_once_accepted(sale => sale.contract.stands.push(contracted)) == :sold_stand
}

fn east(on: Int, damage: [Damage] = []) -> Survey {
  Survey { stand: "East", date: day(on), damage }
}

test "no survey had found beetles in an accepted stand, even in an attack that has ended" {
  found = Damage { species: "spruce", grade: "A", now: "B", volume: 1 }
  expect refusal_once_accepted(sale => sale.surveys.push(east(81, [found]))) is none
  expect refusal_once_accepted(sale => sale.surveys.push(east(80, [found]))) == :infested_stand
  expect refusal_once_accepted(sale => sale.surveys.append([east(2, [found]), east(5)]))
    == :infested_stand
}

test "once wood is accepted from a stand, its damage lines name its stock" {
  stray = Damage { species: "spruce", grade: "B", now: "C", volume: 0 }
  expect refusal_once_accepted(sale => sale.surveys.push(east(70, [stray]))) is none
  expect refusal_once_accepted(sale => sale.surveys.push(east(71, [stray]))) == :not_contracted
}

test "from the day after a species is accepted, its damage lines name a stock with an acceptance" {
  line = Damage { species: "spruce", grade: "B", now: "C", volume: 0 }
  var sale = Sale { ..spruce_sale(), register: [spruce_stand("East", "A", 50)] }
  sale.register[0].stock.push(Stock { species: "spruce", grade: "B", volume: 9 })
  sale.register[0].stock.push(Stock { species: "pine", grade: "B", volume: 9 })
  sale.acceptances = [acceptance(80, 30), acceptance(70, 20)]
  validate(Sale {
    ..sale,
    surveys: [east(70, [line]), east(71, [Damage { ..line, species: "pine" }])],
  })

  sale.surveys = [east(71, [line])]
  expect validate(sale) fails Problem { reason: :not_contracted, .. }

  // That acceptance may be later than the survey.
  sale.contract.stands[0].lots.push(Lot { species: "spruce", grade: "B", volume: 9, price: 100 })
  sale.acceptances.push(Acceptance { ..acceptance(90, 9), grade: "B", cut_as: "B" })
  validate(sale)
}

test "accepted wood can be harvested from the day of its stock's first acceptance" {
  load = Harvest { ..harvest(70, 0), stand: "East" }
  expect refusal_once_accepted(sale => sale.harvests.push(load)) is none
  expect refusal_once_accepted(sale => sale.harvests.push(Harvest { ..load, date: day(69) }))
    == :before_acceptance
  expect refusal_once_accepted(sale => {
    sale.register[0].stock.push(Stock { species: "spruce", grade: "B", volume: 9 })
    sale.harvests.push(Harvest { ..load, grade: "B" })
  }) == :not_contracted
}
