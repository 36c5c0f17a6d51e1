import ./helpers { day, harvest, spruce_sale, spruce_stand, survey }
import ./sale { Damage, SalvagePrice }

// Returns why a valid sale is refused after `spoil` has changed it.
fn refusal(spoil: fn(edit Sale)) -> Reason? {
  var sale = spruce_sale([survey(50, [("B", 100)])], [harvest(60, 100, "B")])
  sale.register = [spruce_stand("East", "A", 50)]
  spoil(edit sale)
  validate(sale) catch problem { return problem.reason }
  none
}

test "a consistent sale is accepted" {
  expect refusal(_ => {}) is none
  expect refusal(sale => sale.register[0].name = "North") is none
  expect refusal(sale => sale.surveys[0].date = day(0)) is none
  expect refusal(sale => sale.surveys[0].date = sale.as_of) is none
  expect refusal(sale => sale.harvests[0].date = sale.contract.signed) is none
}

test "a name has one spelling" {
  expect refusal(sale => sale.register[0].name = " north") == :two_spellings
  expect refusal(sale => sale.register[0].stock[0].species = "Spruce") == :two_spellings
  expect refusal(sale => sale.salvage_prices[1].species = "Spruce") == :two_spellings
  expect refusal(sale => sale.contract.stands[0].lots[0].species = "Spruce") == :two_spellings
  expect refusal(sale => sale.grades.push("a")) == :two_spellings
  expect refusal(sale => sale.register[0].name = " ") == :blank_name
  expect refusal(sale => sale.register[0].name = "\u{200b}") == :blank_name
}

test "names that a reader can tell apart are different stands" {
  names = ["1 12", "11 2", "112", "11²", "Süd", "Sud"]
  expect refusal(sale => sale.register = names.map(name => spruce_stand(name, "A", 1))) is none
}

test "nothing is declared twice" {
  expect refusal(sale => sale.grades.push("A")) == :listed_twice
  expect refusal(sale => sale.salvage_prices[1].grade = "B") == :listed_twice
  expect refusal(sale => sale.register.push(spruce_stand("East", "B", 1, :sold))) == :listed_twice
  expect refusal(sale => sale.register[0].stock.push(sale.register[0].stock[0])) == :listed_twice
  expect refusal(sale => sale.surveys[0] = survey(50, [("B", 1), ("B", 2)])) == :listed_twice
  expect refusal(sale => sale.contract.stands.push(sale.contract.stands[0])) == :listed_twice
  expect refusal(sale => sale.contract.stands[0].lots.push(sale.contract.stands[0].lots[0]))
    == :listed_twice
}

test "every grade is on the scale" {
  expect refusal(sale => sale.contract.stands[0].lots[0].grade = "X") == :unknown_grade
  expect refusal(sale => sale.salvage_prices[0].grade = "X") == :unknown_grade
  expect refusal(sale => sale.register[0].stock[0].grade = "a") == :unknown_grade
  expect refusal(sale => sale.surveys[0].damage[0].grade = "X") == :unknown_grade
  expect refusal(sale => sale.surveys[0].damage[0].now = "X") == :unknown_grade
  expect refusal(sale => sale.harvests[0].cut_as = "X") == :unknown_grade
}

test "a record is about wood that the sale knows" {
  expect refusal(sale => sale.surveys[0].stand = "east") == :unknown_stand
  expect refusal(sale => sale.surveys[0].damage[0].species = "sprcue") == :not_contracted
  expect refusal(sale => sale.harvests[0].stand = "East") == :not_contracted
  expect refusal(sale => sale.surveys[0].damage[0].now = "A") == :not_a_downgrade
  expect refusal(sale => sale.surveys[0].damage[0].grade = "C") == :not_a_downgrade
  expect refusal(sale => sale.contract.stands[0].lots[0].replaced = 301) == :replaced_too_much
}

test "a protected stand can't be in the contract" {
  expect refusal(sale => sale.register[0] = spruce_stand("North", "A", 1, :protected))
    == :protected_stand
}

test "dates are in a possible order" {
  expect refusal(sale => sale.surveys[0].date = day(301)) == :in_the_future
  expect refusal(sale => sale.harvests[0].date = day(301)) == :in_the_future
  expect refusal(sale => sale.harvests[0].date = day(9)) == :before_signing
  expect refusal(sale => sale.contract.stands[0].cut_by = day(9)) == :before_signing
  expect refusal(sale => sale.surveys[0].infested_since = day(51)) == :infested_later
}

// No lot would take such a harvest, so it would be left out of the revision without a word.
test "a harvest has to match a lot in full, wherever it is in the list" {
  stray =
    each(Harvest { ..harvest(60, 1), species: "pine" }, Harvest { ..harvest(60, 1), grade: "B" })
  at = each(0, 1)
  expect refusal(sale => sale.harvests.insert(at, stray)) == :not_contracted
}

test "a later survey is checked like the first" {
  stray = Survey { ..survey(55, []), stand: "West" }
  expect refusal(sale => sale.surveys.push(stray)) == :unknown_stand
}

test "a survey of a contracted stand may also report its unsold stock" {
  expect refusal(sale => {
    sale.register = [spruce_stand("North", "B", 50)]
    sale.surveys[0].damage.push(Damage { species: "spruce", grade: "B", now: "C", volume: 5 })
  }) is none
}

test "salvage prices are compared within a species, in any order and across a gap" {
  best = SalvagePrice { species: "pine", grade: "A", price: 20 }
  worst = SalvagePrice { ..best, grade: "C" }
  dearer = SalvagePrice { ..worst, price: 20.01 }
  expect refusal(sale => sale.salvage_prices.extend([worst, best])) is none
  expect refusal(sale => sale.salvage_prices.extend([dearer, best])) == :rising_price
  expect refusal(sale => sale.salvage_prices.extend([best, dearer])) == :rising_price
}

test "a decline names a contracted lot and a registered stand" {
  decline = Decline { replaces: "North", species: "spruce", grade: "A", stand: "East" }
  expect refusal(sale => sale.declines = [decline, decline]) is none
  expect refusal(sale => sale.declines = [decline, Decline { ..decline, grade: "B" }])
    == :not_contracted
  expect refusal(sale => sale.declines = [Decline { ..decline, replaces: "East" }])
    == :not_contracted
  expect validate(Sale {
    ..spruce_sale(),
    declines: [Decline { ..decline, stand: "North" }],
  }) fails Problem { subject: "decline of North for North, spruce A", reason: :not_registered }
}
