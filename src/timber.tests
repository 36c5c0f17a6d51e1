import ./helpers { day, harvest, spruce_sale, spruce_stand, survey }
import ./problem { Problem }
import ./sale { Damage, Decline, Harvest, Lot, SoldStand, Stand, Survey }

fn cuts(revision: Revision) -> List<Text> {
  revision.cutting_list.map(cut => {
    "{cut.cut_by} {cut.stand} {cut.kind.name} {cut.volume} {cut.cut_as} at {cut.price}"
  })
}

test "without beetles, the contract stands" {
  revision = revise(spruce_sale([survey(50, [])], [harvest(60, 100), harvest(60, 20)]))
  expect cuts(revision) == ["2026-07-20 North sound 180.000 A at 100.00"]
  expect revision.harvested.map(cut => (cut.volume, cut.price)) == [(120, 100)]
  expect revision.losses.is_empty() and revision.salvage_deadlines.is_empty()
  expect revision.price.agreed == 30_000 and revision.price.change == 0
}

test "the seller's loss is repriced, and the buyer's is paid for" {
  surveys = [survey(50, [("B", 100)]), survey(90, [("C", 100), ("B", 20)])]
  revision = revise(spruce_sale(surveys, [harvest(20, 50)]))
  expect cuts(revision) == [
    "2026-03-22 North salvage 100.000 C at 70.00",
    "2026-05-01 North salvage 20.000 B at 100.00",
    "2026-07-20 North sound 130.000 A at 100.00",
  ]
  expect revision.price.reduction == 3_000 and revision.price.revised == 27_000
  expect revision.price.change == -3_000
}

test "salvage is overdue from the day after its deadline" {
  today = each(80, 81)
  sale = Sale { ..spruce_sale([survey(50, [("B", 60), ("C", 40)])]), as_of: day(today) }
  expect revise(sale).salvage_deadlines
    == [Deadline { cut_by: day(80), stand: "North", volume: 100, is_overdue: today == 81 }]
}

// South is sold after North, on the same terms.
fn sale_of_two_stands(surveys: [Survey], harvests: [Harvest]) -> Sale {
  var sale = spruce_sale(surveys, harvests)
  sale.contract.stands.push(SoldStand { ..sale.contract.stands[0], name: "South" })
  sale
}

test "each stand has its own harvests, and they are listed by date" {
  harvests = [harvest(40, 1), Harvest { ..harvest(30, 2), stand: "South" }, harvest(20, 4)]
  revision = revise(sale_of_two_stands([], harvests))
  expect revision.harvested.map(cut => "{cut.date} {cut.stand} {cut.volume}")
    == ["2026-01-21 North 4.000", "2026-01-31 South 2.000", "2026-02-10 North 1.000"]
  expect revision.cutting_list.map(cut => cut.volume) == [295, 298]
}

test "two stands that are due on one day have a salvage deadline each" {
  surveys = [survey(50, [("B", 60)]), Survey { ..survey(50, [("B", 7)]), stand: "South" }]
  expect revise(sale_of_two_stands(surveys, [])).salvage_deadlines == [
    Deadline { cut_by: day(80), stand: "North", volume: 60, is_overdue: true },
    Deadline { cut_by: day(80), stand: "South", volume: 7, is_overdue: true },
  ]
}

test "a sale is validated before it's revised" {
  expect revise(spruce_sale([survey(50, [("Z", 1)])])) fails Problem { reason: :unknown_grade, .. }
}

// North has lost 100 cubic metres of A at the seller's risk.
fn damaged_sale(register: [Stand]) -> Sale {
  Sale { ..spruce_sale([survey(50, [("B", 100)])]), as_of: day(60), register: copy register }
}

fn offers(sale: Sale) -> List<Text> {
  revise(sale).substitutes.map(offer => {
    "{offer.volume.to_int(:down)} {offer.cut_as} from {offer.stand} for {offer.grade}"
  })
}

test "substitutes go on the cutting list at the agreed price, and the rest is a shortfall" {
  revision = revise(damaged_sale([spruce_stand("East", "A", 60), spruce_stand("West", "B", 99)]))
  expect cuts(revision).last() == "2026-07-20 East substitute 60.000 A at 100.00"
  expect revision.shortfalls
    == [Shortfall { stand: "North", species: "spruce", grade: "A", volume: 40 }]
  expect revision.price == PriceChange {
    agreed: 30_000,
    reduction: 3_000,
    substitutes: 6_000,
    revised: 33_000,
    change: 3_000,
  }
}

test "protected, sold, contracted and infested stands are passed over" {
  var sale = damaged_sale([
    spruce_stand("Reserve", "A", 500, :protected),
    spruce_stand("Gone", "A", 500, :sold),
    spruce_stand("Ours", "A", 500),
    spruce_stand("Attacked", "A", 500),
    spruce_stand("Damaged", "A", 500),
    spruce_stand("Recovered", "A", 500),
    spruce_stand("Clean", "A", 500),
  ])
  sale.contract.stands.push(SoldStand { name: "Ours", cut_by: day(200), lots: [] })
  sale.surveys.append([
    Survey { stand: "Attacked", date: day(20), infested_since: day(15) },
    Survey { stand: "Attacked", date: day(55) },
    Survey { ..survey(20, [("B", 1)]), stand: "Damaged" },
    Survey { stand: "Clean", date: day(20) },
    Survey { ..survey(2, [("B", 1)]), stand: "Recovered" },
    Survey { stand: "Recovered", date: day(5) },
  ])
  expect offers(sale) == ["100 A from Clean for A"]
}

test "a sold stand isn't offered because the register has a no-break space in its name" {
  var sale = damaged_sale([spruce_stand("Mill\u{a0}Side", "A", 500)])
  sale.contract.stands.push(SoldStand { ..sale.contract.stands[0], name: "Mill Side" })
  expect offers(sale) fails Problem { reason: :two_spellings, .. }
}

test "wood is replaced once, and only if the seller bore its loss" {
  var sale = damaged_sale([spruce_stand("East", "A", 500)])
  sale.surveys.push(survey(55, [("C", 100)]))
  expect offers(sale) == ["100 A from East for A"]

  sale.contract.stands[0].lots[0].replaced = 70
  expect offers(sale) == ["30 A from East for A"]

  sale.contract.risk_passes = :at_signing
  expect offers(sale).is_empty() and revise(sale).shortfalls.is_empty()
}

test "the best lot chooses first, and each takes the nearest grade" {
  var sale = damaged_sale([spruce_stand("East", "A", 110), spruce_stand("West", "B", 30)])
  sale.contract.stands[0].lots.insert(0, Lot {
    species: "spruce",
    grade: "B",
    volume: 50,
    price: 80,
  })

  sale.surveys[0].damage.push(Damage { species: "spruce", grade: "B", now: "C", volume: 50 })
  expect offers(sale) == ["100 A from East for A", "30 B from West for B", "10 A from East for B"]
}

test "a declined stand is passed over for that lot alone" {
  var sale = damaged_sale([spruce_stand("East", "A", 500), spruce_stand("West", "A", 60)])
  sale.contract.stands[0].lots.push(Lot { species: "spruce", grade: "B", volume: 50, price: 80 })
  sale.surveys[0].damage.push(Damage { species: "spruce", grade: "B", now: "C", volume: 50 })
  sale.declines = [Decline { replaces: "North", species: "spruce", grade: "A", stand: "East" }]
  expect offers(sale) == ["60 A from West for A", "50 A from East for B"]
  expect revise(sale).shortfalls.map(short => (short.grade, short.volume)) == [("A", 40)]
}

test "a substitute is never due sooner than salvage would be" {
  sale = Sale { ..damaged_sale([spruce_stand("East", "A", 500)]), as_of: day(190) }
  expect revise(sale).substitutes.map(offer => offer.cut_by) == [day(220)]
}

test "damage can be found on the last day of the calendar" {
  end = Date { year: 9999, month: 12, day: 31 }
  var sale = Sale { ..damaged_sale([spruce_stand("East", "A", 500)]), as_of: end }
  sale.contract.stands[0].cut_by = end
  sale.surveys[0].date = end
  expect cuts(revise(sale)) == [
    "9999-12-31 North salvage 100.000 B at 70.00",
    "9999-12-31 North sound 200.000 A at 100.00",
    "9999-12-31 East substitute 100.000 A at 100.00",
  ]
}
