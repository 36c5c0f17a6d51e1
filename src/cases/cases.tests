// The owner's own cases, with their dates and amounts.
import ../helpers { on }
import ../problem { Problem }
import ../sale { Damage, Lot, Sale, Stand, Stock, Survey }
import ../timber { revise }
import ./common {
  accepts, attacked, clean, cuts, cutting_list, finds, losses, north, offers, shortfalls,
  with_ridge,
}

test "a clause that passes the risk before the signing is refused" {
  var sale = north()
  sale.contract.risk_passes = :on(on(31, 1))
  expect revise(sale) fails Problem {
    subject: "passing of the risk on 2026-01-31",
    reason: :before_signing,
  }

  sale.contract.risk_passes = :on(on(1, 2))
  expect revise(sale).price.change == 0
}

test "a worse grade may have the same salvage price as a better one, but not a higher" {
  var sale = north()
  sale.salvage_prices[0].price = 30
  sale.salvage_prices[1].price = 70
  expect revise(sale) fails Problem {
    subject: "salvage prices of spruce B and C",
    reason: :rising_price,
  }

  sale.salvage_prices[1].price = 30
  expect revise(sale).price.change == 0
}

test "a survey's new losses date from its own infested_since" {
  var sale = north([
    finds(on(10, 6), [(1, "B")], since: on(15, 5)),
    finds(on(11, 6), [(200, "B")], since: on(15, 5)),
    finds(on(20, 6), [(200, "C")]),
  ])
  sale.contract.risk_passes = :on(on(1, 6))
  expect losses(sale) == [
    "1 A>B at 30.00 2026-05-15 before_risk_passed",
    "199 A>B at 30.00 2026-05-15 before_risk_passed",
    "200 B>C at 40.00 2026-06-20 after_risk_passed",
  ]
  expect revise(sale).price.change == -6_000
}

test "a buyer who clears overdue wood bears the spread that the next survey finds" {
  next = each(finds(on(19, 9), [(150, "B")]), finds(on(18, 9), [(250, "B")]))
  surveys = [finds(on(10, 6), [(100, "B")]), next, finds(on(25, 9), [(170, "B")])]
  sale = north(surveys, [cuts(on(18, 9), 100, "B")])
  expect losses(sale) == [
    "100 A>B at 30.00 2026-06-10 before_risk_passed",
    "150 A>B at 30.00 {next.date} missed_deadline",
    "20 A>B at 30.00 2026-09-25 before_risk_passed",
  ]
  expect revise(sale).price.change == -3_600
}

test "a later survey corrects the grade that an earlier one gave, and a load alone doesn't" {
  first = finds(on(10, 6), [(100, "C")])
  sale = north([first, finds(on(15, 6), [(100, "B")])], [cuts(on(20, 6), 100, "B")])
  expect losses(sale) == ["100 A>B at 30.00 2026-06-10 before_risk_passed"]
  expect cutting_list(sale) == ["2026-12-31 North sound 200 A as A at 100.00"]

  revision = revise(sale)
  expect revision.losses[0].found == on(10, 6) and revision.salvage_deadlines.is_empty()
  expect shortfalls(sale) == ["100 for North"]
  expect revision.price.change == -3_000
  expect revise(Sale { ..sale, surveys: [first] }).price.change == -10_000
}

test "a clean survey after the salvage leaves nothing to go overdue" {
  surveys = [finds(on(10, 6), [(100, "B")]), clean(on(25, 6)), finds(on(20, 8), [(150, "C")])]
  sale = north(surveys, [cuts(on(20, 6), 97, "B")])
  expect losses(sale) == [
    "97 A>B at 30.00 2026-06-10 before_risk_passed",
    "150 A>C at 70.00 2026-08-20 before_risk_passed",
  ]
  expect cutting_list(sale) == [
    "2026-09-19 North salvage 150 A as C at 30.00",
    "2026-12-31 North sound 53 A as A at 100.00",
  ]
  expect shortfalls(sale) == ["247 for North"]
  expect revise(sale).price.change == -13_410
}

test "a survey corrects only the lots that it names" {
  other = Damage { species: "spruce", grade: "B", now: "C", volume: 50 }
  var sale = north([
    finds(on(10, 6), [(100, "B")]),
    finds(on(15, 6), [(80, "B")]),
    Survey { stand: "North", date: on(20, 6), damage: [other] },
  ])
  sale.contract.stands[0].lots.push(Lot { species: "spruce", grade: "B", volume: 200, price: 80 })
  expect losses(sale) == [
    "80 A>B at 30.00 2026-06-10 before_risk_passed",
    "50 B>C at 50.00 2026-06-20 before_risk_passed",
  ]
  expect cutting_list(sale)[..2] == [
    "2026-07-10 North salvage 80 A as B at 70.00",
    "2026-07-20 North salvage 50 B as C at 30.00",
  ]
  expect revise(sale).price.change == -4_900
}

test "a clean survey before the signing ends an old attack" {
  surveys = [
    Survey { stand: "North", date: on(1, 7, 2021), infested_since: on(1, 6, 2021) },
    clean(on(1, 7, 2022)),
    finds(on(10, 7), [(100, "C")], since: on(20, 6)),
  ]

  var sale = north(surveys, [cuts(on(10, 3), 100, "B")])
  sale.contract.risk_passes = :on(on(1, 6))
  expect revise(sale).harvested.map(cut => (cut.cut_as, cut.price)) == [("A", 100)]
  expect losses(sale) == ["100 A>C at 70.00 2026-06-20 after_risk_passed"]
  expect revise(sale).price.change == 0
}

test "a clean survey doesn't end an attack that another finds on the same day" {
  var sale = north([finds(on(20, 1), [(100, "B")]), clean(on(1, 2)), finds(on(1, 2), [(100, "B")])])
  sale.contract.risk_passes = :at_signing
  expect losses(sale) == ["100 A>B at 30.00 2026-01-20 before_risk_passed"]
  expect revise(sale).losses[0].found == on(20, 1)
  expect revise(sale).price.reduction == 3_000
}

test "a clean survey on the day of a late load leaves its decay with the buyer" {
  surveys = [finds(on(10, 6), [(120, "B")]), clean(on(10, 8))]
  var sale = with_ridge(surveys, [cuts(on(10, 8), 120, "C")])
  expect losses(sale) == [
    "120 A>B at 30.00 2026-06-10 before_risk_passed",
    "120 B>C at 40.00 2026-08-10 missed_deadline",
  ]

  revision = revise(sale)
  expect revision.losses.map(loss => loss.found) == [on(10, 6), on(10, 8)]
  expect revision.salvage_deadlines.is_empty()
  expect (revision.price.reduction, revision.price.revised) == (3_600, 38_400)

  sale.surveys[1].date = on(11, 8)
  expect revise(sale) == revision
}

test "a clean survey on the day of the last load leaves an early attack with the seller" {
  surveys = [finds(on(10, 6), [(120, "B")], since: on(15, 5)), clean(on(20, 6))]
  var sale = with_ridge(surveys, [cuts(on(20, 6), 120, "B")])
  sale.contract.risk_passes = :on(on(1, 6))
  expect losses(sale) == ["120 A>B at 30.00 2026-05-15 before_risk_passed"]
  expect revise(sale).price.reduction == 3_600 and offers(sale) == ["120 Ridge for North"]

  sale.harvests[0].volume = 119.5
  expect revise(sale).price.reduction == 3_585 and offers(sale) == ["119.5 Ridge for North"]
  expect revise(sale).salvage_deadlines.is_empty()
}

test "a survey corrects by the larger of its finding and its day's loads, and not by their sum" {
  surveys = [finds(on(10, 6), [(120, "B")]), finds(on(20, 6), [(100, "B")])]
  less = revise(with_ridge(surveys, [cuts(on(20, 6), 60, "B")]))
  expect less.losses.map(loss => (loss.volume, loss.found)) == [(100, on(10, 6))]
  expect less.salvage_deadlines.map(due => (due.volume, due.cut_by, due.is_overdue))
    == [(40, on(10, 7), true)]
  expect less.price.reduction == 3_000

  more = revise(with_ridge(surveys, [cuts(on(20, 6), 110, "B")]))
  expect more.losses.map(loss => (loss.volume, loss.found)) == [(110, on(10, 6))]
  expect more.salvage_deadlines.is_empty() and more.price.reduction == 3_300
}

test "a survey that ends an old attack finds nothing, whatever is cut that day" {
  surveys = [finds(on(20, 1), [(120, "B")]), clean(on(1, 2))]
  revision = revise(with_ridge(surveys, [cuts(on(1, 2), 120, "B")]))
  expect revision.losses.is_empty() and revision.salvage_deadlines.is_empty()
  expect revision.harvested.map(cut => (cut.cut_as, cut.price)) == [("A", 100)]
  expect revision.price.change == 0
}

test "a survey on the day of signing that ends no attack counts that day's loads" {
  surveys = [finds(on(20, 1), [(120, "B")]), clean(on(1, 2)), finds(on(1, 2), [(0, "B")])]
  revision = revise(with_ridge(surveys, [cuts(on(1, 2), 120, "B")]))
  expect revision.losses.map(loss => (loss.volume, loss.found)) == [(120, on(20, 1))]
}

test "a damage line of a contracted species names its lot, whatever else is registered there" {
  var sale = attacked([finds(on(25, 6), [(120, "C")], grade: "B")])
  sale.register.push(Stand {
    name: "North",
    status: :sold,
    stock: [
      Stock { species: "spruce", grade: "A", volume: 180 },
      Stock { species: "spruce", grade: "B", volume: 120 },
      Stock { species: "pine", grade: "A", volume: 50 },
    ],
  })

  expect revise(sale) fails Problem {
    subject: "survey of North on 2026-06-25, spruce B to C",
    reason: :not_contracted,
  }

  sale.surveys[1].damage[0].grade = "A"
  expect revise(sale).price.reduction == 8_400

  sale.surveys[1].damage = [Damage { species: "pine", grade: "A", now: "B", volume: 10 }]
  expect revise(sale).price.reduction == 3_600
}

// North has lost 120, and 60 of Ridge's A were accepted for it on 1 July.
fn partly_replaced() -> Sale { Sale { ..attacked(), acceptances: [accepts(60)] } }

test "a damage line of an accepted species names a stock with an acceptance" {
  var sale = partly_replaced()
  sale.register[0].stock.push(Stock { species: "spruce", grade: "B", volume: 100 })
  sale.surveys.push(finds(on(20, 7), [(40, "C")], stand: "Ridge", grade: "B"))
  expect revise(sale) fails Problem {
    subject: "survey of Ridge on 2026-07-20, spruce B to C",
    reason: :not_contracted,
  }

  sale.surveys[1].damage[0].grade = "A"
  expect revise(sale).price.reduction == 6_400 and shortfalls(sale) == ["100 for North"]

  sale.surveys[1] = Survey { stand: "Ridge", date: on(20, 7), infested_since: on(20, 7) }
  expect revise(sale).price.reduction == 3_600 and shortfalls(sale) == ["60 for North"]
}

test "nothing more is offered from an accepted stand whose stock is cut down to the accepted wood" {
  var sale = partly_replaced()
  expect offers(sale) == ["60 Ridge for North"]

  sale.register[0].stock[0].volume = 60
  expect offers(sale).is_empty() and shortfalls(sale) == ["60 for North"]
  expect revise(sale).price.revised == 32_400

  sale.register[0].status = :sold
  expect revise(sale) fails Problem { reason: :sold_stand, .. }
  sale.register[0].status = :protected
  expect revise(sale) fails Problem { reason: :protected_stand, .. }
}

// North has lost 120, and it and Ridge have these names instead.
fn renamed(sold: Text, available: Text) -> Sale {
  var sale = with_ridge([finds(on(10, 6), [(120, "B")], stand: sold)])
  sale.contract.stands[0].name = sold
  sale.register[0].name = available
  sale
}

test "a control character doesn't make a sold stand another one" {
  control = each('\u{7f}', '\u{0}', '\u{8}', '\u{1a}', '\u{1b}', '\u{9d}')
  expect revise(renamed("North", "North{control}")) fails Problem { reason: :two_spellings, .. }
}

test "an accent or a tab tells two stands apart, and a name may have a control character" {
  (sold, available) = each(("Ödön", "Odon"), ("1\t12", "11\t2"), ("North", "Ridge\u{7f}"))
  expect offers(renamed(sold, available)) == ["120 {available} for {sold}"]
}

test "a Turkish name in capitals is the same name" {
  (sold, available) = each(
    ("Kızıl", "KIZIL"),
    ("Işık", "IŞIK"),
    ("İnce", "ince"),
    ("I\u{307}nce", "ince"),
    ("Kızıl", "Kizil"),
  )

  expect revise(renamed(sold, available)) fails Problem { reason: :two_spellings, .. }
}
