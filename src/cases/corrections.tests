// How a later survey corrects an earlier one, and what the loads count for.
import ../helpers { on }
import ../sale { Damage, Lot, Sale, Survey }
import ../timber { revise }
import ./common { clean, cuts, cutting_list, finds, losses, north, offers, shortfalls, with_ridge }

test "a later survey corrects the grade that an earlier one gave, and a load alone doesn't" {
  first = finds(on(10, 6), [(100, "C")])
  sale = north([first, finds(on(15, 6), [(100, "B")])], [cuts(on(20, 6), 100, "B")])
  expect losses(sale) == ["100 A>B at 30.00 2026-06-10 before_risk_passed"]
  expect cutting_list(sale) == ["2026-12-31 North sound 200 A as A at 100.00"]

  revision = revise(sale)
  expect revision.losses[0].found == on(10, 6) and revision.salvage_deadlines.is_empty()
  expect shortfalls(sale) == ["100 for North"]
  expect revision.price.change == -3_000
  expect revise(Sale { ..sale, surveys: [first] }).price.change == -10_000
}

test "a survey corrects only the lots that it names" {
  other = Damage { species: "spruce", grade: "B", now: "C", volume: 50 }
  var sale = north([
    finds(on(10, 6), [(100, "B")]),
    finds(on(15, 6), [(80, "B")]),
    Survey { stand: "North", date: on(20, 6), damage: [other] },
  ])
  sale.contract.stands[0].lots.push(Lot { species: "spruce", grade: "B", volume: 200, price: 80 })
  expect losses(sale) == [
    "80 A>B at 30.00 2026-06-10 before_risk_passed",
    "50 B>C at 50.00 2026-06-20 before_risk_passed",
  ]
  expect cutting_list(sale)[..2] == [
    "2026-07-10 North salvage 80 A as B at 70.00",
    "2026-07-20 North salvage 50 B as C at 30.00",
  ]
  expect revise(sale).price.change == -4_900
}

test "a survey corrects by the larger of its finding and its day's loads, and not by their sum" {
  surveys = [finds(on(10, 6), [(120, "B")]), finds(on(20, 6), [(100, "B")])]
  less = revise(with_ridge(surveys, [cuts(on(20, 6), 60, "B")]))
  expect less.losses.map(loss => (loss.volume, loss.found)) == [(100, on(10, 6))]
  expect less.salvage_deadlines.map(due => (due.volume, due.cut_by, due.is_overdue))
    == [(40, on(10, 7), true)]
  expect less.price.reduction == 3_000

  more = revise(with_ridge(surveys, [cuts(on(20, 6), 110, "B")]))
  expect more.losses.map(loss => (loss.volume, loss.found)) == [(110, on(10, 6))]
  expect more.salvage_deadlines.is_empty() and more.price.reduction == 3_300
}

test "a clean survey on the day of a late load leaves its decay with the buyer" {
  surveys = [finds(on(10, 6), [(120, "B")]), clean(on(10, 8))]
  var sale = with_ridge(surveys, [cuts(on(10, 8), 120, "C")])
  expect losses(sale) == [
    "120 A>B at 30.00 2026-06-10 before_risk_passed",
    "120 B>C at 40.00 2026-08-10 missed_deadline",
  ]

  revision = revise(sale)
  expect revision.losses.map(loss => loss.found) == [on(10, 6), on(10, 8)]
  expect revision.salvage_deadlines.is_empty()
  expect (revision.price.reduction, revision.price.revised) == (3_600, 38_400)

  sale.surveys[1].date = on(11, 8)
  expect revise(sale) == revision
}

test "a clean survey on the day of the last load leaves an early attack with the seller" {
  surveys = [finds(on(10, 6), [(120, "B")], since: on(15, 5)), clean(on(20, 6))]
  var sale = with_ridge(surveys, [cuts(on(20, 6), 120, "B")])
  sale.contract.risk_passes = :on(on(1, 6))
  expect losses(sale) == ["120 A>B at 30.00 2026-05-15 before_risk_passed"]
  expect revise(sale).price.reduction == 3_600 and offers(sale) == ["120 Ridge for North"]

  sale.harvests[0].volume = 119.5
  expect revise(sale).price.reduction == 3_585 and offers(sale) == ["119.5 Ridge for North"]
  expect revise(sale).salvage_deadlines.is_empty()
}
