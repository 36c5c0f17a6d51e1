// The four traps in keeping records that README.md warns of.
import json
import ../helpers { on }
import ../sale { Sale }
import ../timber { revise }
import ./common {
  attacked, clean, cuts, cutting_list, deadlines, finds, losses, offers, shortfalls, with_ridge,
}

test "a scrap of salvage misses the deadline, unless a clean survey follows the load" {
  var sale = attacked([finds(on(20, 8), [(100, "C")])], [cuts(on(20, 6), 119.5, "B")])
  expect losses(sale) == [
    "120 A>B at 30.00 2026-06-10 before_risk_passed",
    "0.5 B>C at 40.00 2026-08-20 missed_deadline",
    "99.5 A>C at 70.00 2026-08-20 missed_deadline",
  ]
  expect revise(sale).price.reduction == 3_600

  sale.surveys.push(clean(on(21, 6)))
  expect revise(sale).losses.all(loss => loss.borne_by == :seller)
  expect revise(sale).price.reduction == 10_585
  expect offers(sale) == ["200 Ridge for North"] and shortfalls(sale) == ["19.5 for North"]
}

test "a clean survey erases a loss that no load bears out" {
  var sale = attacked([], [cuts(on(20, 6), 120)])
  expect revise(sale).harvested.map(cut => (cut.cut_as, cut.price)) == [("A", 100)]
  expect deadlines(sale) == ["2026-07-10 North 120 overdue"]
  expect revise(sale).price.reduction == 3_600

  bare = `{"stand": "North", "date": "2026-06-21"},`
  sale = Sale.from_json(json.encode(sale).replace(`"surveys":[`, `"surveys":[` + bare))
  expect losses(sale).is_empty() and deadlines(sale).is_empty() and offers(sale).is_empty()
  expect revise(sale).price.change == 0
}

test "a load shows no infestation, until a survey dates one before it" {
  var sale = with_ridge([finds(on(10, 6), [(20, "B")])], [cuts(on(9, 6), 120, "C")])
  expect revise(sale).harvested.map(cut => (cut.cut_as, cut.price)) == [("A", 100)]
  expect revise(sale).price.reduction == 600 and offers(sale) == ["20 Ridge for North"]

  sale.surveys[0].infested_since = on(15, 5)
  expect revise(sale).harvested.map(cut => (cut.cut_as, cut.price)) == [("C", 30)]
  expect revise(sale).price.reduction == 9_000 and offers(sale) == ["140 Ridge for North"]
}

test "worse damage is taken to be the old damage, and keeps its deadline" {
  sale = attacked([finds(on(1, 7), [(120, "B"), (40, "C")])])
  expect cutting_list(sale)[..3] == [
    "2026-07-10 North salvage 40 A as C at 30.00",
    "2026-07-10 North salvage 80 A as B at 70.00",
    "2026-07-31 North salvage 40 A as B at 70.00",
  ]
  expect revise(sale).price.reduction == 6_400 and offers(sale) == ["160 Ridge for North"]
}
