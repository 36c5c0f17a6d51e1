// Who bears a loss, by the clause or for a missed deadline.
import ../helpers { on }
import ../timber { revise }
import ./common { clean, cuts, cutting_list, finds, losses, north, shortfalls }

test "a survey's new losses date from its own infested_since" {
  var sale = north([
    finds(on(10, 6), [(1, "B")], since: on(15, 5)),
    finds(on(11, 6), [(200, "B")], since: on(15, 5)),
    finds(on(20, 6), [(200, "C")]),
  ])
  sale.contract.risk_passes = :on(on(1, 6))
  expect losses(sale) == [
    "1 A>B at 30.00 2026-05-15 before_risk_passed",
    "199 A>B at 30.00 2026-05-15 before_risk_passed",
    "200 B>C at 40.00 2026-06-20 after_risk_passed",
  ]
  expect revise(sale).price.change == -6_000
}

test "a buyer who clears overdue wood bears the spread that the next survey finds" {
  next = each(finds(on(19, 9), [(150, "B")]), finds(on(18, 9), [(250, "B")]))
  surveys = [finds(on(10, 6), [(100, "B")]), next, finds(on(25, 9), [(170, "B")])]
  sale = north(surveys, [cuts(on(18, 9), 100, "B")])
  expect losses(sale) == [
    "100 A>B at 30.00 2026-06-10 before_risk_passed",
    "150 A>B at 30.00 {next.date} missed_deadline",
    "20 A>B at 30.00 2026-09-25 before_risk_passed",
  ]
  expect revise(sale).price.change == -3_600
}

test "a clean survey after the salvage leaves nothing to go overdue" {
  surveys = [finds(on(10, 6), [(100, "B")]), clean(on(25, 6)), finds(on(20, 8), [(150, "C")])]
  sale = north(surveys, [cuts(on(20, 6), 97, "B")])
  expect losses(sale) == [
    "97 A>B at 30.00 2026-06-10 before_risk_passed",
    "150 A>C at 70.00 2026-08-20 before_risk_passed",
  ]
  expect cutting_list(sale) == [
    "2026-09-19 North salvage 150 A as C at 30.00",
    "2026-12-31 North sound 53 A as A at 100.00",
  ]
  expect shortfalls(sale) == ["247 for North"]
  expect revise(sale).price.change == -13_410
}
