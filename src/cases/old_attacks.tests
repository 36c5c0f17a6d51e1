// Attacks that a clean survey ended by the day of signing.
import ../helpers { on }
import ../sale { Survey }
import ../timber { revise }
import ./common { clean, cuts, finds, losses, north, with_ridge }

test "a clean survey before the signing ends an old attack" {
  surveys = [
    Survey { stand: "North", date: on(1, 7, 2021), infested_since: on(1, 6, 2021) },
    clean(on(1, 7, 2022)),
    finds(on(10, 7), [(100, "C")], since: on(20, 6)),
  ]

  var sale = north(surveys, [cuts(on(10, 3), 100, "B")])
  sale.contract.risk_passes = :on(on(1, 6))
  expect revise(sale).harvested.map(cut => (cut.cut_as, cut.price)) == [("A", 100)]
  expect losses(sale) == ["100 A>C at 70.00 2026-06-20 after_risk_passed"]
  expect revise(sale).price.change == 0
}

test "a clean survey doesn't end an attack that another finds on the same day" {
  var sale = north([finds(on(20, 1), [(100, "B")]), clean(on(1, 2)), finds(on(1, 2), [(100, "B")])])
  sale.contract.risk_passes = :at_signing
  expect losses(sale) == ["100 A>B at 30.00 2026-01-20 before_risk_passed"]
  expect revise(sale).losses[0].found == on(20, 1)
  expect revise(sale).price.reduction == 3_000
}

test "a survey that ends an old attack finds nothing, whatever is cut that day" {
  surveys = [finds(on(20, 1), [(120, "B")]), clean(on(1, 2))]
  revision = revise(with_ridge(surveys, [cuts(on(1, 2), 120, "B")]))
  expect revision.losses.is_empty() and revision.salvage_deadlines.is_empty()
  expect revision.harvested.map(cut => (cut.cut_as, cut.price)) == [("A", 100)]
  expect revision.price.change == 0
}

test "a survey on the day of signing that ends no attack counts that day's loads" {
  surveys = [finds(on(20, 1), [(120, "B")]), clean(on(1, 2)), finds(on(1, 2), [(0, "B")])]
  revision = revise(with_ridge(surveys, [cuts(on(1, 2), 120, "B")]))
  expect revision.losses.map(loss => (loss.volume, loss.found)) == [(120, on(20, 1))]
}
