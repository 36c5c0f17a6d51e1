import ./helpers { bought, day }
import ./ledger { Downgrade }

test "half a cent is rounded up" {
  expect cost(0.5, 0.01) == 0.01
  expect cost(0.499, 0.01) == 0
  expect cost(1_000_000, 10_000_000) == 10_000_000_000_000
}

test "a lot is rounded once, however it has been split" {
  var lot = Ledger.new(0, [bought(1, 0.05, 200)])
  downgrade = Downgrade {
    rank: 1,
    salvage_price: 0.01,
    due: day(40),
    happened: day(10),
    ground: :before_risk_passed,
  }

  for tenths in 1..=10 { _ = lot.observe(Volume.units(tenths * 100), downgrade) }
  lot.fell(0.4, 1, day(30))
  expect revised_cost(lot) == 0.01
}

test "each purchase is rounded by itself, even if another has the same terms" {
  half = bought(0.5, 0.01, 200)
  var lot = Ledger.new(0, [half, half, half])
  lot.fell(0.7, 0, day(30))
  expect revised_cost(lot) == 0.03
}

test "a total that doesn't fit is refused" {
  expect add_up([1.25, 2]) == 3.25
  expect add_up(List.filled(10_000, cost(1_000_000, 10_000_000))) fails Problem {
    reason: :too_large,
    ..,
  }
}
