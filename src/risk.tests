import ./helpers { day }

fn on_time(happened: Int) -> Timing {
  Timing { happened: day(happened), found: day(50), deadline: day(50) }
}

test "the risk is the buyer's from the day that it passes" {
  expect assign(:at_signing, day(10), on_time(9)) == :before_risk_passed
  expect assign(:at_signing, day(10), on_time(10)) == :after_risk_passed
  expect assign(:on(day(30)), day(10), on_time(29)) == :before_risk_passed
  expect assign(:on(day(30)), day(10), on_time(30)) == :after_risk_passed
  expect assign(:at_felling, day(10), on_time(50)) == :before_risk_passed
}

test "a deadline is missed on the day after it, under every clause" {
  clause = each(Clause.at_signing, Clause.on(day(99)), Clause.at_felling)
  late = Timing { happened: day(5), found: day(51), deadline: day(50) }
  expect assign(clause, day(10), late) == :missed_deadline
}
