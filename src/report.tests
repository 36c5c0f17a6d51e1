import ./helpers { acceptance, spruce_sale, spruce_stand, survey }

test "a change in price has no plus sign unless it's a rise" {
  expect render(timber.revise(spruce_sale())).ends_with(" 0.00\n")
  expect render(timber.revise(spruce_sale([survey(50, [("B", 100)])]))).ends_with(" -3,000.00\n")
}

test "accepted wood and surpluses are shown only where there are any" {
  var sale = spruce_sale([survey(50, [("B", 100)])])
  sale.register = [spruce_stand("East", "A", 500)]
  offered = render(timber.revise(sale))
  expect not offered.contains("accepted") and not offered.contains("Surpluses")

  sale.acceptances = [acceptance(60, 100)]
  accepted = render(timber.revise(sale))
  expect accepted.contains("\naccepted         10,000.00\n") and not accepted.contains("Surpluses")

  sale.acceptances.push(acceptance(60, 20))
  expect render(timber.revise(sale))
    .contains("\nSurpluses\nstand  lot           m3\nNorth  spruce A  20.000\n")
}
