import ./helpers { spruce_sale, survey }

test "a change in price has no plus sign unless it's a rise" {
  expect render(timber.revise(spruce_sale())).ends_with(" 0.00\n")
  expect render(timber.revise(spruce_sale([survey(50, [("B", 100)])]))).ends_with(" -3,000.00\n")
}
