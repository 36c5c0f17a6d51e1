import ./helpers { day, harvest, spruce_sale, survey }
import ./problem { Problem }

fn cuts(revision: Revision) -> List<Text> {
  revision.cutting_list.map(cut => {
    "{cut.cut_by} {cut.stand} {cut.kind.name} {cut.volume} {cut.cut_as} at {cut.price}"
  })
}

test "without beetles, the contract stands" {
  revision = revise(spruce_sale([survey(50, [])], [harvest(60, 100), harvest(60, 20)]))
  expect cuts(revision) == ["2026-07-20 North sound 180.000 A at 100.00"]
  expect revision.harvested.map(cut => (cut.volume, cut.price)) == [(120, 100)]
  expect revision.losses.is_empty() and revision.salvage_deadlines.is_empty()
  expect revision.price.agreed == 30_000 and revision.price.change == 0
}

test "the seller's loss is repriced, and the buyer's is paid for" {
  surveys = [survey(50, [("B", 100)]), survey(90, [("C", 100), ("B", 20)])]
  revision = revise(spruce_sale(surveys, [harvest(20, 50)]))
  expect cuts(revision) == [
    "2026-03-22 North salvage 100.000 C at 70.00",
    "2026-05-01 North salvage 20.000 B at 100.00",
    "2026-07-20 North sound 130.000 A at 100.00",
  ]
  expect revision.price.reduction == 3_000 and revision.price.revised == 27_000
  expect revision.price.change == -3_000
}

test "salvage is overdue from the day after its deadline" {
  today = each(80, 81)
  sale = Sale { ..spruce_sale([survey(50, [("B", 60), ("C", 40)])]), as_of: day(today) }
  expect revise(sale).salvage_deadlines
    == [Deadline { cut_by: day(80), stand: "North", volume: 100, is_overdue: today == 81 }]
}

test "a sale is validated before it's revised" {
  expect revise(spruce_sale([survey(50, [("Z", 1)])])) fails Problem { reason: :unknown_grade, .. }
}
