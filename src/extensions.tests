// The owner's cases of extended salvage deadlines, with their dates and amounts.
import time { Date }
import ./helpers { on, spruce_sale, spruce_stand, survey }
import ./sale { Acceptance, Extension, Sale, Survey }
import ./timber { revise }
import ./units { Volume }

fn finds(date: Date, found: [(Str, Volume)], stand: Str = "North") -> Survey {
  Survey { ..survey(0, found), stand, date }
}

fn extension(date: Date, cut_by: Date, stand: Str = "North") -> Extension {
  Extension { stand, date, cut_by }
}

fn usual() -> Extension { extension(on(1, 7), on(31, 8)) }

// North has 120 of B, which without an extension are due on 10 July.
fn north(extensions: [Extension]) -> Sale {
  var sale = Sale {
    ..spruce_sale([finds(on(10, 6), [("B", 120)])]),
    as_of: on(20, 8),
    register: [spruce_stand("Ridge", "A", 200)],
    extensions: copy extensions,
  }

  sale.contract.signed = on(1, 2)
  sale.contract.stands[0].cut_by = on(31, 12)
  sale
}

// The offer from Ridge is accepted on 1 July, and is due on 30 September.
fn with_ridge(extensions: [Extension]) -> Sale {
  ridge = Acceptance {
    ..helpers.acceptance(0, 120),
    stand: "Ridge",
    date: on(1, 7),
    cut_by: on(30, 9),
  }

  Sale { ..north(extensions), acceptances: [ridge] }
}

fn refusal(sale: Sale) -> Text {
  _ = revise(sale) catch problem { return "{problem.subject}: {problem.reason.name}" }
  "passes"
}

test "an extension that doesn't fit is refused by name" {
  expect refusal(north([usual(), extension(on(1, 7), on(31, 8), "Ridge")]))
    == "extension for Ridge on 2026-07-01 to 2026-08-31: nothing_bought"
  expect refusal(north([extension(on(31, 1), on(31, 8))]))
    == "extension for North on 2026-01-31 to 2026-08-31: before_signing"
  expect refusal(Sale { ..north([usual()]), as_of: on(30, 6) })
    == "extension for North on 2026-07-01 to 2026-08-31: in_the_future"
  expect refusal(north([extension(on(1, 7), on(30, 6))]))
    == "extension for North on 2026-07-01 to 2026-06-30: due_too_early"
}

test "an extension is dated from the signing to the revision, and may end on that day" {
  date = each(on(1, 2), on(20, 8))
  expect refusal(north([extension(date, date)])) == "passes"
}

test "an extension needs wood that was bought in its stand, on whatever day" {
  expect refusal(with_ridge([extension(on(30, 6), on(31, 8), "Ridge")])) == "passes"
  expect refusal(north([Extension { ..usual(), stand: "north" }])).ends_with("nothing_bought")

  var sale = Sale { ..north([usual()]), surveys: [] }
  sale.contract.stands[0].lots[0].volume = 0
  expect refusal(sale).ends_with("nothing_bought")
}

fn cutting_list(sale: Sale) -> List<Text> {
  revise(sale).cutting_list.map(cut => {
    "{cut.cut_by} {cut.stand} {cut.kind.name} {cut.volume.to_int(:down)} {cut.cut_as}"
  })
}

fn deadlines(sale: Sale) -> List<Text> {
  revise(sale).salvage_deadlines.map(due => {
    status = if due.is_overdue { "overdue" } else { "open" }
    "{due.cut_by} {due.stand} {due.volume.to_int(:down)} {status}"
  })
}

test "salvage is due on the new day, and overdue only after it" {
  sale = north([usual()])
  expect cutting_list(sale) == [
    "2026-08-31 North salvage 120 B",
    "2026-12-31 North sound 180 A",
    "2026-12-31 Ridge substitute 120 A",
  ]
  expect revise(sale).price.reduction == 3_600 and revise(sale).price.revised == 38_400
  expect deadlines(sale) == ["2026-08-31 North 120 open"]
  expect deadlines(Sale { ..sale, as_of: on(31, 8) }) == ["2026-08-31 North 120 open"]
  expect deadlines(Sale { ..sale, as_of: on(1, 9) }) == ["2026-08-31 North 120 overdue"]
}

test "an extension neither brings a deadline forward nor takes it past the stand's" {
  expect deadlines(north([extension(on(1, 7), on(5, 7))])) == ["2026-07-10 North 120 overdue"]
  expect cutting_list(north([extension(on(1, 7), on(31, 1, 2027))])) == [
    "2026-12-31 North salvage 120 B",
    "2026-12-31 North sound 180 A",
    "2026-12-31 Ridge substitute 120 A",
  ]
}

test "of several extensions, the latest cut_by counts" {
  expect deadlines(north([usual(), extension(on(15, 8), on(15, 9))]))
    == ["2026-09-15 North 120 open"]
  expect deadlines(north([usual(), extension(on(15, 8), on(25, 8))]))
    == ["2026-08-31 North 120 open"]
}

test "accepted salvage is extended by its own stand, up to its acceptance's deadline" {
  var sale = with_ridge([usual()])
  sale.surveys.push(finds(on(20, 7), [("B", 40)], "Ridge"))
  expect deadlines(sale) == ["2026-08-19 Ridge 40 overdue", "2026-08-31 North 120 open"]
  expect revise(sale).price.revised == 37_200

  sale.extensions.push(extension(on(10, 8), on(15, 10), "Ridge"))
  expect deadlines(sale) == ["2026-08-31 North 120 open", "2026-09-30 Ridge 40 open"]
  expect revise(sale).price.revised == 37_200
}
