// Extended salvage deadlines.
import time { Date }
import ../helpers { on }
import ../sale { Extension, Sale }
import ../timber { revise }
import ./common { accepts, attacked, cuts, cutting_list, deadlines, finds, losses, refusal }

fn extension(date: Date, cut_by: Date, stand: Str = "North") -> Extension {
  Extension { stand, date, cut_by }
}

fn usual() -> Extension { extension(on(1, 7), on(31, 8)) }

// North has 120 of B, which without an extension are due on 10 July.
fn extended(extensions: [Extension]) -> Sale { Sale { ..attacked(), extensions: copy extensions } }

// The offer from Ridge is accepted on 1 July, and is due on 30 September.
fn extended_and_replaced(extensions: [Extension]) -> Sale {
  Sale { ..extended(extensions), acceptances: [accepts(120, cut_by: on(30, 9))] }
}

test "an extension that doesn't fit is refused by name" {
  expect refusal(extended([usual(), extension(on(1, 7), on(31, 8), "Ridge")]))
    == "extension for Ridge on 2026-07-01 to 2026-08-31: nothing_bought"
  expect refusal(extended([extension(on(31, 1), on(31, 8))]))
    == "extension for North on 2026-01-31 to 2026-08-31: before_signing"
  expect refusal(Sale { ..extended([usual()]), as_of: on(30, 6) })
    == "extension for North on 2026-07-01 to 2026-08-31: in_the_future"
  expect refusal(extended([extension(on(1, 7), on(30, 6))]))
    == "extension for North on 2026-07-01 to 2026-06-30: due_too_early"
}

test "an extension is dated from the signing to the revision, and may end on that day" {
  date = each(on(1, 2), on(20, 8))
  expect refusal(extended([extension(date, date)])) == "passes"
}

test "an extension needs wood that was bought in its stand, on whatever day" {
  expect refusal(extended_and_replaced([extension(on(30, 6), on(31, 8), "Ridge")])) == "passes"
  expect refusal(extended([Extension { ..usual(), stand: "north" }])).ends_with("nothing_bought")

  var sale = Sale { ..extended([usual()]), surveys: [] }
  sale.contract.stands[0].lots[0].volume = 0
  expect refusal(sale).ends_with("nothing_bought")
}

test "salvage is due on the new day, and overdue only after it" {
  sale = extended([usual()])
  expect cutting_list(sale) == [
    "2026-08-31 North salvage 120 A as B at 70.00",
    "2026-12-31 North sound 180 A as A at 100.00",
    "2026-12-31 Ridge substitute 120 A as A at 100.00",
  ]
  expect revise(sale).price.reduction == 3_600 and revise(sale).price.revised == 38_400
  expect deadlines(sale) == ["2026-08-31 North 120 open"]
  expect deadlines(Sale { ..sale, as_of: on(31, 8) }) == ["2026-08-31 North 120 open"]
  expect deadlines(Sale { ..sale, as_of: on(1, 9) }) == ["2026-08-31 North 120 overdue"]
}

test "an extension neither brings a deadline forward nor takes it past the stand's" {
  expect deadlines(extended([extension(on(1, 7), on(5, 7))])) == ["2026-07-10 North 120 overdue"]
  expect cutting_list(extended([extension(on(1, 7), on(31, 1, 2027))])) == [
    "2026-12-31 North salvage 120 A as B at 70.00",
    "2026-12-31 North sound 180 A as A at 100.00",
    "2026-12-31 Ridge substitute 120 A as A at 100.00",
  ]
}

test "of several extensions, the latest cut_by counts" {
  expect deadlines(extended([usual(), extension(on(15, 8), on(15, 9))]))
    == ["2026-09-15 North 120 open"]
  expect deadlines(extended([usual(), extension(on(15, 8), on(25, 8))]))
    == ["2026-08-31 North 120 open"]
}

test "accepted salvage is extended by its own stand, up to its acceptance's deadline" {
  var sale = extended_and_replaced([usual()])
  sale.surveys.push(finds(on(20, 7), [(40, "B")], stand: "Ridge"))
  expect deadlines(sale) == ["2026-08-19 Ridge 40 overdue", "2026-08-31 North 120 open"]
  expect revise(sale).price.revised == 37_200

  sale.extensions.push(extension(on(10, 8), on(15, 10), "Ridge"))
  expect deadlines(sale) == ["2026-08-31 North 120 open", "2026-09-30 Ridge 40 open"]
  expect revise(sale).price.revised == 37_200
}

// The losses after the first, which is the seller's 120 of B.
fn later_losses(sale: Sale) -> List<Text> { losses(sale)[1..] }

// On this day, 40 of the 120 are found to be C.
fn decayed(date: Date, extensions: [Extension]) -> Sale {
  var sale = extended(extensions)
  sale.surveys.push(finds(date, [(80, "B"), (40, "C")]))
  sale.as_of = max(sale.as_of, date)
  sale
}

test "the seller bears decay up to the new day" {
  found = each(on(5, 8), on(31, 8))
  sale = decayed(found, [usual()])
  expect later_losses(sale) == ["40 B>C at 40.00 {found} before_risk_passed"]
  expect deadlines(sale) == ["2026-08-31 North 120 open"]
  expect revise(sale).price.reduction == 5_200

  without = Sale { ..sale, extensions: [] }
  expect later_losses(without) == ["40 B>C at 40.00 {found} missed_deadline"]
  expect revise(without).price.reduction == 3_600
}

test "the buyer bears decay after the new day" {
  sale = decayed(on(1, 9), [usual()])
  expect later_losses(sale) == ["40 B>C at 40.00 2026-09-01 missed_deadline"]
  expect revise(sale).price.reduction == 3_600
}

test "damage that is found later is extended too, unless it has longer anyway" {
  var sale = extended([usual()])
  sale.surveys.append([finds(on(15, 7), [(150, "B")]), finds(on(10, 8), [(170, "B")])])
  expect cutting_list(sale)[..2] == [
    "2026-08-31 North salvage 150 A as B at 70.00",
    "2026-09-09 North salvage 20 A as B at 70.00",
  ]
  expect deadlines(sale) == ["2026-08-31 North 150 open", "2026-09-09 North 20 open"]
  expect revise(sale).losses.all(loss => loss.borne_by == :seller)
  expect revise(sale).price.reduction == 5_100
}

test "an extension doesn't excuse decay after the stand's own deadline" {
  var sale = decayed(on(5, 8), [usual()])
  sale.contract.stands[0].cut_by = on(4, 8)
  expect later_losses(sale) == ["40 B>C at 40.00 2026-08-05 missed_deadline"]
}

test "an extension doesn't hand the seller decay that was found while the wood was overdue" {
  sale = decayed(on(5, 8), [extension(each(on(5, 8), on(10, 8)), on(31, 8))])
  expect later_losses(sale) == ["40 B>C at 40.00 2026-08-05 missed_deadline"]
  expect revise(sale).price.reduction == 3_600
  expect deadlines(sale) == ["2026-08-31 North 120 open"]
}

test "after a late extension, the buyer bears what the next survey finds, and no more" {
  var sale = decayed(on(5, 8), [extension(each(on(11, 7), on(5, 8)), on(31, 8))])
  sale.surveys.push(finds(on(6, 8), [(70, "B"), (50, "C")]))
  expect later_losses(sale) == [
    "40 B>C at 40.00 2026-08-05 missed_deadline",
    "10 B>C at 40.00 2026-08-06 before_risk_passed",
  ]
}

test "an extension is in time on the day that the wood is due" {
  expect later_losses(decayed(on(5, 8), [extension(on(10, 7), on(31, 8))]))
    == ["40 B>C at 40.00 2026-08-05 before_risk_passed"]

  first = extension(on(1, 7), on(20, 7))
  expect later_losses(decayed(on(5, 8), [extension(on(20, 7), on(31, 8)), first]))
    == ["40 B>C at 40.00 2026-08-05 before_risk_passed"]
  expect later_losses(decayed(on(5, 8), [extension(on(21, 7), on(31, 8)), first]))
    == ["40 B>C at 40.00 2026-08-05 missed_deadline"]
}

test "wood is cut in time under an extension, but one that comes afterwards changes nothing" {
  var sale = extended([usual()])
  sale.harvests = [cuts(on(20, 7), 120, "B")]
  sale.surveys.push(finds(on(5, 8), [(50, "B")]))
  expect later_losses(sale) == ["50 A>B at 30.00 2026-08-05 before_risk_passed"]

  sale.extensions[0].date = on(25, 7)
  expect later_losses(sale) == ["50 A>B at 30.00 2026-08-05 missed_deadline"]
}
