// Accepted and declined substitutes.
import ../helpers { on, spruce_stand }
import ../problem { Problem }
import ../sale { Acceptance, Decline, Lot, Sale, SoldStand, Survey }
import ../substitutes { Shortfall }
import ../timber { PriceChange, revise }
import ./common {
  accepts, attacked, cuts, cutting_list, finds, losses, north, offers, refusal, shortfalls,
}

// North has lost 120 of A and Brook 50 of B, and Ridge is offered for both.
fn offered() -> Sale {
  var sale = Sale {
    ..north(),
    register: [spruce_stand("Ridge", "A", 200), spruce_stand("Hill", "A", 100)],
    surveys: [
      finds(on(10, 6), [(120, "B")], since: on(15, 1)),
      finds(on(10, 6), [(50, "C")], since: on(15, 1), stand: "Brook", grade: "B"),
    ],
    harvests: [cuts(on(20, 6), 120, "B"), cuts(on(20, 6), 50, "C", stand: "Brook", grade: "B")],
  }

  lot = Lot { species: "spruce", grade: "B", volume: 200, price: 80 }
  sale.contract.stands.push(SoldStand { name: "Brook", cut_by: on(31, 12), lots: [lot] })
  sale
}

// Both offers are accepted on 1 July, North's first.
fn accepted() -> Sale {
  for_brook = Acceptance { ..accepts(50), replaces: "Brook", grade: "B", price: 80 }
  Sale { ..offered(), acceptances: [accepts(120), for_brook] }
}

fn left_in_ridge(sale: Sale) -> List<Text> {
  cutting_list(sale).filter(line => line.contains("Ridge") and not line.contains("substitute"))
}

test "accepted offers become sound wood, and leave the revised price as it was" {
  expect offers(offered()) == ["120 Ridge for North", "50 Ridge for Brook"]
  quoted = PriceChange {
    agreed: 46_000,
    reduction: 6_100,
    substitutes: 16_000,
    revised: 55_900,
    change: 9_900,
  }

  expect revise(offered()).price == quoted

  revision = revise(accepted())
  expect revision.substitutes.is_empty()
    and revision.shortfalls.is_empty()
    and revision.surpluses.is_empty()
  expect revision.price == PriceChange { ..quoted, accepted: 16_000, substitutes: 0 }
  expect left_in_ridge(accepted())
    == ["2026-12-31 Ridge sound 120 A as A at 100.00", "2026-12-31 Ridge sound 50 A as A at 80.00"]
}

test "what is accepted beyond a lot's loss stands, as a surplus" {
  var sale = accepted()
  sale.acceptances[0].volume = 140
  expect revise(sale).surpluses
    == [Shortfall { stand: "North", species: "spruce", grade: "A", volume: 20 }]
  expect revise(sale).price.revised == 57_900
}

test "a decline keeps what was accepted, and the rest of the stock goes to other lots" {
  decline = Decline { replaces: "North", species: "spruce", grade: "A", stand: "Ridge" }
  var sale = Sale { ..offered(), acceptances: [accepts(50)], declines: [decline] }

  expect offers(sale) == ["70 Hill for North", "50 Ridge for Brook"]
  price = revise(sale).price
  expect (price.accepted, price.substitutes, price.revised) == (5_000, 11_000, 55_900)

  sale.declines.push(Decline { ..decline, stand: "Hill" })
  expect shortfalls(sale) == ["70 for North"]
  expect revise(sale).price.revised == 48_900
}

test "acceptances share a load, and a stock's unaccepted rest is still offered" {
  var sale = accepted()
  sale.harvests.push(cuts(on(10, 7), 130, stand: "Ridge"))
  sale.surveys.push(finds(on(10, 9), [(60, "B")]))
  expect revise(sale).harvested
      .filter(cut => cut.stand == "Ridge")
      .map(cut => (cut.volume, cut.price))
    == [(120, 100), (10, 80)]
  expect left_in_ridge(sale) == ["2026-12-31 Ridge sound 40 A as A at 80.00"]
  expect offers(sale) == ["30 Ridge for North", "30 Hill for North"]
  expect revise(sale).price.revised == 60_100
}

test "a stand whose accepted wood is all cut is still offered, at the agreed price" {
  load = cuts(on(10, 7), 60, stand: "Ridge")
  sale = Sale { ..attacked([], [load]), acceptances: [accepts(60)] }
  expect cutting_list(sale).filter(line => line.contains("Ridge"))
    == ["2026-12-31 Ridge substitute 60 A as A at 100.00"]
}

test "the worst damage falls on the acceptance that is due first, and is owed again" {
  var sale = accepted()
  sale.acceptances[1].cut_by = on(30, 11)
  sale.surveys.push(finds(on(10, 9), [(40, "B"), (20, "C")], stand: "Ridge"))
  expect losses(sale, "Ridge") == [
    "20 A>C at 50.00 2026-09-10 before_risk_passed",
    "30 A>B at 10.00 2026-09-10 before_risk_passed",
    "10 A>B at 30.00 2026-09-10 before_risk_passed",
  ]
  expect left_in_ridge(sale) == [
    "2026-10-10 Ridge salvage 20 A as C at 30.00",
    "2026-10-10 Ridge salvage 40 A as B at 70.00",
    "2026-12-31 Ridge sound 110 A as A at 100.00",
  ]
  expect offers(sale) == ["10 Hill for North", "50 Hill for Brook"]
  expect revise(sale).price.reduction == 7_700 and revise(sale).price.revised == 59_300
}

test "the buyer bears an attack only in the wood that was accepted by then" {
  var sale = accepted()
  sale.contract.risk_passes = :at_signing
  sale.acceptances[1].date = on(1, 8)
  sale.surveys.push(finds(on(10, 9), [(150, "B")], since: on(15, 7), stand: "Ridge"))
  expect losses(sale, "Ridge") == [
    "120 A>B at 30.00 2026-07-15 after_risk_passed",
    "30 A>B at 10.00 2026-07-15 before_risk_passed",
  ]
  expect left_in_ridge(sale)[..2] == [
    "2026-10-10 Ridge salvage 120 A as B at 100.00",
    "2026-10-10 Ridge salvage 30 A as B at 70.00",
  ]
  expect offers(sale) == ["30 Hill for Brook"]
  expect revise(sale).price.revised == 58_000
}

test "one acceptance's missed deadline puts its whole stand's losses on the buyer" {
  var sale = accepted()
  sale.acceptances[0].cut_by = on(31, 8)
  sale.surveys.push(finds(on(10, 9), [(150, "B")], stand: "Ridge"))
  expect losses(sale, "Ridge")
    == ["120 A>B at 30.00 2026-09-10 missed_deadline", "30 A>B at 10.00 2026-09-10 missed_deadline"]
  expect left_in_ridge(sale)[..2] == [
    "2026-08-31 Ridge salvage 120 A as B at 100.00",
    "2026-10-10 Ridge salvage 30 A as B at 80.00",
  ]
  expect revise(sale).salvage_deadlines.map(due => due.is_overdue) == [true, false]
  expect offers(sale).is_empty() and revise(sale).price.revised == 55_900

  // Had that wood been cut in time, its deadline would no longer count.
  sale.harvests.push(cuts(on(31, 8), 120, stand: "Ridge"))
  sale.surveys[2] = finds(on(10, 9), [(30, "B")], stand: "Ridge")
  expect losses(sale, "Ridge") == ["30 A>B at 10.00 2026-09-10 before_risk_passed"]
}

// Returns why `accepted` is refused after `spoil` has changed it.
fn refusal_after(spoil: fn(edit Sale)) -> Text {
  var sale = accepted()
  spoil(edit sale)
  refusal(sale)
}

test "an acceptance that doesn't fit is refused by name, and so is a record of unaccepted wood" {
  first = "acceptance of Ridge on 2026-07-01 for North, spruce A"
  expect refusal_after(sale => sale.acceptances[0].volume = 151) == "{first}: more_than_stock"
  expect refusal_after(sale => sale.acceptances[0].volume = 150) == "passes"
  expect refusal_after(sale => sale.register[0].status = :sold) == "{first}: sold_stand"
  expect refusal_after(sale => sale.register[0].status = :protected) == "{first}: protected_stand"
  expect refusal_after(sale => sale.acceptances[1].price = 100)
    == "acceptance of Ridge on 2026-07-01 for Brook, spruce B: wrong_price"

  attack = finds(on(1, 7), [], since: on(15, 6), stand: "Ridge")
  expect refusal_after(sale => sale.surveys.push(attack)) == "{first}: infested_stand"
  expect refusal_after(sale => sale.surveys.push(Survey { ..attack, date: on(2, 7) })) == "passes"
  expect refusal_after(sale => sale.harvests.push(cuts(on(30, 6), 10, stand: "Ridge")))
    == "harvest in Ridge on 2026-06-30, spruce A: before_acceptance"
  expect refusal_after(sale => sale.surveys.push(finds(on(10, 9), [(171, "B")], stand: "Ridge")))
    == "survey of Ridge on 2026-09-10, spruce A: more_than_stands"
}

test "a decline can leave a lot short, unless acceptances share the stands another way" {
  var sale = Sale {
    ..offered(),
    register: [spruce_stand("Ridge", "A", 120), spruce_stand("Hill", "A", 50)],
    declines: [Decline { replaces: "Brook", species: "spruce", grade: "B", stand: "Hill" }],
  }

  expect offers(sale) == ["120 Ridge for North"]
  expect shortfalls(sale) == ["50 for Brook"]

  sale.acceptances = [accepted().acceptances[1]]
  expect offers(sale) == ["70 Ridge for North", "50 Hill for North"]
  expect revise(sale).shortfalls.is_empty()
}

test "nothing more is offered from an accepted stand whose stock is cut down to the accepted wood" {
  var sale = Sale { ..attacked(), acceptances: [accepts(60)] }
  expect offers(sale) == ["60 Ridge for North"]

  sale.register[0].stock[0].volume = 60
  expect offers(sale).is_empty() and shortfalls(sale) == ["60 for North"]
  expect revise(sale).price.revised == 32_400

  sale.register[0].status = :sold
  expect revise(sale) fails Problem { reason: :sold_stand, .. }
  sale.register[0].status = :protected
  expect revise(sale) fails Problem { reason: :protected_stand, .. }
}

test "a lot's replaced wood isn't offered again, and is no surplus even beyond the loss" {
  var sale = attacked()
  sale.contract.stands[0].lots[0].replaced = 50
  expect offers(sale) == ["70 Ridge for North"] and revise(sale).price.revised == 33_400

  sale.acceptances = [accepts(100)]
  expect offers(sale).is_empty() and revise(sale).surpluses.map(one => one.volume) == [30]
  expect revise(sale).price.revised == 36_400

  sale.contract.stands[0].lots[0].replaced = 150
  expect revise(sale).surpluses.map(one => one.volume) == [100]
  expect revise(sale).price.revised == 36_400
}
