// Clauses, prices and damage lines that have a sale refused.
import ../helpers { on }
import ../problem { Problem }
import ../sale { Damage, Sale, Stand, Stock, Survey }
import ../timber { revise }
import ./common { accepts, attacked, cuts, finds, north, refusal, shortfalls }

test "a clause that passes the risk before the signing is refused" {
  var sale = north()
  sale.contract.risk_passes = :on(on(31, 1))
  expect revise(sale) fails Problem {
    subject: "passing of the risk on 2026-01-31",
    reason: :before_signing,
  }

  sale.contract.risk_passes = :on(on(1, 2))
  expect revise(sale).price.change == 0
}

test "a worse grade may have the same salvage price as a better one, but not a higher" {
  var sale = north()
  sale.salvage_prices[0].price = 30
  sale.salvage_prices[1].price = 70
  expect revise(sale) fails Problem {
    subject: "salvage prices of spruce B and C",
    reason: :rising_price,
  }

  sale.salvage_prices[1].price = 30
  expect revise(sale).price.change == 0
}

test "a damage line of a contracted species names its lot, whatever else is registered there" {
  var sale = attacked([finds(on(25, 6), [(120, "C")], grade: "B")])
  sale.register.push(Stand {
    name: "North",
    status: :sold,
    stock: [
      Stock { species: "spruce", grade: "A", volume: 180 },
      Stock { species: "spruce", grade: "B", volume: 120 },
      Stock { species: "pine", grade: "A", volume: 50 },
    ],
  })

  expect revise(sale) fails Problem {
    subject: "survey of North on 2026-06-25, spruce B to C",
    reason: :not_contracted,
  }

  sale.surveys[1].damage[0].grade = "A"
  expect revise(sale).price.reduction == 8_400

  sale.surveys[1].damage = [Damage { species: "pine", grade: "A", now: "B", volume: 10 }]
  expect revise(sale).price.reduction == 3_600
}

test "a damage line of an accepted species names a stock with an acceptance" {
  var sale = Sale { ..attacked(), acceptances: [accepts(60)] }
  sale.register[0].stock.push(Stock { species: "spruce", grade: "B", volume: 100 })
  sale.surveys.push(finds(on(20, 7), [(40, "C")], stand: "Ridge", grade: "B"))
  expect revise(sale) fails Problem {
    subject: "survey of Ridge on 2026-07-20, spruce B to C",
    reason: :not_contracted,
  }

  sale.surveys[1].damage[0].grade = "A"
  expect revise(sale).price.reduction == 6_400 and shortfalls(sale) == ["100 for North"]

  sale.surveys[1] = Survey { stand: "Ridge", date: on(20, 7), infested_since: on(20, 7) }
  expect revise(sale).price.reduction == 3_600 and shortfalls(sale) == ["60 for North"]
}

test "of several faults, a line with an unsold grade is named last, and one of unknown wood early" {
  pine = Damage { species: "pine", grade: "A", now: "B", volume: 10 }
  surveys = [
    finds(on(25, 6), [(120, "C")], grade: "B"),
    Survey { stand: "North", date: on(1, 7), damage: [pine] },
  ]

  var sale = attacked(surveys, [cuts(on(31, 1), 10)])
  sale.salvage_prices[1].price = 80
  sale.register.push(Stand {
    name: "North",
    status: :sold,
    stock: [
      Stock { species: "spruce", grade: "A", volume: 180 },
      Stock { species: "spruce", grade: "B", volume: 120 },
    ],
  })

  expect refusal(sale) == "survey of North on 2026-07-01, pine A to B: not_contracted"

  sale.surveys.truncate(2)
  expect refusal(sale) == "harvest in North on 2026-01-31: before_signing"

  sale.harvests.clear()
  expect refusal(sale) == "salvage prices of spruce B and C: rising_price"

  sale.salvage_prices[1].price = 30
  expect refusal(sale) == "survey of North on 2026-06-25, spruce B to C: not_contracted"
}
