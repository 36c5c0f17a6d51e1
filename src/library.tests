// Imports the library by its name, and so sees just what another project would.
import timber { Contract, Damage, Lot, Problem, Sale, SalvagePrice, SoldStand, Survey }
import time { Date }

const example: Str = embed "../examples/sale.json"

test "a caller can revise a sale that it reads from JSON" {
  expect timber.revise(Sale.from_json(example)).price.change == 8_740
}

test "a caller can build a sale, and tell why it's refused" {
  today = Date { year: 2026, month: 6, day: 1 }
  lot = Lot { species: "spruce", grade: "A", volume: 300, price: 100 }
  damage = Damage { species: "spruce", grade: "A", now: "B", volume: 10 }
  var sale = Sale {
    as_of: today,
    grades: ["A", "B"],
    contract: Contract {
      signed: today,
      risk_passes: :at_felling,
      salvage_days: 30,
      stands: [SoldStand { name: "North", cut_by: today, lots: [lot] }],
    },
    surveys: [Survey { stand: "North", date: today, damage: [damage] }],
  }

  expect timber.revise(sale) fails Problem { subject: "spruce B", reason: :no_salvage_price }

  sale.salvage_prices.push(SalvagePrice { species: "spruce", grade: "B", price: 70 })
  expect timber.revise(sale).price.change == -300
}
