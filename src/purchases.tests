import ./helpers { acceptance, day, spruce_sale, spruce_stand }
import ./sale { Stock }

test "a stock's acceptances go by deadline, then date, then the contract's order, then size" {
  var sale = Sale { ..spruce_sale(), register: [spruce_stand("East", "A", 500)] }
  sale.contract.stands.push(SoldStand { ..sale.contract.stands[0], name: "Brook" })
  taken: List<Acceptance> = [
    Acceptance { ..acceptance(40, 1), replaces: "Brook", cut_by: day(199) },
    Acceptance { ..acceptance(20, 2), replaces: "Brook" },
    acceptance(30, 4),
    acceptance(30, 3),
    Acceptance { ..acceptance(30, 5), replaces: "Brook" },
  ]

  sale.acceptances = if each(true, false) { taken.reversed() } else { taken }
  expect accepted_sites(sale)[0].holdings[0].purchases.map(one => one.volume) == [1, 2, 4, 3, 5]
}

test "accepted wood is listed in the register's order" {
  var sale = Sale {
    ..spruce_sale(),
    register: [spruce_stand("West", "A", 9), spruce_stand("East", "B", 9)],
  }

  sale.register[1].stock.push(Stock { species: "spruce", grade: "A", volume: 9 })
  sale.contract.stands[0].lots[0].grade = "B"
  one = Acceptance { ..acceptance(20, 1), grade: "B" }
  sale.acceptances = [one, Acceptance { ..one, cut_as: "B" }, Acceptance { ..one, stand: "West" }]
  expect holdings_of_sites(sale) == ["West A", "East B", "East A"]
}

fn holdings_of_sites(sale: Sale) -> List<Text> {
  accepted_sites(sale).flat_map(site => site.holdings.map(one => "{site.name} {one.lot.grade}"))
}
