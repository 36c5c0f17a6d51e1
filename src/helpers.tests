// Shared by the tests of several modules.
import time { Date }
import ./sale { Contract, Damage, Harvest, Lot, Sale, SalvagePrice, SoldStand, Stand, Status }
import ./sale { Acceptance, Stock, Survey, WoodName }
import ./purchases { Purchase }
import ./units { Price, Volume }

// Returns the date `number` days after 1 January 2026.
pub fn day(number: Int) -> Date {
  Date { year: 2026, month: 1, day: 1 }.plus_days(number) else panic("a test's day is a date")
}

pub fn on(day_of_month: Int, month: Int, year: Int = 2026) -> Date {
  Date.of(year, month, day_of_month) else panic("a case's date is in the calendar")
}

// The stand North has 300 cubic metres of spruce A at 100, sold on day 10 and due on day 200. The
// risk passes at felling, salvage takes 30 days, and the revision is on day 300.
pub fn spruce_sale(surveys: [Survey] = [], harvests: [Harvest] = []) -> Sale {
  lot = Lot { species: "spruce", grade: "A", volume: 300, price: 100 }
  Sale {
    as_of: day(300),
    grades: ["A", "B", "C"],
    contract: Contract {
      signed: day(10),
      risk_passes: :at_felling,
      salvage_days: 30,
      stands: [SoldStand { name: "North", cut_by: day(200), lots: [lot] }],
    },
    salvage_prices: [
      SalvagePrice { species: "spruce", grade: "B", price: 70 },
      SalvagePrice { species: "spruce", grade: "C", price: 30 },
    ],
    surveys: copy surveys,
    harvests: copy harvests,
  }
}

// A survey of North's spruce A, with the volume that it finds at each grade.
pub fn survey(on: Int, found: [(Str, Volume)]) -> Survey {
  damage = found.map(((now, volume)) => Damage { species: "spruce", grade: "A", now, volume })
  Survey { stand: "North", date: day(on), damage }
}

// A harvest of North's spruce A.
pub fn harvest(on: Int, volume: Volume, cut_as: Text? = none) -> Harvest {
  Harvest { stand: "North", date: day(on), species: "spruce", grade: "A", cut_as, volume }
}

// Spruce A from East, accepted for North and due when that is.
pub fn acceptance(on: Int, volume: Volume) -> Acceptance {
  Acceptance {
    date: day(on),
    stand: "East",
    replaces: "North",
    species: "spruce",
    grade: "A",
    cut_as: "A",
    volume,
    price: 100,
    cut_by: day(200),
  }
}

pub fn spruce_stand(name: Str, grade: Str, volume: Volume, status: Status = :available) -> Stand {
  Stand { name, status, stock: [Stock { species: "spruce", grade, volume }] }
}

pub fn bought(volume: Volume, price: Price, due: Int) -> Purchase {
  for_lot = WoodName { stand: "North", species: "spruce", grade: "A" }
  Purchase { for_lot, volume, price, cut_by: day(due) }
}
