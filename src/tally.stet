// Adds up volumes by the lot or the stock that they're about.
import ./sale { Sale, WoodName }
import ./units { CubicMetres }

pub data Amount { wood: WoodName, volume: CubicMetres }

pub spec fn litres_of(amounts: [Amount], wood: WoodName) -> Int {
  amounts.sum(amount => if amount.wood == wood { amount.volume.units } else { 0 })
}

pub type Tally { volumes: Map<WoodName, CubicMetres> }

pub fn Tally.new(amounts: [Amount]) -> Tally {
  claim every wood: WoodName { result.of(wood).units == litres_of(amounts, wood) }

  var volumes = Map<WoodName, CubicMetres>()
  for done, amount in amounts {
    invariant every wood: WoodName {
      (volumes.get(wood) else 0).units == litres_of(amounts[..done], wood)
    }

    volumes.get_or_insert(amount.wood, 0) += amount.volume
  }

  Tally { volumes }
}

pub fn Tally.of(self, wood: WoodName) -> CubicMetres { @volumes.get(wood) else 0 }

pub fn accepted_by_stock(sale: Sale) -> Tally {
  claim every stock: WoodName { result.of(stock).units == sale.accepted_from(stock) }

  Tally(sale.acceptances.map(one => Amount { wood: one.stock(), volume: one.volume }))
}

pub fn accepted_by_lot(sale: Sale) -> Tally {
  claim every lot: WoodName { result.of(lot).units == sale.accepted_for(lot) }

  Tally(sale.acceptances.map(one => Amount { wood: one.lot(), volume: one.volume }))
}
