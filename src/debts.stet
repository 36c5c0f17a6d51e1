// Works out how much wood the seller still owes each contracted lot.
import time { Date }
import ./sale { Lot, Sale, WoodName, lots_in }
import ./tally { Amount, Tally, litres_of }
import ./units { CubicMetres }

// `balance` is negative if more was accepted than is owed.
pub data Debt { stand: Text, cut_by: Date, lot: Lot, balance: CubicMetres }

pub fn Debt.name(self) -> WoodName { @lot.name_in(@stand) }

// The litres that a lot is still owed, if it has lost this many at the seller's risk. That counts
// the losses in the wood that was accepted for it.
pub spec fn balance_of(sale: Sale, stand: Str, lot: Lot, lost: Int) -> Int {
  name = WoodName { stand, species: lot.species, grade: lot.grade }
  max(lost - lot.replaced.units, 0) - sale.accepted_for(name)
}

// Returns one for each lot, in the contract's order.
pub fn debts(sale: Sale, lost: [Amount]) -> List<Debt> {
  claim result.map(debt => (debt.stand, debt.lot)) == lots_in(sale.contract.stands)
  claim if sale.is_unambiguous() { result.all_distinct(debt => debt.name()) }
  claim every debt in result {
    debt.balance.units == balance_of(sale, debt.stand, debt.lot, litres_of(lost, debt.name()))
  }

  owed = Tally(lost)
  accepted = tally.accepted_by_lot(sale)
  sale.contract.stands.flat_map(stand => stand.lots.map(lot => {
    name = lot.name_in(stand.name)
    Debt {
      stand: stand.name,
      cut_by: stand.cut_by,
      lot,
      balance: max(owed.of(name) - lot.replaced, 0) - accepted.of(name),
    }
  }))
}
