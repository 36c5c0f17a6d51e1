// Turns volumes and prices into money. Each purchase is worked out exactly and rounded once, so the
// way that surveys happened to split its wood can't move a cent.
import ./ledger { Ledger, Parcel, total_of, value, value_felled }
import ./problem { Problem }
import ./purchases { Purchase }
import ./units { Money, Price, Volume }

// A volume times a price, in thousandths of a cent.
type Exact = Int where 0 <= it <= 1_000_000_000_000_000_000

// Half a cent is rounded up.
fn to_money(exact: Exact) -> Money { Money.units((exact + 500) / 1000) }

// The nearest cent to an amount in thousandths of one, with half a cent going up.
pub spec fn to_cents(exact: Int) -> Int {
  exact / 1000 + if exact % 1000 >= 500 { 1 } else { 0 }
}

pub fn cost(volume: Volume, price: Price) -> Money {
  claim -500 < result.units * 1000 - volume.units * price.units <= 500
  claim result.units == to_cents(volume.units * price.units)

  to_money(volume.units * price.units)
}

// What was agreed for the purchases, with each rounded once.
pub spec fn cents_bought(purchases: [Purchase]) -> Int {
  purchases.sum(purchase => to_cents(purchase.volume.units * purchase.price.units))
}

// What the buyer pays for the wood of one purchase, in thousandths of a cent.
spec fn value_of(parcels: [Parcel], purchase: Int) -> Int {
  parcels.sum(parcel => if parcel.purchase == purchase { exact_cost(parcel) } else { 0 })
}

// The same for all of a lot's purchases, in cents and with each rounded once.
pub spec fn cents_due(ledger: Ledger) -> Int {
  wood = ledger.waiting + ledger.standing + ledger.felled.map(cut => cut.parcel)
  range_list(0, ledger.purchases.size).sum(at => to_cents(value_of(wood, at)))
}

// Returns what the buyer pays for a lot, whether its wood has been cut or not.
pub fn revised_cost(ledger: Ledger) -> Money {
  spec wood = ledger.waiting + ledger.standing + ledger.felled.map(cut => cut.parcel)
  claim result.units == cents_due(ledger)
  claim if ledger.purchases.size == 1 {
    result.units
      == to_cents(value(ledger.waiting) + value(ledger.standing) + value_felled(ledger.felled))
  }

  claim 0 <= result.units <= cents_bought(ledger.purchases)
  claim if wood.all(parcel => parcel.price == ledger.purchases[parcel.purchase].price) {
    result.units == cents_bought(ledger.purchases)
  }

  parcels = ledger.waiting + ledger.standing + ledger.felled.map(cut => cut.parcel)
  var costs: List<Exact> = List.filled(ledger.purchases.size, 0)
  for done, parcel in parcels {
    invariant every at, exact in costs { exact == value_of(parcels[..done], at) }

    costs[parcel.purchase] += exact_cost(parcel)
  }

  prove every at, bought in ledger.purchases {
    agreed = bought.volume.units * bought.price.units
    costs[at] <= agreed
      and if parcels.all(parcel => parcel.price == ledger.purchases[parcel.purchase].price) {
        costs[at] == agreed
      }
  } by {
    cost_is_bounded(parcels, at, bought.price)
  }

  costs.sum(to_money)
}

fn exact_cost(parcel: Parcel) -> Exact { parcel.volume.units * parcel.price.units }

proof fn cost_is_bounded(parcels: [Parcel], purchase: Int, agreed: Price) {
  require every parcel in parcels { parcel.purchase != purchase or parcel.price <= agreed }
  claim 0 <= value_of(parcels, purchase) <= total_of(parcels, purchase) * agreed.units
  claim if parcels.all(parcel => parcel.purchase != purchase or parcel.price == agreed) {
    value_of(parcels, purchase) == total_of(parcels, purchase) * agreed.units
  }

  if not parcels.is_empty() {
    cost_is_bounded(parcels[..parcels.size - 1], purchase, agreed)
  }
}

pub fn add_up(amounts: [Money]) -> Money {
  claim if succeeds { result.units == amounts.sum(amount => amount.units) }

  var sum: Money = 0
  for amount in amounts {
    sum = sum.checked_add(amount)
      else fail Problem { subject: "the total price", reason: :too_large }
  }

  sum
}
