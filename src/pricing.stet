// Turns volumes and prices into money. Each purchase is worked out exactly and rounded once, so the
// way that surveys happened to split its wood can't move a cent.
import ./ledger { Ledger, Parcel, total_of, value, value_felled }
import ./problem { Problem }
import ./purchases { Purchase, value_bought }
import ./units { Money, Price, Volume }

// A volume times a price, in thousandths of a cent.
type Exact = Int where 0 <= it <= 1_000_000_000_000_000_000

// Half a cent is rounded up.
fn to_money(exact: Exact) -> Money { Money.units((exact + 500) / 1000) }

// The nearest cent to an amount in thousandths of one, with half a cent going up.
pub spec fn to_cents(exact: Int) -> Int {
  exact / 1000 + if exact % 1000 >= 500 { 1 } else { 0 }
}

pub fn cost(volume: Volume, price: Price) -> Money {
  claim -500 < result.units * 1000 - volume.units * price.units <= 500
  claim result.units == to_cents(volume.units * price.units)

  to_money(volume.units * price.units)
}

// What was agreed for the purchases, with each rounded once.
pub spec fn cents_bought(purchases: [Purchase]) -> Int {
  purchases.sum(purchase => to_cents(purchase.volume.units * purchase.price.units))
}

// What the buyer pays for the wood of one purchase, in thousandths of a cent.
spec fn value_of(parcels: [Parcel], purchase: Int) -> Int {
  parcels.sum(parcel => if parcel.purchase == purchase {
    parcel.volume.units * parcel.price.units
  } else {
    0
  })
}

// All of a lot's wood, whether it has been cut or not.
spec fn wood_in(ledger: Ledger) -> List<Parcel> {
  ledger.waiting + ledger.standing + ledger.felled.map(cut => cut.parcel)
}

spec fn cents_of_first(parcels: [Parcel], purchases: Int) -> Int {
  range_list(0, purchases).sum(at => to_cents(value_of(parcels, at)))
}

// What the buyer pays for a lot, with each of its purchases rounded once.
pub spec fn cents_due(ledger: Ledger) -> Int {
  cents_of_first(wood_in(ledger), ledger.purchases.size)
}

pub fn revised_cost(ledger: Ledger) -> Money {
  claim result.units == cents_due(ledger)

  parcels = ledger.waiting + ledger.standing + ledger.felled.map(cut => cut.parcel)
  var costs: List<Exact> = List.filled(ledger.purchases.size, 0)
  for done, parcel in parcels {
    invariant every at, exact in costs { exact == value_of(parcels[..done], at) }

    costs[parcel.purchase] += exact_cost(parcel)
  }

  costs.sum(to_money)
}

// The buyer pays no more than was agreed, and just that if no price fell.
pub proof fn due_is_fair(ledger: Ledger) {
  spec wood = wood_in(ledger)
  spec exact = value(ledger.waiting) + value(ledger.standing) + value_felled(ledger.felled)
  spec count = ledger.purchases.size

  claim 0 <= cents_due(ledger) <= cents_bought(ledger.purchases)
  claim if wood.all(parcel => parcel.price == ledger.purchases[parcel.purchase].price) {
    cents_due(ledger) == cents_bought(ledger.purchases)
  }

  claim if count == 1 { cents_due(ledger) == to_cents(exact) }
  claim -500 * count <= 1000 * cents_due(ledger) - exact <= 500 * count
  claim -500 * count
    <= 1000 * cents_bought(ledger.purchases) - value_bought(ledger.purchases)
    <= 500 * count

  prove every at, bought in ledger.purchases {
    agreed = bought.volume.units * bought.price.units
    0 <= value_of(wood, at) <= agreed
      and if wood.all(parcel => parcel.price == ledger.purchases[parcel.purchase].price) {
        value_of(wood, at) == agreed
      }
  } by {
    prove total_of(wood, at) == bought.volume.units
    cost_is_bounded(wood, at, bought.price)
  }

  prove value_of_first(wood, count) == exact
  prove if count == 1 { value_of(wood, 0) == exact }
  rounding_is_bounded(wood, ledger.purchases)
}

spec fn value_of_first(parcels: [Parcel], purchases: Int) -> Int {
  parcels.sum(parcel => if parcel.purchase < purchases {
    parcel.volume.units * parcel.price.units
  } else {
    0
  })
}

proof fn rounding_is_bounded(parcels: [Parcel], bought: [Purchase]) {
  spec count = bought.size
  claim -500 * count
    <= 1000 * cents_of_first(parcels, count) - value_of_first(parcels, count)
    <= 500 * count
  claim -500 * count <= 1000 * cents_bought(bought) - value_bought(bought) <= 500 * count

  if count == 0 { return }
  rounding_is_bounded(parcels, bought[..count - 1])
  prove value_of_first(parcels, count)
    == value_of_first(parcels, count - 1) + value_of(parcels, count - 1)
}

fn exact_cost(parcel: Parcel) -> Exact { parcel.volume.units * parcel.price.units }

proof fn cost_is_bounded(parcels: [Parcel], purchase: Int, agreed: Price) {
  require every parcel in parcels { parcel.purchase != purchase or parcel.price <= agreed }
  claim 0 <= value_of(parcels, purchase) <= total_of(parcels, purchase) * agreed.units
  claim if parcels.all(parcel => parcel.purchase != purchase or parcel.price == agreed) {
    value_of(parcels, purchase) == total_of(parcels, purchase) * agreed.units
  }

  if not parcels.is_empty() {
    cost_is_bounded(parcels[..parcels.size - 1], purchase, agreed)
  }
}

pub fn add_up(amounts: [Money]) -> Money {
  claim if succeeds { result.units == amounts.sum(amount => amount.units) }

  var sum: Money = 0
  for amount in amounts {
    sum = sum.checked_add(amount)
      else fail Problem { subject: "the total price", reason: :too_large }
  }

  sum
}
