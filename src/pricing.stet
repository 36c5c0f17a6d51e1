// Turns volumes and prices into money. Each lot is worked out exactly and rounded once, so the way
// that surveys happened to split its wood can't move a cent.
import ./ledger { Ledger, Parcel, total, value, value_felled }
import ./problem { Problem }
import ./units { Money, Price, Volume }

// A volume times a price, in thousandths of a cent.
type Exact = Int where 0 <= it <= 1_000_000_000_000_000_000

// Half a cent is rounded up.
fn to_money(exact: Exact) -> Money { Money.units((exact + 500) / 1000) }

// The nearest cent to an amount in thousandths of one, with half a cent going up.
pub spec fn to_cents(exact: Int) -> Int {
  exact / 1000 + if exact % 1000 >= 500 { 1 } else { 0 }
}

pub fn cost(volume: Volume, price: Price) -> Money {
  claim -500 < result.units * 1000 - volume.units * price.units <= 500
  claim result.units == to_cents(volume.units * price.units)

  to_money(volume.units * price.units)
}

// Returns what the buyer pays for a lot, whether its wood has been cut or not.
pub fn revised_cost(ledger: Ledger) -> Money {
  spec agreed = ledger.contracted.price
  claim result.units == to_cents(value(ledger.standing) + value_felled(ledger.felled))
  claim 0 <= result <= cost(ledger.contracted.volume, agreed)
  claim if ledger.standing.all(parcel => parcel.price == agreed)
      and ledger.felled.all(cut => cut.parcel.price == agreed) {
    result == cost(ledger.contracted.volume, agreed)
  }

  parcels = ledger.standing + ledger.felled.map(cut => cut.parcel)
  prove total(parcels) == ledger.contracted.volume.units
  proof cost_is_bounded(parcels, agreed)
  to_money(parcels.sum(exact_cost))
}

fn exact_cost(parcel: Parcel) -> Exact { parcel.volume.units * parcel.price.units }

proof fn cost_is_bounded(parcels: [Parcel], agreed: Price) {
  require every parcel in parcels { parcel.price <= agreed }
  claim 0 <= parcels.sum(exact_cost) <= total(parcels) * agreed.units
  claim if parcels.all(parcel => parcel.price == agreed) {
    parcels.sum(exact_cost) == total(parcels) * agreed.units
  }

  if not parcels.is_empty() { cost_is_bounded(parcels[..parcels.size - 1], agreed) }
}

pub fn add_up(amounts: [Money]) -> Money {
  claim if succeeds { result.units == amounts.sum(amount => amount.units) }

  var sum: Money = 0
  for amount in amounts {
    sum = sum.checked_add(amount)
      else fail Problem { subject: "the total price", reason: :too_large }
  }

  sum
}
