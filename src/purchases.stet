// The wood that the buyer has bought.
import time { Date }
import ./sale { WoodName }
import ./units { Price, Volume }

// Wood that was bought on one set of terms.
pub data Purchase {
  for_lot: WoodName,  // The contracted lot that is owed whatever the seller fails to deliver.
  volume: Volume,
  price: Price,
  cut_by: Date,
}

// Claims count volumes in litres, which are the units of a Volume.
pub spec fn total_bought(purchases: [Purchase]) -> Int {
  purchases.sum(purchase => purchase.volume.units)
}

// What was agreed for them, in thousandths of a cent.
pub spec fn value_bought(purchases: [Purchase]) -> Int {
  purchases.sum(purchase => purchase.volume.units * purchase.price.units)
}
