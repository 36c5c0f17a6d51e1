// The wood that the buyer has bought.
import time { Date }
import ./sale { Lot, LotName, Sale, SoldStand, WoodName }
import ./units { Price, Volume }

// Wood that was bought on one set of terms.
pub data Purchase {
  for_lot: WoodName,  // The contracted lot that is owed whatever the seller fails to deliver.
  volume: Volume,
  price: Price,
  cut_by: Date,
  accepted: Date? = none,  // This is none for the contract's own wood.
} where accepted is none or (accepted is some(date) and date <= cut_by)

// The buyer's wood that a stand's records know by one name. Where they don't say which trees, it's
// those of the first purchase.
pub data Holding { lot: LotName, purchases: List<Purchase> }

// A stand that the buyer has wood in.
pub data Site { name: Text, holdings: List<Holding> }

// Each name stands for one site, or for one of its holdings.
pub spec fn are_unambiguous(sites: [Site]) -> Bool {
  sites.all_distinct(site => site.name)
    and sites.all(site => site.holdings.all_distinct(holding => holding.lot))
}

// Every holding with the name of its stand.
pub spec fn holdings_in(sites: [Site]) -> List<(Text, Holding)> {
  sites.flat_map(site => site.holdings.map(holding => (site.name, holding)))
}

// Claims count volumes in litres, which are the units of a Volume.
pub spec fn total_bought(purchases: [Purchase]) -> Int {
  purchases.sum(purchase => purchase.volume.units)
}

// What was agreed for them, in thousandths of a cent.
pub spec fn value_bought(purchases: [Purchase]) -> Int {
  purchases.sum(purchase => purchase.volume.units * purchase.price.units)
}

// A contracted lot is a single purchase.
pub spec fn as_contracted(stand: SoldStand, lot: Lot) -> Holding {
  Lot { species, grade, volume, price, .. } = lot
  Holding {
    lot: LotName { species, grade },
    purchases: [
      Purchase { for_lot: (stand.name, species, grade), volume, price, cut_by: stand.cut_by },
    ],
  }
}

pub fn contracted_site(stand: SoldStand) -> Site {
  claim result.name == stand.name
    and result.holdings == stand.lots.map(lot => as_contracted(stand, lot))

  holdings = stand.lots.map(lot => {
    for_lot: WoodName = (stand.name, lot.species, lot.grade)
    purchase = Purchase { for_lot, volume: lot.volume, price: lot.price, cut_by: stand.cut_by }
    Holding { lot: lot.name(), purchases: [purchase] }
  })

  Site { name: stand.name, holdings }
}
