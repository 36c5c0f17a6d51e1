// The wood that the buyer has bought.
import time { Date }
import ./pricing { cents_bought, to_cents }
import ./proofs/lists { sum_by_parts }
import ./sale { Acceptance, Lot, Sale, SoldStand, WoodName, lots_in }
import ./units { Price, Volume }

part proofs/purchases

// Wood that was bought on one set of terms.
pub data Purchase {
  for_lot: WoodName,  // The contracted lot that is owed whatever the seller fails to deliver.
  volume: Volume,
  price: Price,
  cut_by: Date,
  accepted: Date? = none,  // This is none for the contract's own wood.
}

pub fn Purchase.is_due_once_accepted(self) -> Bool { (@accepted else @cut_by) <= @cut_by }

// The buyer's wood that a stand's records know by one name. Where they don't say which trees, it's
// those of the first purchase.
pub data Holding { lot: WoodName, purchases: List<Purchase> }

// A stand that the buyer has wood in.
pub type Site { pub readonly name: Text, pub readonly holdings: List<Holding> }
  claim every holding in @holdings { holding.lot.stand == @name }

// Each name stands for one site, or for one of its holdings.
pub spec fn are_unambiguous(sites: [Site]) -> Bool {
  sites.all_distinct(site => site.name)
    and sites.all(site => site.holdings.all_distinct(holding => holding.lot))
}

pub spec fn holdings_in(sites: [Site]) -> List<Holding> { sites.flat_map(site => site.holdings) }

// Claims count volumes in litres, which are the units of a Volume.
pub spec fn total_bought(purchases: [Purchase]) -> Int {
  purchases.sum(purchase => purchase.volume.units)
}

// What was agreed for them, in thousandths of a cent.
pub spec fn value_bought(purchases: [Purchase]) -> Int {
  purchases.sum(purchase => purchase.volume.units * purchase.price.units)
}

// A contracted lot is a single purchase.
pub spec fn as_contracted(stand: SoldStand, lot: Lot) -> Holding {
  Lot { species, grade, volume, price, .. } = lot
  for_lot = WoodName { stand: stand.name, species, grade }
  Holding { lot: for_lot, purchases: [Purchase { for_lot, volume, price, cut_by: stand.cut_by }] }
}

pub fn contracted_site(stand: SoldStand) -> Site {
  claim result.name == stand.name
    and result.holdings == stand.lots.map(lot => as_contracted(stand, lot))

  holdings = stand.lots.map(lot => {
    for_lot = lot.name_in(stand.name)
    purchase = Purchase { for_lot, volume: lot.volume, price: lot.price, cut_by: stand.cut_by }
    Holding { lot: for_lot, purchases: [purchase] }
  })

  Site { name: stand.name, holdings }
}

// Accepted wood is named by its real grade, and has a purchase for each acceptance of that stock.
pub spec fn as_accepted(sale: Sale, stock: WoodName) -> Holding {
  Holding {
    lot: stock,
    purchases: sale.acceptances.filter(one => one.is_from(stock)).map(as_purchase),
  }
}

pub spec fn as_purchase(one: Acceptance) -> Purchase {
  Acceptance { date, replaces, species, grade, volume, price, cut_by, .. } = one
  for_lot = WoodName { stand: replaces, species, grade }
  Purchase { for_lot, volume, price, cut_by, accepted: date }
}

fn purchase_of(one: Acceptance) -> Purchase {
  claim result == as_purchase(one)

  Purchase {
    for_lot: one.lot(),
    volume: one.volume,
    price: one.price,
    cut_by: one.cut_by,
    accepted: one.date,
  }
}

// Takes a valid sale. Returns the stands that wood was accepted from, in the register's order.
pub fn accepted_sites(sale: Sale) -> List<Site> {
  claim are_accepted(result, sale)

  ordered = in_order(sale)
  by_stand = ordered.group_by(one => one.stand)
  sites = by_stand.map((name, acceptances) => Site { name, holdings: holdings_of(acceptances) })
  prove every at, entry in by_stand.entry_list() {
    sites[at].name == entry.key and are_holdings_of(sites[at].holdings, entry.value)
  }

  prove every site in sites {
    are_holdings_of(site.holdings, ordered.filter(one => one.stand == site.name))
  }

  prove every one in sale.acceptances {
    any site in sites { site.holdings.any(holding => one.is_from(holding.lot)) }
  } by {
    prove ordered.has(one) and by_stand[one.stand].has(one)
    prove any site in sites {
      site.name == one.stand and site.holdings.any(holding => one.is_from(holding.lot))
    }
  }

  prove every site in sites {
    every holding in site.holdings { is_accepted(sale, holding) }
  } by {
    holding_is_accepted(sale, ordered, site.name, holding)
  }

  proof sites_add_up(ordered, sites)
  prove sites.all(site => sale.acceptances.any(one => one.stand == site.name))
  sites
}

// Takes the acceptances of one stand.
fn holdings_of(acceptances: [Acceptance]) -> List<Holding> {
  claim are_holdings_of(result, acceptances)

  by_stock = acceptances.group_by(one => one.stock())
  holdings =
    by_stock.map((stock, shared) => Holding { lot: stock, purchases: shared.map(purchase_of) })

  prove every at, holding in holdings {
    holding.purchases == acceptances.filter(one => one.is_from(holding.lot)).map(as_purchase)
  } by {
    spec entry = by_stock.entry_list()[at]
    prove entry.key == holding.lot
    prove holding.purchases == entry.value.map(as_purchase)
    prove entry.value == acceptances.filter(one => one.is_from(holding.lot))
  }

  proof holdings_add_up(acceptances, holdings)
  holdings
}

// Sorts the acceptances by stock, and those of one stock as their trees are taken.
fn in_order(sale: Sale) -> List<Acceptance> {
  claim is_permutation(result, sale.acceptances)

  var stocks = Map<WoodName, Int>(), lots = Map<WoodName, Int>()
  for stand in sale.register {
    for stock in stand.stock { stocks[stock.name_in(stand.name)] = stocks.size }
  }

  for stand in sale.contract.stands {
    for lot in stand.lots { lots[lot.name_in(stand.name)] = lots.size }
  }

  sale.acceptances.sorted_by(
    one => (stocks[one.stock()], one.cut_by, one.date, lots[one.lot()], -one.volume)
  )
}
