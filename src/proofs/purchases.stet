// Why sorting and grouping the acceptances leaves each of them in one holding.
part of purchases

// The holding has all the acceptances of one stock, in some order.
pub spec fn is_accepted(sale: Sale, holding: Holding) -> Bool {
  sale.acceptances.any(one => one.is_from(holding.lot))
    and is_permutation(holding.purchases, as_accepted(sale, holding.lot).purchases)
}

// The sites hold the sale's acceptances, and nothing else.
pub spec fn are_accepted(sites: [Site], sale: Sale) -> Bool {
  are_unambiguous(sites)
    and sites.all(site => sale.acceptances.any(one => one.stand == site.name))
    and sites.all(site => site.holdings.all(holding => is_accepted(sale, holding)))
    and sites.sum(site => cents_held(site.holdings)) == cents_accepted(sale.acceptances)
    and sites.sum(site => count_held(site.holdings)) == sale.acceptances.size
    and every one in sale.acceptances {
      any site in sites { site.holdings.any(holding => one.is_from(holding.lot)) }
    }
}

pub spec fn cents_held(holdings: [Holding]) -> Int {
  holdings.sum(holding => cents_bought(holding.purchases))
}

pub spec fn count_held(holdings: [Holding]) -> Int {
  holdings.sum(holding => holding.purchases.size)
}

spec fn once(_one: Acceptance) -> Int { 1 }
spec fn cents_of(one: Acceptance) -> Int { to_cents(one.volume.units * one.price.units) }
pub spec fn cents_accepted(acceptances: [Acceptance]) -> Int { acceptances.sum(cents_of) }

// There is one holding for each stock among the acceptances, with all of that stock's.
spec fn are_holdings_of(holdings: [Holding], acceptances: [Acceptance]) -> Bool {
  holdings.all_distinct(holding => holding.lot)
    and cents_held(holdings) == cents_accepted(acceptances)
    and count_held(holdings) == acceptances.size
    and acceptances.all(one => holdings.any(holding => one.is_from(holding.lot)))
    and every holding in holdings {
      acceptances.any(one => one.is_from(holding.lot))
        and holding.purchases
          == acceptances.filter(one => one.is_from(holding.lot)).map(as_purchase)
    }
}

proof fn holdings_add_up(all: [Acceptance], holdings: [Holding]) {
  require holdings.all_distinct(holding => holding.lot)
  require all.all(one => holdings.any(holding => one.is_from(holding.lot)))
  require every holding in holdings {
    holding.purchases == all.filter(one => one.is_from(holding.lot)).map(as_purchase)
  }

  claim cents_held(holdings) == cents_accepted(all) and count_held(holdings) == all.size

  sum_by_parts(
    all,
    one => one.stock(),
    cents_of,
    holdings,
    one => one.lot,
    one => cents_bought(one.purchases),
  )
  sum_by_parts(all, one => one.stock(), once, holdings, one => one.lot, one => one.purchases.size)
}

proof fn sites_add_up(all: [Acceptance], sites: [Site]) {
  require sites.all_distinct(site => site.name)
    and all.all(one => sites.any(site => site.name == one.stand))
  require every site in sites {
    here = all.filter(one => one.stand == site.name)
    cents_held(site.holdings) == cents_accepted(here) and count_held(site.holdings) == here.size
  }

  claim sites.sum(site => cents_held(site.holdings)) == cents_accepted(all)
  claim sites.sum(site => count_held(site.holdings)) == all.size

  sum_by_parts(
    all,
    one => one.stand,
    cents_of,
    sites,
    site => site.name,
    site => cents_held(site.holdings),
  )
  sum_by_parts(
    all,
    one => one.stand,
    once,
    sites,
    site => site.name,
    site => count_held(site.holdings),
  )
}

proof fn holding_is_accepted(sale: Sale, ordered: [Acceptance], stand: Str, holding: Holding) {
  spec here = ordered.filter(one => one.stand == stand)
  spec shared = here.filter(one => one.is_from(holding.lot))

  require is_permutation(ordered, sale.acceptances)
  require here.any(one => one.is_from(holding.lot)) and holding.purchases == shared.map(as_purchase)

  claim is_accepted(sale, holding)

  spec stock = holding.lot
  filters_by_stock(ordered, stock)
  permutation_filter(ordered, sale.acceptances, one => one.is_from(stock))
  permutation_map(shared, sale.acceptances.filter(one => one.is_from(stock)), as_purchase)
}

proof fn filters_by_stock(all: [Acceptance], stock: WoodName) {
  claim all.filter(one => one.stand == stock.stand).filter(one => one.is_from(stock))
    == all.filter(one => one.is_from(stock))

  if all.size > 0 { filters_by_stock(all[..all.size - 1], stock) }
}

pub proof fn sums_by_site(sites: [Site]) {
  claim holdings_in(sites).sum(held => cents_bought(held.purchases))
    == sites.sum(site => cents_held(site.holdings))
  claim holdings_in(sites).sum(held => held.purchases.size)
    == sites.sum(site => count_held(site.holdings))

  if sites.size > 0 { sums_by_site(sites[..sites.size - 1]) }
}

// The holding is the lot's, as a single purchase.
pub spec fn is_contracted(holding: Holding, stand: Str, lot: Lot) -> Bool {
  holding.lot == lot.name_in(stand)
    and holding.purchases.size == 1
    and holding.purchases[0].for_lot == holding.lot
    and (holding.purchases[0].volume, holding.purchases[0].price) == (lot.volume, lot.price)
}

pub spec fn are_contracted(sites: [Site], stands: [SoldStand]) -> Bool {
  sites.size == stands.size and every at, stand in stands {
    sites[at].name == stand.name
      and sites[at].holdings == stand.lots.map(lot => as_contracted(stand, lot))
  }
}

pub proof fn follow_the_contract(sites: [Site], stands: [SoldStand]) {
  require are_contracted(sites, stands)
  claim holdings_in(sites).size == lots_in(stands).size
  claim every at, (stand, lot) in lots_in(stands) {
    is_contracted(holdings_in(sites)[at], stand, lot)
  }

  if sites.size > 0 {
    follow_the_contract(sites[..sites.size - 1], stands[..sites.size - 1])
  }
}
