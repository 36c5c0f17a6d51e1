// Carries what is known of the wood on offer over to the register's stock.
part of substitutes

spec fn have_all_offerable(supplies: [Supply], sale: Sale, stands: [Stand]) -> Bool {
  every stand in stands {
    every stock in stand.stock {
      if may_be_offered(sale, stand.name) { supplies.has(Supply { stand: stand.name, stock }) }
    }
  }
}

spec fn is_need_of(need: Need, sale: Sale, debt: Debt) -> Bool {
  need.species == debt.lot.species
    and need.rank == sale.rank(debt.lot.grade)
    and need.volume.units == max(debt.balance.units, 0)
    and every stand: Text {
      need.declined.has(stand) == sale.is_declined(debt.name(), stand)
    }
}

spec fn is_rest_of(wood: Wood, sale: Sale, supply: Supply) -> Bool {
  Stock { species, grade, volume } = supply.stock
  wood.stand == supply.stand
    and wood.species == species
    and wood.rank == sale.rank(grade)
    and wood.volume.units == volume.units - sale.accepted_from(supply.name())
}

proof fn nothing_is_left(sale: Sale, supplies: [Supply], offers: [Offer], short: Shortfall) {
  require have_all_offerable(supplies, sale, sale.register)
  require every supply in supplies {
    if short.could_use(sale, supply.stand, supply.stock) {
      promised_from(sale, offers, supply.stand, supply.stock) == supply.stock.volume.units
    }
  }

  claim short.is_unavoidable(sale, offers)
}

proof fn stock_suffices(sale: Sale, supplies: [Supply], offers: [Offer]) {
  require sale.is_unambiguous() and are_in_stock(sale, [])
  require every supply in supplies {
    any stand in sale.register { stand.name == supply.stand and stand.stock.has(supply.stock) }
  }

  require every supply in supplies {
    promised_from(sale, offers, supply.stand, supply.stock) <= supply.stock.volume.units
  }

  require every offer in offers {
    supplies.any(supply => offer.is_from(supply.stand, supply.stock))
  }

  claim are_in_stock(sale, offers)
}
