// Carries what is known of each lot's history over to its account in the revision.
part of timber

// The account says what the history does.
spec fn shows(sale: Sale, lines: Account, history: LotHistory) -> Bool {
  lines.lot == history.lot
    and is_permutation(lines.losses, history.losses)
    and lists_felled(sale, lines.harvested, history)
    and lists_standing(sale, lines.standing, history)
    and lines.offered_or_short == balance_of(history.lot, undelivered(history.losses))
}

proof fn accounts_keep_rules(sale: Sale, lots: [LotHistory], revision: Revision) {
  require are_histories_of(lots, sale, sale.contract.stands)
  require every history in lots {
    every stand in sale.contract.stands {
      if stand.name == history.stand { shows(sale, account(revision, stand, history.lot), history) }
    }
  }

  claim every stand in sale.contract.stands {
    every lot in stand.lots { account(revision, stand, lot).keeps_rules(sale) }
  }

  prove every stand in sale.contract.stands {
    every lot in stand.lots { account(revision, stand, lot).keeps_rules(sale) }
  } by {
    prove every history in lots {
      if history.is_complete(sale, stand) {
        account(revision, stand, history.lot).keeps_rules(sale)
      }
    } by {
      account_keeps_rules(sale, history, account(revision, stand, history.lot))
    }
  }
}

proof fn account_keeps_rules(sale: Sale, history: LotHistory, lines: Account) {
  require history.is_complete(sale, lines.stand) and shows(sale, lines, history)
  claim lines.keeps_rules(sale)
}

spec fn agreed_cents(history: LotHistory) -> Int {
  to_cents(history.lot.volume.units * history.lot.price.units)
}

spec fn repriced_cents(history: LotHistory) -> Int {
  to_cents(history.lot.volume.units * history.lot.price.units - sellers_value(history.losses))
}

spec fn PriceChange.adds_up(self, lots: [LotHistory], offers: [Offer]) -> Bool {
  @agreed.units == lots.sum(agreed_cents)
    and @agreed.units - @reduction.units == lots.sum(repriced_cents)
    and @substitutes.units == offers.sum(offer => to_cents(offer.volume.units * offer.price.units))
    and @change.units == @substitutes.units - @reduction.units
    and @revised.units == @agreed.units + @change.units
}

proof fn totals_are_right(sale: Sale, lots: [LotHistory], revision: Revision) {
  require lots.map(history => (history.stand, history.lot)) == lots_in(sale.contract.stands)
  require every history in lots {
    is_permutation(
      revision.losses.filter(loss => loss.is_of(history.stand, history.lot)),
      history.losses,
    )
  }

  require revision.price.adds_up(lots, revision.substitutes)
  claim rules.has_right_totals(sale, revision)

  prove every one in lots {
    rules.reduced_price(revision.losses, one.stand, one.lot) == repriced_cents(one)
  }
}

proof fn late_decay_is_buyers(sale: Sale, lots: [LotHistory], revision: Revision) {
  require sale.is_unambiguous() and blame_delays(sale, lots)
  require every history in lots {
    sale.contract.stands.any(stand => history.follows(sale, stand))
  }

  require every loss in revision.losses { lots.any(history => history.losses.has(loss)) }
  require every cut in revision.cutting_list {
    cut.kind == :substitute or any history in lots { cut.is_of(history.stand, history.lot) }
  }

  require every history in lots {
    lists_standing(
      sale,
      revision.cutting_list.filter(cut => cut.is_of(history.stand, history.lot)),
      history,
    )
  }

  claim rules.puts_late_decay_on_buyer(sale, revision)

  prove every history in lots {
    every cut in revision.cutting_list {
      if cut.is_of(history.stand, history.lot) {
        history.ledger.standing.any(parcel => parcel.due == cut.cut_by)
      }
    }
  }

  prove every loss in revision.losses {
    if rules.is_past_a_deadline(sale, revision, loss) {
      was_late(sale, lots, loss.stand, loss.found)
    }
  }
}
