// Carries what is known of each lot's history over to its account in the revision.
part of timber

// The account says what the history does.
spec fn shows(sale: Sale, lines: Account, history: LotHistory) -> Bool {
  lines.stand == history.stand
    and lines.lot == history.lot
    and is_permutation(lines.purchases, history.ledger.purchases)
    and is_permutation(lines.losses, history.losses)
    and lists_felled(sale, lines.harvested, history)
    and lists_standing(sale, lines.standing, history)
}

proof fn accounts_keep_rules(sale: Sale, lots: [LotHistory], revision: Revision) {
  require every history in lots {
    history.is_complete(sale)
      and shows(sale, account(revision, history.stand, history.holding()), history)
  }

  claim every history in lots {
    account(revision, history.stand, history.holding()).keeps_rules(sale)
  } by {
    account_keeps_rules(sale, history, account(revision, history.stand, history.holding()))
  }
}

proof fn account_keeps_rules(sale: Sale, history: LotHistory, lines: Account) {
  require history.is_complete(sale) and shows(sale, lines, history)
  claim lines.keeps_rules(sale)
}

spec fn PriceChange.adds_up(self, sale: Sale, lots: [LotHistory], offers: [Offer]) -> Bool {
  @agreed.units == lots_in(sale.contract.stands)
      .sum(((_, lot)) => to_cents(lot.volume.units * lot.price.units))
    and @accepted.units == sale.acceptances.sum(one => to_cents(one.volume.units * one.price.units))
    and @agreed.units + @accepted.units - @reduction.units
      == lots.sum(one => pricing.cents_due(one.ledger))
    and @substitutes.units == offers.sum(offer => to_cents(offer.volume.units * offer.price.units))
    and @change.units == @accepted.units + @substitutes.units - @reduction.units
    and @revised.units == @agreed.units + @change.units
}

proof fn totals_are_right(sale: Sale, lots: [LotHistory], revision: Revision) {
  require are_histories_of(lots, sale, sale.contract.stands.map(purchases.contracted_site))
  require every history in lots {
    is_permutation(
      revision.losses.filter(loss => loss.is_of(history.stand, history.lot)),
      history.losses,
    )
  }

  require revision.price.adds_up(sale, lots, revision.substitutes)
  claim rules.has_right_totals(sale, revision)
}

proof fn late_decay_is_buyers(sale: Sale, lots: [LotHistory], revision: Revision) {
  require sale.is_unambiguous() and blame_delays(sale, lots)
  require are_histories_of(lots, sale, sale.contract.stands.map(purchases.contracted_site))

  require every loss in revision.losses { lots.any(history => history.losses.has(loss)) }
  require every cut in revision.cutting_list {
    cut.kind == :substitute or any history in lots { cut.is_of(history.stand, history.lot) }
  }

  require every history in lots {
    lists_standing(
      sale,
      revision.cutting_list.filter(cut => cut.is_of(history.stand, history.lot)),
      history,
    )
  }

  claim rules.puts_late_decay_on_buyer(sale, revision)

  prove every history in lots {
    every cut in revision.cutting_list {
      if cut.is_of(history.stand, history.lot) {
        history.ledger.standing.any(parcel => parcel.due == cut.cut_by)
      }
    }
  }

  prove every loss in revision.losses {
    if rules.is_past_a_deadline(sale, revision, loss) {
      was_late(sale, lots, loss.stand, loss.found)
    }
  }
}
