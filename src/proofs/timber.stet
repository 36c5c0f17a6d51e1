// Carries what is known of each lot's history over to its account in the revision.
part of timber

proof fn acceptances_are_in_stock(sale: Sale) {
  require sale.is_unambiguous() and validity.has_valid_acceptances(sale)
  claim substitutes.are_in_stock(sale, [])
}

// These are the histories of the contract's lots, in its order.
spec fn are_sold(sold: [LotHistory], sale: Sale) -> Bool {
  sold.size == lots_in(sale.contract.stands).size
    and sold.all(history => not validity.is_accepted_from(sale, history.lot.stand))
    and every at, (stand, lot) in lots_in(sale.contract.stands) {
      is_contracted(sold[at].holding(), stand, lot)
    }
}

// And these are those of the accepted wood.
spec fn are_taken(taken: [LotHistory], sale: Sale) -> Bool {
  taken.all(history => is_accepted(sale, history.holding()))
    and taken.sum(history => cents_bought(history.ledger.purchases))
      == purchases.cents_accepted(sale.acceptances)
    and taken.sum(history => history.ledger.purchases.size) == sale.acceptances.size
}

spec fn is_sold(sale: Sale, history: LotHistory) -> Bool {
  any stand in sale.contract.stands {
    stand.lots.any(lot => history.holding() == as_contracted(stand, lot))
  }
}

// There is one complete history for each contracted lot and each accepted stock, and no other.
spec fn are_the_sales(lots: [LotHistory], sale: Sale) -> Bool {
  are_distinct(lots)
    and lots.all(history => history.is_complete(sale))
    and lots.all(history => is_sold(sale, history) or is_accepted(sale, history.holding()))
    and sale.acceptances.all(
      one => lots.any(history => one.is_from(history.lot) and is_accepted(sale, history.holding()))
    )
    and every stand in sale.contract.stands {
      every lot in stand.lots {
        any history in lots { history.holding() == as_contracted(stand, lot) }
      }
    }
}

proof fn histories_are_the_sales(
  sale: Sale,
  contracted: [Site],
  accepted: [Site],
  lots: [LotHistory],
) {
  spec sold = lots_in(sale.contract.stands).size

  require are_contracted(contracted, sale.contract.stands) and are_accepted(accepted, sale)
  require are_histories_of(lots, sale, contracted + accepted)
    and validity.has_valid_acceptances(sale)

  claim are_the_sales(lots, sale)
  claim sold <= lots.size and are_sold(lots[..sold], sale) and are_taken(lots[sold..], sale)

  purchases.follow_the_contract(contracted, sale.contract.stands)
  purchases.sums_by_site(accepted)
  prove lots[..sold].map(history => history.holding()) == holdings_in(contracted)
  prove lots[sold..].map(history => history.holding()) == holdings_in(accepted)
  prove every at, (stand, lot) in lots_in(sale.contract.stands) {
    is_contracted(lots[at].holding(), stand, lot) and not validity.is_accepted_from(sale, stand)
  } by {
    prove holdings_in(contracted)[at] == lots[at].holding()
    prove sale.contract.stands.any(one => one.name == stand)
  }

  sums_by_history(lots[sold..])
  prove holdings_in(accepted).all(held => is_accepted(sale, held))
  prove every at, history in lots[sold..] { is_accepted(sale, history.holding()) } by {
    prove holdings_in(accepted)[at] == history.holding()
  }
}

proof fn sums_by_history(lots: [LotHistory]) {
  spec held = lots.map(history => history.holding())
  claim held.sum(one => cents_bought(one.purchases))
    == lots.sum(history => cents_bought(history.ledger.purchases))
  claim held.sum(one => one.purchases.size) == lots.sum(history => history.ledger.purchases.size)
}

spec fn lists_losses(revision: Revision, history: LotHistory) -> Bool {
  is_permutation(revision.losses.filter(loss => loss.is_of(history.lot)), history.losses)
}

spec fn lists_histories(sale: Sale, revision: Revision, lots: [LotHistory]) -> Bool {
  every history in lots {
    lists_losses(revision, history)
      and lists_felled(sale, revision.harvested.filter(cut => cut.is_of(history.lot)), history)
      and lists_standing(sale, revision.cutting_list.filter(cut => cut.is_of(history.lot)), history)
  }
}

// The account says what the history does.
spec fn shows(sale: Sale, lines: Account, history: LotHistory) -> Bool {
  lines.lot == history.lot
    and is_permutation(lines.purchases, history.ledger.purchases)
    and is_permutation(lines.losses, history.losses)
    and lists_felled(sale, lines.harvested, history)
    and lists_standing(sale, lines.standing, history)
}

proof fn accounts_keep_rules(sale: Sale, lots: [LotHistory], revision: Revision) {
  require are_the_sales(lots, sale) and lists_histories(sale, revision, lots)

  claim every stand in sale.contract.stands {
    every lot in stand.lots {
      account(revision, as_contracted(stand, lot)).keeps_rules(sale)
    }
  }

  claim every one in sale.acceptances {
    account(revision, as_accepted(sale, one.stock())).keeps_rules(sale)
  }

  prove every history in lots { account(revision, history.holding()).keeps_rules(sale) } by {
    account_keeps_rules(sale, history, account(revision, history.holding()))
  }

  prove every history in lots {
    if is_accepted(sale, history.holding()) {
      account(revision, as_accepted(sale, history.lot)).keeps_rules(sale)
    }
  } by {
    account_keeps_rules(sale, history, account(revision, as_accepted(sale, history.lot)))
  }
}

proof fn account_keeps_rules(sale: Sale, history: LotHistory, lines: Account) {
  require history.is_complete(sale) and shows(sale, lines, history)
  claim lines.keeps_rules(sale)

  prove every bought in history.ledger.purchases {
    lines.purchases.has(bought)
      and spare_buyer(lines.losses, bought) == spare_buyer(history.losses, bought)
  }

  prove lines.reprices_salvage(sale)
  prove lines.has_fair_prices(sale)

  account_has_right_deadlines(sale, history, lines)
}

proof fn account_has_right_deadlines(sale: Sale, history: LotHistory, lines: Account) {
  require history.is_complete(sale) and is_permutation(lines.losses, history.losses)
  require lines.lot == history.lot
  require history.ledger.purchases.all(bought => lines.purchases.has(bought))
  require lists_standing(sale, lines.standing, history)
  claim lines.has_right_deadlines(sale) and lines.is_due_within_bounds(sale)

  prove every parcel in history.ledger.standing {
    is_due_on(
      history.ledger.due_with(parcel, sale.extended_to(history.lot.stand)),
      parcel.rank == history.ledger.rank,
      sale.contract,
      history.ledger.purchases[parcel.purchase].cut_by,
      lines.losses,
      sale.extended_to(history.lot.stand),
    )
      and lines.purchases.any(
        bought => bought.cut_by == history.ledger.purchases[parcel.purchase].cut_by
      )
  } by {
    prove is_due_on(
      parcel.due,
      parcel.rank == history.ledger.rank,
      sale.contract,
      history.ledger.purchases[parcel.purchase].cut_by,
      history.losses,
      none,
    )
  }

  prove lines.has_right_deadlines(sale)
}

spec fn PriceChange.adds_up(self, sale: Sale, lots: [LotHistory], offers: [Offer]) -> Bool {
  @agreed.units == lots_in(sale.contract.stands)
      .sum(((_, lot)) => to_cents(lot.volume.units * lot.price.units))
    and @accepted.units == sale.acceptances.sum(one => to_cents(one.volume.units * one.price.units))
    and @agreed.units + @accepted.units - @reduction.units == lots.sum(one => cents_due(one.ledger))
    and @substitutes.units == offers.sum(offer => to_cents(offer.volume.units * offer.price.units))
    and @change.units == @accepted.units + @substitutes.units - @reduction.units
    and @revised.units == @agreed.units + @change.units
}

proof fn totals_are_right(sale: Sale, sold: [LotHistory], taken: [LotHistory], revision: Revision) {
  spec lots = sold + taken

  require are_sold(sold, sale) and are_taken(taken, sale)
  require sold.all(history => lists_losses(revision, history))
  require is_permutation(revision.losses, lots.flat_map(history => history.losses))
  require revision.price.adds_up(sale, lots, revision.substitutes)

  claim rules.has_right_totals(sale, revision)
  claim 0
    <= revision.price.reduction.units
    <= revision.price.agreed.units + revision.price.accepted.units

  spec contracted = lots_in(sale.contract.stands)
  prove every at, (stand, lot) in contracted {
    0 <= cents_due(sold[at].ledger) <= to_cents(lot.volume.units * lot.price.units)
      and cents_due(sold[at].ledger) == rules.reduced_price(revision.losses, stand, lot)
  } by {
    sold_is_repriced(sold[at], stand, lot, revision)
  }

  spec repriced = contracted.sum(((stand, lot)) => rules.reduced_price(revision.losses, stand, lot))
  prove sold.sum(one => cents_due(one.ledger)) == repriced
  prove 0 <= repriced <= revision.price.agreed.units

  reductions_follow_losses(taken)
  accepted_losses(sale, sold, false)
  accepted_losses(sale, taken, true)
  permutation_filter(
    revision.losses,
    lots.flat_map(history => history.losses),
    loss => validity.is_accepted_from(sale, loss.stand),
  )
  prove sellers_value(revision.losses.filter(loss => validity.is_accepted_from(sale, loss.stand)))
    == sellers_value(taken.flat_map(history => history.losses))
}

proof fn sold_is_repriced(history: LotHistory, stand: Str, lot: Lot, revision: Revision) {
  require is_contracted(history.holding(), stand, lot) and lists_losses(revision, history)
  claim 0 <= cents_due(history.ledger) <= to_cents(lot.volume.units * lot.price.units)
  claim cents_due(history.ledger) == rules.reduced_price(revision.losses, stand, lot)

  pricing.due_is_fair(history.ledger)
}

proof fn accepted_losses(sale: Sale, lots: [LotHistory], is_taken: Bool) {
  spec losses = lots.flat_map(history => history.losses)

  require lots.all(history => validity.is_accepted_from(sale, history.lot.stand) == is_taken)

  claim sellers_value(losses.filter(loss => validity.is_accepted_from(sale, loss.stand)))
    == if is_taken { sellers_value(losses) } else { 0 }

  prove losses.all(loss => validity.is_accepted_from(sale, loss.stand) == is_taken)
}

proof fn reductions_follow_losses(lots: [LotHistory]) {
  spec agreed = lots.sum(history => cents_bought(history.ledger.purchases))
  spec due = lots.sum(one => cents_due(one.ledger))
  spec count = lots.sum(history => history.ledger.purchases.size)
  spec lost = sellers_value(lots.flat_map(history => history.losses))

  claim 0 <= due <= agreed and -1000 * count <= 1000 * (agreed - due) - lost <= 1000 * count

  if lots.size == 0 { return }
  reductions_follow_losses(lots[..lots.size - 1])
  pricing.due_is_fair(lots[lots.size - 1].ledger)
}

proof fn offers_are_comparable(sale: Sale, owed: [Debt], offers: [Offer]) {
  require owed.map(debt => (debt.stand, debt.lot)) == lots_in(sale.contract.stands)
  require every offer in offers {
    sale.rank(offer.cut_as) <= sale.rank(offer.grade) and any debt in owed {
      offer.is_for(debt.stand, debt.lot) and offer.price == debt.lot.price
    }
  }

  claim offers.all(offer => rules.is_comparable(sale, offer))
}

proof fn debts_are_right(sale: Sale, lots: [LotHistory], owed: [Debt], revision: Revision) {
  spec lost = lots.flat_map(history => history.owed)

  require are_the_sales(lots, sale) and lots.all(history => lists_losses(revision, history))
  require owed.map(debt => (debt.stand, debt.lot)) == lots_in(sale.contract.stands)
  require every debt in owed {
    debt.balance.units == balance_of(sale, debt.stand, debt.lot, litres_of(lost, debt.name()))
      and offered_or_short(revision.substitutes, revision.shortfalls, debt.stand, debt.lot)
        == max(debt.balance.units, 0)
      and listed_for(revision.surpluses, debt.stand, debt.lot) == max(-debt.balance.units, 0)
  }

  claim every stand in sale.contract.stands {
    every lot in stand.lots { rules.replaces_what_is_owed(sale, revision, stand.name, lot) }
  }

  prove every at, history in lots {
    if is_sold(sale, history) {
      is_owed_by_losses(sale, revision, history, litres_of(lost, history.lot))
    }
  } by {
    owed_to_one(sale, lots, at, revision)
  }

  prove every stand in sale.contract.stands {
    every lot in stand.lots {
      owed.any(debt => debt.stand == stand.name and debt.lot == lot)
    }
  } by {
    prove lots_in(sale.contract.stands).has((stand.name, lot))
  }
}

// A contracted lot is owed its own losses, and more only for a loss in wood that was accepted for
// it.
spec fn is_owed_by_losses(
  sale: Sale,
  revision: Revision,
  history: LotHistory,
  litres: Int,
) -> Bool {
  own = undelivered(revision.losses.filter(loss => loss.is_of(history.lot)))
  litres == own
    or (litres > own
      and revision.losses.any(loss => rules.may_be_owed_again(sale, loss, history.lot)))
}

proof fn owed_to_one(sale: Sale, lots: [LotHistory], at: Int, revision: Revision) {
  require 0 <= at < lots.size and is_sold(sale, lots[at])
  require are_the_sales(lots, sale) and lots.all(history => lists_losses(revision, history))

  spec name = lots[at].lot
  claim is_owed_by_losses(
    sale,
    revision,
    lots[at],
    litres_of(lots.flat_map(history => history.owed), name),
  )

  prove every other, history in lots {
    other == at
      or litres_of(history.owed, name) == 0
      or revision.losses.any(loss => rules.may_be_owed_again(sale, loss, name))
  } by {
    if other != at and litres_of(history.owed, name) != 0 {
      owed_by_another(sale, history, name, revision)
    }
  }

  owes_its_losses(sale, lots[at])
  lists_undelivered(revision, lots[at])
  owed_adds_up(lots, at, name)
}

proof fn lists_undelivered(revision: Revision, history: LotHistory) {
  require lists_losses(revision, history)
  claim undelivered(revision.losses.filter(loss => loss.is_of(history.lot)))
    == undelivered(history.losses)
}

proof fn owed_by_another(sale: Sale, other: LotHistory, name: WoodName, revision: Revision) {
  require other.is_complete(sale) and lists_losses(revision, other)
  require is_sold(sale, other) or is_accepted(sale, other.holding())
  require other.lot != name and litres_of(other.owed, name) != 0
  claim revision.losses.any(loss => rules.may_be_owed_again(sale, loss, name))

  owes_its_losses(sale, other)
  prove other.ledger.purchases.any(purchase => purchase.for_lot == name)
  prove sale.acceptances.any(one => one.is_for(name) and one.is_from(other.lot))
  prove undelivered(other.losses) > 0
  prove other.losses.any(loss => rules.may_be_owed_again(sale, loss, name))
}

proof fn owed_adds_up(lots: [LotHistory], at: Int, name: WoodName) {
  spec all = litres_of(lots.flat_map(history => history.owed), name)
  spec own = if 0 <= at < lots.size { litres_of(lots[at].owed, name) } else { 0 }

  claim all >= own
  claim all == own
    or any other, history in lots { other != at and litres_of(history.owed, name) != 0 }

  if lots.size > 0 { owed_adds_up(lots[..lots.size - 1], at, name) }
}

proof fn names_are_bought(sale: Sale, lots: [LotHistory], revision: Revision) {
  require are_the_sales(lots, sale)
  require every loss in revision.losses { lots.any(history => history.losses.has(loss)) }
  require every cut in revision.harvested {
    any history in lots { cut.is_of(history.lot) }
  }

  require every cut in revision.cutting_list {
    cut.kind == :substitute or any history in lots { cut.is_of(history.lot) }
  }

  claim rules.names_only_bought_wood(sale, revision)
}

proof fn late_decay_is_buyers(sale: Sale, lots: [LotHistory], revision: Revision) {
  require sale.is_unambiguous() and blame_delays(sale, lots)
  require are_the_sales(lots, sale) and validity.has_valid_acceptances(sale)

  require every loss in revision.losses { lots.any(history => history.losses.has(loss)) }
  require every cut in revision.cutting_list {
    cut.kind == :substitute or any history in lots { cut.is_of(history.lot) }
  }

  require every history in lots {
    lists_standing(sale, revision.cutting_list.filter(cut => cut.is_of(history.lot)), history)
  }

  claim rules.puts_late_decay_on_buyer(sale, revision)

  prove every history in lots {
    every cut in revision.cutting_list {
      every day: Date {
        if cut.is_of(history.lot) and cut.cut_by < day {
          was_late(sale, lots, history.lot.stand, day)
        }
      }
    }
  } by {
    prove history.ledger.standing.any(
      parcel => history.ledger.due_with(parcel, sale.extended_to(history.lot.stand)) == cut.cut_by
    )
    late_after_every_extension(sale, lots, history, day)
  }

  prove every history in lots {
    every loss in history.losses {
      loss.ground == :missed_deadline
        or sale.contract.stands.all(stand => stand.name != loss.stand or loss.found <= stand.cut_by)
    }
  } by {
    prove loss.is_fairly_assigned(sale, history.ledger.purchases)
  }
}
