// The numbered rules in NOTES.md, in their order, and in terms of the sale that the forester gives
// and the revision that they get. `timber.revise` is proved to keep all that is here. Rules 8 and
// 10 are left out, and are only tested, in laws.tests. None of this code runs.
import time { Date }
import ./correction { corrected_on, found_on }
import ./cutting { Cut, Deadline, Harvested, harvested_from, harvested_on, listed_from }
import ./debts { balance_of }
import ./infestation { dating_surveys, was_infested }
import ./loss { Loss, fallen_to, is_due_on, sellers_value, spare_buyer, undelivered }
import ./pricing { to_cents }
import ./purchases { Holding, Purchase, total_bought, value_bought }
import ./sale { Lot, Sale, WoodName, lots_in, recorded_on }
import ./substitutes { Offer, listed_for, offered_or_short }
import ./timber { Revision }
import ./units { Price, Rank }
import ./validity { is_accepted_from, is_bought }

// A lot's purchases, and the lines of a revision that name it. Claims count volumes in litres.
pub spec data Account {
  lot: WoodName,
  purchases: List<Purchase>,
  losses: List<Loss>,
  harvested: List<Harvested>,
  standing: List<Cut>,
}

pub spec fn account(revision: Revision, holding: Holding) -> Account {
  Holding { lot, purchases } = holding
  Account {
    lot,
    purchases,
    losses: revision.losses.filter(loss => loss.is_of(lot)),
    harvested: revision.harvested.filter(cut => cut.is_of(lot)),
    standing: revision.cutting_list.filter(cut => cut.is_of(lot)),
  }
}

// The rules that are about one lot. The others are about a revision as a whole.
pub spec fn Account.keeps_rules(self, sale: Sale) -> Bool {
  @keeps_price_before_infestation(sale)
    and @is_cut_as_recorded(sale)
    and @has_recorded_harvests(sale)
    and @assigns_losses_by_clause(sale)
    and @downgrades_once(sale)
    and @stays_within_latest_survey(sale)
    and @counts_every_survey(sale)
    and @has_all_wood()
    and @is_reduced_by_sellers_losses()
    and @has_fair_prices(sale)
    and @reprices_salvage(sale)
    and @has_right_deadlines(sale)
    and @is_due_within_bounds(sale)
}

// Rule 1. Wood that was cut before the stand was infested has its agreed grade and price.
pub spec fn Account.keeps_price_before_infestation(self, sale: Sale) -> Bool {
  every cut in @harvested {
    if not was_infested(sale, @lot.stand, cut.date) {
      cut.cut_as == @lot.grade and @purchases.any(purchase => cut.price == purchase.price)
    }
  }
}

// Rule 1. Cut wood counts as damaged only if a record of that day gives it that grade.
pub spec fn Account.is_cut_as_recorded(self, sale: Sale) -> Bool {
  every cut in @harvested {
    cut.cut_as == @lot.grade or sale.has_load(@lot, cut.date, sale.rank(cut.cut_as))
  }
}

// Rules 1 and 5. The wood that is listed as cut on a day is what the lot's harvest records say.
pub spec fn Account.has_recorded_harvests(self, sale: Sale) -> Bool {
  every day: Date {
    harvested_on(@harvested, day) == recorded_on(sale.harvests_in(@lot.stand), @lot, day)
  }
}

// Rule 2. A loss is the buyer's if it's found after its stand's deadline, or after that of any wood
// there that is still on the cutting list. A revision doesn't show when the wood that has been cut
// was due, or any wood before its extension, so `lateness.blame_delays` covers those delays, up to
// the next survey.
pub spec fn puts_late_decay_on_buyer(sale: Sale, revision: Revision) -> Bool {
  every loss in revision.losses {
    if is_past_a_deadline(sale, revision, loss) {
      loss.borne_by == :buyer and loss.ground == :missed_deadline
    }
  }
}

pub spec fn is_past_a_deadline(sale: Sale, revision: Revision, loss: Loss) -> Bool {
  sale.contract.stands.any(stand => stand.name == loss.stand and stand.cut_by < loss.found)
    or revision.cutting_list.any(
      cut => cut.kind != :substitute and cut.stand == loss.stand and cut.cut_by < loss.found
    )
}

// Rules 2 and 7. Each loss is dated by the surveys, and borne as the risk clause says unless a
// deadline was missed or the wood was accepted later. A revision doesn't show which acceptance a
// loss fell on, so `LotHistory.has_repriced` has the rest of rule 7.
pub spec fn Account.assigns_losses_by_clause(self, sale: Sale) -> Bool {
  every loss in @losses {
    loss.is_fairly_assigned(sale, @purchases) and loss.borne_by == loss.ground.party
  }
}

// Rule 3. The losses take just the wood that is now at a grade or worse down to it, so none falls
// twice.
pub spec fn Account.downgrades_once(self, sale: Sale) -> Bool {
  every rank: Rank {
    if rank > sale.rank(@lot.grade) {
      fallen_to(sale, @losses, rank)
        == listed_from(sale, @standing, rank) + harvested_from(sale, @harvested, rank)
    }
  }
}

// Rule 3. Surveys don't add up: no more is left to cut at a grade or worse than the lot's latest
// survey found, or the larger on that day. A lot with no survey has no salvage.
pub spec fn Account.stays_within_latest_survey(self, sale: Sale) -> Bool {
  surveys = sale.surveys_of(@lot.stand)
  every rank: Rank {
    salvage = listed_from(sale, @standing, rank)
    if rank > sale.rank(@lot.grade) {
      (salvage <= 0 or surveys.any(survey => survey.is_of(@lot))) and every survey in surveys {
        if sale.is_latest(survey, @lot) { salvage <= found_on(sale, @lot, survey.date, rank) }
      }
    }
  }
}

// Rule 3. No survey is ignored: the losses take at least as much wood down to a grade as each one
// found, once the later ones have corrected it. This leaves out those of an attack that has ended.
pub spec fn Account.counts_every_survey(self, sale: Sale) -> Bool {
  every survey in dating_surveys(sale, @lot.stand) {
    every rank: Rank {
      if rank > sale.rank(@lot.grade) {
        fallen_to(sale, @losses, rank) >= corrected_on(sale, @lot, survey.date, rank)
      }
    }
  }
}

// Rule 4. An offer is for a contracted lot, at its agreed price, of its species and of no worse a
// grade. `substitutes.may_be_offered` says which stands it may come from.
pub spec fn is_comparable(sale: Sale, offer: Offer) -> Bool {
  sale.rank(offer.cut_as) <= sale.rank(offer.grade) and any stand in sale.contract.stands {
    any lot in stand.lots { offer.is_for(stand.name, lot) and offer.price == lot.price }
  }
}

// Rule 5. Every contracted or accepted cubic metre is either cut or on the cutting list.
pub spec fn Account.has_all_wood(self) -> Bool {
  @harvested.sum(cut => cut.volume.units) + @standing.sum(cut => cut.volume.units)
    == total_bought(@purchases)
}

// Rule 5. Apart from the substitutes, each loss and each cut is in the account of some contracted
// lot or accepted stock.
pub spec fn names_only_bought_wood(sale: Sale, revision: Revision) -> Bool {
  revision.losses.all(loss => is_bought(sale, loss.name()))
    and revision.harvested.all(cut => is_bought(sale, cut.name()))
    and every cut in revision.cutting_list {
      cut.kind == :substitute or is_bought(sale, cut.name())
    }
}

// Rule 5. The substitutes on the cutting list are the offers, each of them once.
pub spec fn lists_each_offer_once(cutting_list: [Cut], offers: [Offer]) -> Bool {
  is_permutation(cutting_list.filter(cut => cut.kind == :substitute), offers.map(as_listed))
}

pub spec fn as_listed(offer: Offer) -> Cut {
  Offer { cut_by, stand, species, grade, cut_as, volume, price, .. } = offer
  Cut { cut_by, stand, kind: :substitute, species, grade, cut_as, volume, price }
}

// Rule 5. All the wood that a contracted lot is still owed is either offered or reported as a
// shortfall, and what was accepted beyond that is its surplus. A revision doesn't show which
// acceptance a loss fell on, so it only bounds what is owed again.
pub spec fn replaces_what_is_owed(sale: Sale, revision: Revision, stand: Str, lot: Lot) -> Bool {
  name = WoodName { stand, species: lot.species, grade: lot.grade }
  lost = undelivered(revision.losses.filter(loss => loss.is_of(name)))
  open = offered_or_short(revision.substitutes, revision.shortfalls, stand, lot)
  surplus = listed_for(revision.surpluses, stand, lot)
  min(open, surplus) == 0
    and open - surplus >= balance_of(sale, stand, lot, lost)
    and (open - surplus == balance_of(sale, stand, lot, lost)
      or revision.losses.any(loss => may_be_owed_again(sale, loss, name)))
}

// The seller bears the loss, in a stock that was accepted for this lot.
pub spec fn may_be_owed_again(sale: Sale, loss: Loss, lot: WoodName) -> Bool {
  loss.borne_by == :seller
    and loss.from == loss.grade
    and any one in sale.acceptances { one.is_for(lot) and one.is_from(loss.name()) }
}

// Rule 6. The lot's lines cost what was agreed, less exactly the losses that the seller bears.
pub spec fn Account.is_reduced_by_sellers_losses(self) -> Bool {
  @harvested.sum(cut => cut.volume.units * cut.price.units)
      + @standing.sum(cut => cut.volume.units * cut.price.units)
    == value_bought(@purchases) - sellers_value(@losses)
}

// Rule 6. No line costs more than was agreed, or less than its wood fetches as salvage.
pub spec fn Account.has_fair_prices(self, sale: Sale) -> Bool {
  @harvested.all(cut => @is_fair_price(sale, cut.cut_as, cut.price))
    and @standing.all(cut => @is_fair_price(sale, cut.cut_as, cut.price))
}

spec fn Account.is_fair_price(self, sale: Sale, cut_as: Str, price: Price) -> Bool {
  any purchase in @purchases {
    price <= purchase.price
      and sale.pays_for_salvage(price, purchase.price, @lot, sale.rank(cut_as))
  }
}

// Rules 6 and 7. A buyer who can have borne none of a lot's losses pays no more for its damaged
// wood than salvage fetches.
pub spec fn Account.reprices_salvage(self, sale: Sale) -> Bool {
  if @purchases.all(purchase => spare_buyer(@losses, purchase)) {
    @harvested.all(cut => sale.is_marked_down(cut.price, @lot, sale.rank(cut.cut_as)))
      and @standing.all(cut => sale.is_marked_down(cut.price, @lot, sale.rank(cut.cut_as)))
  }
}

// Rule 6. The totals follow from the contract, the acceptances, the seller's losses and the offers,
// with each lot, acceptance and offer rounded once. A revision doesn't show which acceptance a loss
// fell on, so it only tells the reduction for that wood to a cent for each.
pub spec fn has_right_totals(sale: Sale, revision: Revision) -> Bool {
  lots = lots_in(sale.contract.stands)
  agreed = lots.sum(((_, lot)) => to_cents(lot.volume.units * lot.price.units))
  repriced = lots.sum(((stand, lot)) => reduced_price(revision.losses, stand, lot))
  accepted = sale.acceptances.sum(one => to_cents(one.volume.units * one.price.units))
  added = revision.substitutes.sum(offer => to_cents(offer.volume.units * offer.price.units))

  price = revision.price
  for_accepted = price.reduction.units - (agreed - repriced)
  exact = sellers_value(revision.losses.filter(loss => is_accepted_from(sale, loss.stand)))
  price.agreed.units == agreed
    and price.accepted.units == accepted
    and 0 <= for_accepted <= accepted
    and -1000 * sale.acceptances.size <= 1000 * for_accepted - exact <= 1000 * sale.acceptances.size
    and price.substitutes.units == added
    and price.revised.units == agreed + accepted - price.reduction.units + added
    and price.change.units == price.revised.units - agreed
}

pub spec fn reduced_price(losses: [Loss], stand: Str, lot: Lot) -> Int {
  name = WoodName { stand, species: lot.species, grade: lot.grade }
  lost = sellers_value(losses.filter(loss => loss.is_of(name)))
  to_cents(lot.volume.units * lot.price.units - lost)
}

// Rule 9. Wood is listed as salvage just if it has lost its grade, and is due accordingly.
pub spec fn Account.has_right_deadlines(self, sale: Sale) -> Bool {
  every cut in @standing {
    is_sound = cut.cut_as == @lot.grade
    (cut.kind == :sound) == is_sound and any purchase in @purchases {
      is_due_on(
        cut.cut_by,
        is_sound,
        sale.contract,
        purchase.cut_by,
        @losses,
        sale.extended_to(@lot.stand),
      )
    }
  }
}

// Rule 9. Whatever the extensions say, no wood is due after its purchase. It's due before that only
// if it's salvage, and has had at least its `salvage_days`.
pub spec fn Account.is_due_within_bounds(self, sale: Sale) -> Bool {
  every cut in @standing {
    any purchase in @purchases {
      cut.cut_by == purchase.cut_by
        or (cut.cut_by < purchase.cut_by
          and cut.kind != :sound
          and @losses.any(
            loss => sale.contract.salvage_ends(loss.found) <= cut.cut_by.day_number()
          ))
    }
  }
}

// Rule 9. Each stand has one salvage deadline for each day that it has salvage due, with all of
// that wood.
pub spec fn sum_up_salvage(deadlines: [Deadline], cutting_list: [Cut], today: Date) -> Bool {
  salvage = cutting_list.filter(cut => cut.kind == :salvage)
  deadlines.all_distinct(due => (due.cut_by, due.stand))
    and salvage.all(
      cut => deadlines.any(due => due.cut_by == cut.cut_by and due.stand == cut.stand)
    )
    and every due in deadlines {
      cuts = salvage.filter(cut => (cut.cut_by, cut.stand) == (due.cut_by, due.stand))
      cuts.size > 0
        and due.volume.units == cuts.sum(cut => cut.volume.units)
        and due.is_overdue == (today > due.cut_by)
    }
}

// Apart from the rules, a revision lists its losses and its cuts by date.
pub spec fn is_in_date_order(revision: Revision) -> Bool {
  are_in_order(revision.losses.map(loss => loss.found))
    and are_in_order(revision.harvested.map(cut => cut.date))
    and are_in_order(revision.cutting_list.map(cut => cut.cut_by))
}

pub spec fn are_in_order(dates: [Date]) -> Bool {
  every at in 1..dates.size { dates[at - 1] <= dates[at] }
}
