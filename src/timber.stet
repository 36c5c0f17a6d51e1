// The library's entry point, which revises a timber sale after beetle surveys.
import json { Json }
import time { Date }
import ./cutting { Cut, Deadline, Harvested, lists_felled, lists_standing }
import ./debts { Debt, balance_of }
import ./history { LotHistory, are_distinct, owes_its_losses }
import ./lateness { blame_delays, late_after_every_extension, was_late }
import ./loss { Loss, is_due_on, sellers_value, spare_buyer, undelivered }
import ./pricing { cents_bought, cents_due, to_cents }
import ./purchases {
  Site, are_accepted, are_contracted, as_accepted, as_contracted, holdings_in, is_accepted,
  is_contracted,
}
import ./replay { are_histories_of }
import ./rules { Account, account }
import ./sale { Lot, Sale, WoodName, lots_in }
import ./substitutes { Offer, Shortfall, listed_for, may_be_offered, offered_or_short }
import ./tally { litres_of }
import ./units { Money }
import ./validation
import ./validity

part proofs/timber

pub data Revision {
  as_of: Date,
  losses: List<Loss>,  // In the order they were found.
  harvested: List<Harvested>,
  substitutes: List<Offer>,
  shortfalls: List<Shortfall>,
  surpluses: List<Shortfall> = [],  // What was accepted for a lot beyond what it's owed.
  cutting_list: List<Cut>,          // The most urgent first.
  salvage_deadlines: List<Deadline>,
  price: PriceChange,
}

pub data PriceChange {
  agreed: Money,        // For the signed contract.
  accepted: Money = 0,  // For the acceptances, at their own prices.
  reduction: Money,     // For the losses that the seller bears.
  substitutes: Money,   // If the buyer accepts every open offer.
  revised: Money,
  change: Money,
}

pub Revision is Json

// Fails with a Problem if the sale's records contradict each other.
// src/rules.stet and src/validity.stet say what its claims mean.
pub fn revise(sale: Sale) -> Revision {
  claim if succeeds {
    every stand in sale.contract.stands {
      every lot in stand.lots {
        account(result, as_contracted(stand, lot)).keeps_rules(sale)
          and rules.replaces_what_is_owed(sale, result, stand.name, lot)
      }
    }
  }

  claim if succeeds {
    every one in sale.acceptances {
      account(result, as_accepted(sale, one.stock())).keeps_rules(sale)
    }
  }

  claim if succeeds { rules.puts_late_decay_on_buyer(sale, result) }
  claim if succeeds { rules.names_only_bought_wood(sale, result) }
  claim if succeeds { validity.drops_no_damage(sale) }
  claim if succeeds {
    every offer in result.substitutes {
      may_be_offered(sale, offer.stand) and not offer.was_declined(sale)
    }
  }

  claim if succeeds {
    result.substitutes.all(offer => rules.is_comparable(sale, offer) and offer.leaves_time(sale))
  }

  claim if succeeds { substitutes.are_in_stock(sale, result.substitutes) }
  claim if succeeds {
    every short in result.shortfalls { short.is_unavoidable(sale, result.substitutes) }
  }

  claim if succeeds {
    rules.lists_each_offer_once(result.cutting_list, result.substitutes)
  }

  claim if succeeds { rules.has_right_totals(sale, result) }
  claim if succeeds {
    0 <= result.price.reduction.units <= result.price.agreed.units + result.price.accepted.units
  }

  claim if succeeds {
    rules.sum_up_salvage(result.salvage_deadlines, result.cutting_list, sale.as_of)
  }

  claim if succeeds { rules.is_in_date_order(result) }
  claim if succeeds {
    sale.contract.passes_risk_once_signed() and sale.has_falling_prices()
  }

  claim if succeeds {
    validity.has_valid_acceptances(sale) and validity.has_valid_extensions(sale)
  }

  validation.validate(sale)

  sites = sale.contract.stands.map(purchases.contracted_site) + purchases.accepted_sites(sale)
  spec contracted = sites[..sale.contract.stands.size]
  spec accepted = sites[sale.contract.stands.size..]
  lots = replay_all(sale, sites)
  proof histories_are_the_sales(sale, contracted, accepted, lots)
  owed = debts.debts(sale, lots.flat_map(history => history.owed))
  proof acceptances_are_in_stock(sale)
  proposal = substitutes.propose(sale, owed)
  proof offers_are_comparable(sale, owed, proposal.offers)
  cutting_list = cutting.cutting_list(sale, lots, proposal.offers)
  revision = Revision {
    as_of: sale.as_of,
    losses: history.all_losses(lots),
    harvested: cutting.already_cut(sale, lots),
    substitutes: proposal.offers,
    shortfalls: proposal.shortfalls,
    surpluses: substitutes.surpluses(sale, owed),
    salvage_deadlines: cutting.salvage_deadlines(cutting_list, sale.as_of),
    cutting_list,
    price: price_change(sale, lots, proposal.offers),
  }

  proof accounts_keep_rules(sale, lots, revision)
  proof debts_are_right(sale, lots, owed, revision)
  spec sold = lots_in(sale.contract.stands).size
  proof totals_are_right(sale, lots[..sold], lots[sold..], revision)
  proof names_are_bought(sale, lots, revision)
  proof late_decay_is_buyers(sale, lots, revision)
  revision
}

fn replay_all(sale: Sale, sites: [Site]) -> List<LotHistory> {
  proved require sale.is_unambiguous() and sale.surveys.all(survey => survey.looks_back())
  proved require purchases.are_unambiguous(sites)
  claim if succeeds { are_histories_of(result, sale, sites) }

  surveys = sale.surveys.group_by(survey => survey.stand)
  harvests = sale.harvests.group_by(harvest => harvest.stand)
  extensions = sale.extensions.group_by(one => one.stand)
  var lots = List<LotHistory>()
  for at, site in sites {
    invariant are_histories_of(lots, sale, sites[..at])

    more = replay.replay(
      sale,
      site,
      surveys.get(site.name) else [],
      harvests.get(site.name) else [],
      extensions.get(site.name) else [],
    )
    proof replay.one_more_stand(sale, sites[..at], lots, site, more)
    lots.append(more)
  }

  lots
}

fn price_change(sale: Sale, lots: [LotHistory], offers: [Offer]) -> PriceChange {
  claim if succeeds { result.adds_up(sale, lots, offers) }

  contracted = sale.contract.stands.flat_map(stand => stand.lots)
  prove contracted == lots_in(sale.contract.stands).map(one => one.1)
  agreed = pricing.add_up(contracted.map(lot => pricing.cost(lot.volume, lot.price)))
  accepted = pricing.add_up(sale.acceptances.map(one => pricing.cost(one.volume, one.price)))
  repriced = pricing.add_up(lots.map(history => pricing.revised_cost(history.ledger)))
  added = pricing.add_up(offers.map(offer => pricing.cost(offer.volume, offer.price)))
  revised = pricing.add_up([repriced, added])

  prove repriced.units == lots.sum(one => cents_due(one.ledger))
  prove added.units == offers.sum(offer => to_cents(offer.volume.units * offer.price.units))
  PriceChange {
    agreed,
    accepted,
    reduction: pricing.add_up([agreed - repriced, accepted]),
    substitutes: added,
    revised,
    change: revised - agreed,
  }
}
