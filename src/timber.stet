// The library's entry point, which revises a timber sale after beetle surveys.
import json { Json }
import time { Date }
import ./cutting { Cut, Deadline, Harvested }
import ./history { Loss, LotHistory, are_distinct }
import ./pricing
import ./rules { account }
import ./sale { Sale }
import ./substitutes { Offer, Shortfall, may_be_offered }
import ./units { Money }
import ./validation

pub data Revision {
  as_of: Date,
  losses: List<Loss>,  // In the order they were found.
  harvested: List<Harvested>,
  substitutes: List<Offer>,
  shortfalls: List<Shortfall>,
  cutting_list: List<Cut>,  // The most urgent first.
  salvage_deadlines: List<Deadline>,
  price: PriceChange,
}

pub data PriceChange {
  agreed: Money,
  reduction: Money,    // For the losses that the seller bears.
  substitutes: Money,  // If the buyer accepts every offer.
  revised: Money,
  change: Money,
}

pub Revision is Json

// Fails with a Problem if the sale's records contradict each other.
pub fn revise(sale: Sale) -> Revision {
  claim if succeeds {
    every offer in result.substitutes { may_be_offered(sale, offer.stand) }
  }

  claim if succeeds {
    every stand in sale.contract.stands {
      every lot in stand.lots { account(result, stand.name, lot).has_all_wood(lot) }
    }
  }

  claim if succeeds { rules.names_only_contracted_lots(sale, result) }

  validation.validate(sale)

  lots = replay_all(sale)
  proposal = substitutes.propose(sale, lots)
  cutting_list = cutting.cutting_list(sale, lots, proposal.offers)

  Revision {
    as_of: sale.as_of,
    losses: lots.flat_map(lot => lot.losses).sorted_by(loss => loss.found),
    harvested: cutting.already_cut(sale, lots),
    substitutes: proposal.offers,
    shortfalls: proposal.shortfalls,
    salvage_deadlines: cutting.salvage_deadlines(cutting_list, sale.as_of),
    cutting_list,
    price: price_change(lots, proposal.offers),
  }
}

fn replay_all(sale: Sale) -> List<LotHistory> {
  proved require sale.is_unambiguous()
  claim if succeeds { are_distinct(result) }

  claim if succeeds {
    every stand in sale.contract.stands {
      every lot in stand.lots {
        any history in result { history.stand == stand.name and history.lot == lot }
      }
    }
  }

  claim if succeeds {
    every history in result {
      any stand in sale.contract.stands {
        history.stand == stand.name and stand.lots.has(history.lot)
      }
    }
  }

  surveys = sale.surveys.group_by(survey => survey.stand)
  harvests = sale.harvests.group_by(harvest => harvest.stand)
  sale.contract.stands.flat_map(stand => {
    history.replay(sale, stand, surveys.get(stand.name) else [], harvests.get(stand.name) else [])
  })
}

fn price_change(lots: [LotHistory], offers: [Offer]) -> PriceChange {
  agreed = pricing.add_up(lots.map(history => pricing.cost(history.lot.volume, history.lot.price)))
  repriced = pricing.add_up(lots.map(history => pricing.revised_cost(history.ledger)))
  added = pricing.add_up(offers.map(offer => pricing.cost(offer.volume, offer.price)))
  revised = pricing.add_up([repriced, added])
  PriceChange {
    agreed,
    reduction: agreed - repriced,
    substitutes: added,
    revised,
    change: revised - agreed,
  }
}
