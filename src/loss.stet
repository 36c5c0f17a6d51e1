// A loss of grade, and the terms in which claims speak of a list of them.
import json { Json }
import time { Date }
import ./infestation { dating_surveys, is_date_of_loss, was_infested }
import ./purchases { Purchase }
import ./risk { Ground, Party }
import ./sale { Contract, Sale, WoodName }
import ./units { CubicMetres, Price, Rank }

// Wood that fell from the grade `from` to the grade `to`. `grade` is that of its contracted lot, or
// of the stock that it was accepted from.
pub data Loss {
  stand: Text,
  species: Text,
  grade: Text,
  from: Text,
  to: Text,
  volume: CubicMetres,
  value_lost: Price,  // For each cubic metre.
  happened: Date,
  found: Date,
  borne_by: Party,
  ground: Ground,
}

pub Loss is Json

// Adds the loss to the last one, if they differ only in volume.
pub fn record(edit losses: List<Loss>, take loss: Loss) {
  // Merging makes no difference to anything that is claimed of the losses.
  spec unmerged = old losses + [old loss]
  claim every was in unmerged { losses.any(kept => kept.found == was.found) }
  claim every sale: Sale {
    every rank: Rank {
      fallen_to(sale, losses, rank) == fallen_to(sale, unmerged, rank)
    }
  }

  claim sellers_value(losses) == sellers_value(unmerged)
  claim undelivered(losses) == undelivered(unmerged)
  claim every bought: Purchase { spare_buyer(losses, bought) == spare_buyer(unmerged, bought) }
  claim every kept in losses {
    (old losses).has(kept) or kept == Loss { ..old loss, volume: kept.volume }
  }

  claim if unmerged.all(one => one.volume >= 0) { losses.all(one => one.volume >= 0) }

  if edit losses.last() is some(last) and last == Loss { ..loss, volume: last.volume } {
    last.volume += loss.volume
  } else {
    losses.push(loss)
  }
}

internal spec fn Loss.name(self) -> WoodName {
  WoodName { stand: @stand, species: @species, grade: @grade }
}

internal spec fn Loss.is_of(self, lot: WoodName) -> Bool {
  @stand == lot.stand and @species == lot.species and @grade == lot.grade
}

// The loss is dated as its stand's surveys say, and unless a deadline was missed, it falls on the
// party that had the risk on that date. Before wood is `accepted`, that is the seller.
pub spec fn follows_clause(
  sale: Sale,
  stand: Str,
  happened: Date,
  found: Date,
  ground: Ground,
  accepted: Date?,
) -> Bool {
  is_sellers = risk.is_sellers_risk(sale.contract.risk_passes, sale.contract.signed, happened)
    or risk.is_before_acceptance(happened, accepted)
  was_infested(sale, stand, found)
    and is_date_of_loss(dating_surveys(sale, stand), found, happened)
    and (ground == :missed_deadline or (ground.party == :seller) == is_sellers)
}

// The loss follows the clause for one of these purchases, and wasn't found after that one's
// deadline unless it's put down to a delay.
internal spec fn Loss.is_fairly_assigned(self, sale: Sale, purchases: [Purchase]) -> Bool {
  any purchase in purchases {
    follows_clause(sale, @stand, @happened, @found, @ground, purchase.accepted)
      and (@ground == :missed_deadline or @found <= purchase.cut_by)
  }
}

// Sound wood is due when its purchase is, and damaged wood on the salvage deadline of one of the
// losses, or on the day that it's extended to if that is later.
pub spec fn is_due_on(
  due: Date,
  is_sound: Bool,
  contract: Contract,
  cut_by: Date,
  losses: [Loss],
  extended_to: Date?,
) -> Bool {
  if is_sound { return due == cut_by }
  any loss in losses {
    usual = contract.salvage_ends(loss.found)
    allowed = if extended_to is some(until) { max(usual, until.day_number()) } else { usual }
    due.day_number() == min(cut_by.day_number(), allowed)
  }
}

// The buyer can have borne none of these losses in this purchase.
pub spec fn spare_buyer(losses: [Loss], purchase: Purchase) -> Bool {
  every loss in losses {
    loss.borne_by == :seller
      or (loss.ground != :missed_deadline
        and risk.is_before_acceptance(loss.happened, purchase.accepted))
  }
}

// What the seller's losses are worth, in thousandths of a cent.
pub spec fn sellers_value(losses: [Loss]) -> Int {
  losses.sum(loss => if loss.borne_by == :seller {
    loss.volume.units * loss.value_lost.units
  } else {
    0
  })
}

// The litres that left their lot's grade at the seller's risk.
pub spec fn undelivered(losses: [Loss]) -> Int {
  losses.sum(loss => if loss.borne_by == :seller and loss.from == loss.grade {
    loss.volume.units
  } else {
    0
  })
}

// The litres that these losses took from a better grade to this one or a worse one.
pub spec fn fallen_to(sale: Sale, losses: [Loss], rank: Rank) -> Int {
  losses.sum(loss => if sale.rank(loss.from) < rank <= sale.rank(loss.to) {
    loss.volume.units
  } else {
    0
  })
}
