// Follows the wood of one lot, as it loses grade and is cut. It may have been bought in several
// purchases, each with its own price and deadline.
import time { Date }
import ./purchases { Purchase, total_bought, value_bought }
import ./risk { Ground, Party }
import ./units { CubicMetres, Price, Rank, Volume }

// Wood that has had the same history so far.
pub data Parcel {
  purchase: Size,  // A position in its ledger's `purchases`.
  volume: Volume,
  rank: Rank,
  worth: Price,  // The agreed price, less every loss.
  price: Price,  // The agreed price, less the seller's losses. This is what the buyer pays.
  due: Date,     // Without any extension, which `Ledger.due_with` adds.
}

pub data Felled { parcel: Parcel, date: Date }

// What becomes of wood that is found at a worse grade. `ground` is that for wood which the buyer
// already had when the loss `happened`.
pub data Downgrade { rank: Rank, salvage_price: Price, due: Date, happened: Date, ground: Ground }

pub fn Downgrade.ground_for(self, purchase: Purchase) -> Ground {
  risk.for_wood_accepted(purchase.accepted, @happened, @ground)
}

// Wood that a downgrade took from the grade `from`, and what each cubic metre lost by it.
pub data Drop { purchase: Size, from: Rank, volume: Volume, value_lost: Price, ground: Ground }

// `standing` runs from the worst wood to the best, and within a grade from the oldest damage to the
// newest, and then in the order of `purchases`. Downgrades and harvests take the first wood that
// fits, which keeps that order.
pub type Ledger {
  pub readonly rank: Rank,  // That of its sound wood.
  pub readonly purchases: List<Purchase>,
  pub readonly waiting: List<Parcel>,  // Wood that is only accepted on a later day.
  pub readonly standing: List<Parcel>,
  pub readonly felled: List<Felled> = [],
}
  // No wood is lost or invented.
  claim total(@waiting) + total(@standing) + total_felled(@felled) == total_bought(@purchases)
  claim every at, purchase in @purchases {
    total_of(@waiting, at) + total_of(@standing, at) + felled_of(@felled, at)
      == purchase.volume.units
  }
  claim every parcel in @waiting { parcel.is_untouched(@rank, @purchases) }
  claim @purchases.all(purchase => purchase.is_due_once_accepted())
  claim every parcel in @standing { parcel.volume > 0 and is_fair(parcel, @rank, @purchases) }
  claim every cut in @felled { is_fair(cut.parcel, @rank, @purchases) }
  claim is_worst_first(@standing)
  claim every method { @rank == old @rank and @purchases == old @purchases }

pub spec fn total(parcels: [Parcel]) -> Int { parcels.sum(parcel => parcel.volume.units) }
pub spec fn total_felled(felled: [Felled]) -> Int { felled.sum(cut => cut.parcel.volume.units) }
spec fn total_dropped(drops: [Drop]) -> Int { drops.sum(drop => drop.volume.units) }

pub spec fn felled_on(felled: [Felled], day: Date) -> Int {
  felled.sum(cut => if cut.date == day { cut.parcel.volume.units } else { 0 })
}

pub spec fn total_of(parcels: [Parcel], purchase: Int) -> Int {
  parcels.sum(parcel => if parcel.purchase == purchase { parcel.volume.units } else { 0 })
}

pub spec fn felled_of(felled: [Felled], purchase: Int) -> Int {
  felled.sum(cut => if cut.parcel.purchase == purchase { cut.parcel.volume.units } else { 0 })
}

spec fn total_at(parcels: [Parcel], rank: Rank) -> Int {
  parcels.sum(parcel => if parcel.rank == rank { parcel.volume.units } else { 0 })
}

pub spec fn total_from(parcels: [Parcel], rank: Rank) -> Int {
  parcels.sum(parcel => if parcel.rank >= rank { parcel.volume.units } else { 0 })
}

pub spec fn felled_from(felled: [Felled], rank: Rank) -> Int {
  felled.sum(cut => if cut.parcel.rank >= rank { cut.parcel.volume.units } else { 0 })
}

// The wood that a downgrade took from grades better than this one.
pub spec fn dropped_past(drops: [Drop], rank: Rank) -> Int {
  drops.sum(drop => if drop.from < rank { drop.volume.units } else { 0 })
}

spec fn is_worst_first(parcels: [Parcel]) -> Bool {
  every later in 0..parcels.size {
    every at in 0..later { parcels[at].rank >= parcels[later].rank }
  }
}

// What the buyer pays for some wood, in thousandths of a cent.
pub spec fn value(parcels: [Parcel]) -> Int {
  parcels.sum(parcel => parcel.volume.units * parcel.price.units)
}

pub spec fn value_felled(felled: [Felled]) -> Int {
  felled.sum(cut => cut.parcel.volume.units * cut.parcel.price.units)
}

// The seller's part of it that a downgrade took away.
pub spec fn value_dropped(drops: [Drop]) -> Int {
  drops.sum(drop => if drop.ground.party == :seller {
    drop.volume.units * drop.value_lost.units
  } else {
    0
  })
}

spec fn Parcel.is_part_of(self, whole: Parcel) -> Bool {
  self == Parcel { ..whole, volume: @volume }
}

pub spec fn Parcel.is_untouched(self, sound: Rank, purchases: [Purchase]) -> Bool {
  @volume > 0 and @rank == sound and @worth == @price and is_fair(self, sound, purchases)
}

spec fn Parcel.has_fallen_from(self, was: Parcel, downgrade: Downgrade, drop: Drop) -> Bool {
  was.rank < @rank
    and @purchase == was.purchase == drop.purchase
    and @rank == downgrade.rank
    and @worth == min(was.worth, downgrade.salvage_price)
    and (drop.ground.party == :buyer or @price - @worth == was.price - was.worth)
    and @due == if downgrade.due < was.due { downgrade.due } else { was.due }
}

// The buyer pays no more than was agreed, and no less than the wood is worth. Wood that has kept
// its grade has also kept its price and its deadline, and no wood is due later than its purchase.
pub spec fn is_fair(parcel: Parcel, sound: Rank, purchases: [Purchase]) -> Bool {
  bought = purchases.get(parcel.purchase) else return false
  parcel.worth <= parcel.price <= bought.price
    and parcel.rank >= sound
    and parcel.due.day_number() <= bought.cut_by.day_number()
    and if parcel.rank == sound { parcel.price == bought.price and parcel.due == bought.cut_by }
}

// While an extension runs, wood is only overdue after its purchase's `cut_by`.
pub spec fn Parcel.is_overdue(self, purchases: [Purchase], day: Date, is_extended: Bool) -> Bool {
  if is_extended {
    purchases.get(@purchase) is some(bought) and bought.cut_by < day
  } else {
    @due < day
  }
}

// That morning, wood was standing past its deadline.
pub spec fn Ledger.was_overdue(self, day: Date, is_extended: Bool) -> Bool {
  opaque

  @standing.any(parcel => parcel.is_overdue(@purchases, day, is_extended))
    or @felled.any(cut => cut.parcel.is_overdue(@purchases, day, is_extended) and day <= cut.date)
}

// What is recorded on one day doesn't change whether the buyer had been late up to then.
pub spec fn Ledger.has_same_delays(self, before: Ledger, today: Date) -> Bool {
  every day: Date {
    every is_extended: Bool {
      if day <= today {
        @was_overdue(day, is_extended) == before.was_overdue(day, is_extended)
      }
    }
  }
}

pub fn Ledger.new(rank: Rank, purchases: [Purchase]) -> Ledger {
  require purchases.all(purchase => purchase.is_due_once_accepted())
  claim result.rank == rank and result.purchases == purchases and result.felled.is_empty()
  claim value(result.waiting) + value(result.standing) == value_bought(purchases)
  claim result.standing.all(parcel => parcel.is_untouched(rank, purchases))
  claim result.waiting.all(parcel => purchases[parcel.purchase].accepted is not none)

  var waiting = List<Parcel>(), standing = List<Parcel>()
  for purchase, bought in purchases {
    invariant every at, one in purchases {
      total_of(waiting, at) + total_of(standing, at)
        == if at < purchase { one.volume.units } else { 0 }
    }

    Purchase { volume, price, cut_by, .. } = bought
    if volume == 0 { continue }
    parcel = Parcel { purchase, volume, rank, worth: price, price, due: cut_by }
    if bought.accepted is none { standing.push(parcel) } else { waiting.push(parcel) }
  }

  Ledger { rank, purchases, waiting, standing }
}

pub fn Ledger.accepted_on(self, parcel: Parcel) -> Date? {
  @purchases.get(parcel.purchase)?.accepted
}

// Returns the wood's deadline once its stand's salvage has been extended to a day. Sound wood is
// already due on its purchase's `cut_by`, and so keeps that.
pub fn Ledger.due_with(self, parcel: Parcel, extended_to: Date?) -> Date {
  // An extension never brings a deadline forward, or takes it past that of the purchase.
  claim if is_fair(parcel, @rank, @purchases) {
    parcel.due <= result <= @purchases[parcel.purchase].cut_by
  }

  until = extended_to else return parcel.due
  min(max(parcel.due, until), @purchases[parcel.purchase].cut_by)
}

pub spec fn Ledger.has_admitted(self, day: Date) -> Bool {
  @waiting.all(parcel => @accepted_on(parcel) != day)
}

// Adds the wood that was accepted on this day to what is standing.
pub fn Ledger.admit(edit self, day: Date) {
  claim @has_admitted(day) and @waiting.all(parcel => (old @waiting).has(parcel))
  claim every parcel in @standing { (old @standing).has(parcel) or (old @waiting).has(parcel) }
  claim every rank: Rank {
    before = total_from(old @standing, rank)
    if rank > @rank {
      total_from(@standing, rank) == before
    } else {
      total_from(@standing, rank) >= before
    }
  }

  claim value(@waiting) + value(@standing) == value(old @waiting) + value(old @standing)
  claim @felled == old @felled and @has_same_delays(old self, day)

  arrived = @waiting.filter(parcel => @accepted_on(parcel) == day)
  if arrived.is_empty() { return }

  spec moved = arrived
  waiting = @waiting.filter(parcel => @accepted_on(parcel) != day)
  standing = (@standing + arrived).sorted_by(
    parcel => (-parcel.rank, if parcel.rank == @rank { parcel.purchase } else { 0 })
  )
  proof splits_by(@waiting, parcel => @accepted_on(parcel) == day, moved, waiting)
  proof moves_over(@waiting, @standing, moved, waiting, standing)
  prove is_worst_first(standing)
  @standing = standing
  @waiting = waiting
}

proof fn splits_by(all: [Parcel], keep: fn(Parcel) -> Bool, kept: [Parcel], rest: [Parcel]) {
  require kept == all.filter(keep) and rest == all.filter(parcel => not keep(parcel))
  claim is_permutation(all, kept + rest)
}

proof fn moves_over(
  was_waiting: [Parcel],
  was_standing: [Parcel],
  arrived: [Parcel],
  waiting: [Parcel],
  standing: [Parcel],
) {
  require is_permutation(was_waiting, arrived + waiting)
    and is_permutation(standing, was_standing + arrived)

  claim total(waiting) + total(standing) == total(was_waiting) + total(was_standing)
  claim value(waiting) + value(standing) == value(was_waiting) + value(was_standing)
  claim every at: Int {
    total_of(waiting, at) + total_of(standing, at)
      == total_of(was_waiting, at) + total_of(was_standing, at)
  }

  claim every rank: Rank {
    total_from(standing, rank) == total_from(was_standing, rank) + total_from(arrived, rank)
  }
}

// Returns the volume that is standing at this grade or a worse one.
pub fn Ledger.standing_from(self, rank: Rank) -> CubicMetres {
  claim result.units == total_from(@standing, rank)

  @standing.sum(parcel => if parcel.rank >= rank { parcel.volume } else { 0 })
}

fn Parcel.downgraded(self, downgrade: Downgrade, borne_by: Party) -> Parcel {
  require @worth <= @price

  // Each party pays for its own loss, and for no earlier one.
  claim result.worth == min(@worth, downgrade.salvage_price)
  claim if borne_by == :buyer { result.price == @price }
  claim if borne_by == :seller { result.price - result.worth == @price - @worth }

  worth = min(@worth, downgrade.salvage_price)
  price = match borne_by {
    :seller => @price - (@worth - worth)
    :buyer => @price
  }

  // Further decay doesn't restart the clock.
  due = if downgrade.due < @due { downgrade.due } else { @due }
  Parcel { ..self, rank: downgrade.rank, worth, price, due }
}

// The drop is of standing wood, and is borne as that wood's own purchase has it.
pub spec fn Ledger.explains(self, drop: Drop, downgrade: Downgrade) -> Bool {
  bought = @purchases.get(drop.purchase) else return false
  @rank <= drop.from < downgrade.rank
    and drop.ground == downgrade.ground_for(bought)
    and @standing.any(parcel => parcel.purchase == drop.purchase)
}

// Records that `extent` is standing at the downgrade's grade or a worse one, and downgrades only
// the part of it that wasn't known already.
pub fn Ledger.observe(edit self, extent: CubicMetres, downgrade: Downgrade) -> List<Drop> {
  require extent <= @standing_from(0)

  // Only the increase is a loss, so the same finding never counts twice.
  spec known = total_from(old @standing, downgrade.rank)
  claim total_from(@standing, downgrade.rank) == max(extent.units, known)
  claim total_dropped(result) == max(extent.units - known, 0)
  claim if extent.units <= known { self == old self and result.is_empty() }

  // Damaged wood decays before sound wood does, so the same goes for every better grade.
  claim every rank: Rank {
    before = total_from(old @standing, rank)
    total_from(@standing, rank)
      == if rank <= downgrade.rank { max(extent.units, before) } else { before }
  }

  claim every rank: Rank {
    if rank <= downgrade.rank {
      dropped_past(result, rank) == total_from(@standing, rank) - total_from(old @standing, rank)
    }
  }

  claim every drop in result { (old self).explains(drop, downgrade) }

  // The price falls by what is reported as lost, and only at the seller's risk.
  claim value(@standing) == value(old @standing) - value_dropped(result)
  claim every parcel in @standing {
    any was in old @standing {
      parcel.is_part_of(was) or result.any(drop => parcel.has_fallen_from(was, downgrade, drop))
    }
  }

  claim @has_same_delays(old self, downgrade.due)

  // Wood that has been cut is out of reach.
  claim @felled == old @felled and @waiting == old @waiting

  var left = extent - @standing_from(downgrade.rank)
  if left <= 0 { return [] }

  var standing = List<Parcel>(), drops = List<Drop>()
  for at, parcel in @standing {
    invariant 0
      <= left.units
      <= total(@standing[at..]) - total_from(@standing[at..], downgrade.rank)
    invariant total(standing) == total(@standing[..at])
    invariant every one: Int { total_of(standing, one) == total_of(@standing[..at], one) }
    invariant total_dropped(drops) == extent.units - known - left.units
    invariant total_from(standing, downgrade.rank)
      == total_from(@standing[..at], downgrade.rank) + total_dropped(drops)
    invariant every kept in standing { kept.volume > 0 and is_fair(kept, @rank, @purchases) }
    invariant value(standing) == value(@standing[..at]) - value_dropped(drops)
    invariant every kept in standing {
      any was in @standing {
        kept.is_part_of(was) or drops.any(drop => kept.has_fallen_from(was, downgrade, drop))
      }
    }

    invariant every was in @standing[..at] {
      standing.any(kept => kept.due <= was.due and kept.purchase == was.purchase)
    }

    invariant every drop in drops { @explains(drop, downgrade) }

    invariant every rank: Rank {
      total_from(standing, rank)
        == total_from(@standing[..at], rank)
          + if rank <= downgrade.rank { dropped_past(drops, rank) } else { 0 }
    }

    invariant left == 0 or standing.all(kept => kept.rank >= downgrade.rank)
    invariant is_worst_first(standing)
    invariant at == @standing.size or standing.all(kept => kept.rank >= @standing[at].rank)
    invariant every rank: Rank {
      if rank <= downgrade.rank {
        dropped_past(drops, rank) == max(extent.units - left.units - total_from(@standing, rank), 0)
      }
    }

    if left == 0 or parcel.rank >= downgrade.rank {
      standing.push(parcel)
      continue
    }

    proof splits_at(@standing, at)
    prove total(@standing[..at]) == extent.units - left.units
    volume = min(left, parcel.volume)
    ground = downgrade.ground_for(@purchases[parcel.purchase])
    damaged = Parcel { ..parcel, volume }.downgraded(downgrade, ground.party)
    standing.push(damaged)
    if volume < parcel.volume {
      standing.push(Parcel { ..parcel, volume: parcel.volume - volume })
    }

    drops.push(Drop {
      purchase: parcel.purchase,
      from: parcel.rank,
      volume,
      value_lost: parcel.worth - damaged.worth,
      ground,
    })

    left -= volume
  }

  @standing = standing
  drops
}

// The wood before a parcel is all that is worse than it, and none that is better.
proof fn splits_at(parcels: [Parcel], at: Int) {
  require is_worst_first(parcels) and 0 <= at < parcels.size

  spec before = total(parcels[..at])
  claim every rank: Rank {
    if rank <= parcels[at].rank {
      total_from(parcels, rank) >= before + parcels[at].volume.units
    } else {
      total_from(parcels, rank) <= before
    }
  }
}

// Cuts wood of one grade, beginning with what is due first, at the price that it has now.
pub fn Ledger.fell(edit self, volume: Volume, rank: Rank, date: Date) {
  require volume <= @standing_from(rank) - @standing_from(rank + 1)

  claim total_felled(@felled) == total_felled(old @felled) + volume.units
  claim every day: Date {
    felled_on(@felled, day)
      == felled_on(old @felled, day) + if day == date { volume.units } else { 0 }
  }

  claim every from: Rank {
    cut = if from <= rank { volume.units } else { 0 }
    total_from(@standing, from) == total_from(old @standing, from) - cut
      and felled_from(@felled, from) == felled_from(old @felled, from) + cut
  }

  claim @felled.starts_with(old @felled) and @waiting == old @waiting

  claim @has_same_delays(old self, date)

  // Cutting wood changes neither its grade nor its price.
  claim value(@standing) + value_felled(@felled) == value(old @standing) + value_felled(old @felled)
  claim every parcel in @standing { (old @standing).any(was => parcel.is_part_of(was)) }
  claim every cut in @felled[old @felled.size..] {
    cut.date == date
      and cut.parcel.rank == rank
      and (old @standing).any(was => cut.parcel.is_part_of(was))
  }

  var standing = List<Parcel>(), felled = List<Felled>(), left = volume
  for at, parcel in @standing {
    invariant left.units <= total_at(@standing[at..], rank)
    invariant total(standing) + total_felled(felled) == total(@standing[..at])
    invariant every one: Int {
      total_of(standing, one) + felled_of(felled, one) == total_of(@standing[..at], one)
    }

    invariant total_felled(felled) == volume.units - left.units
    invariant every day: Date {
      felled_on(felled, day) == if day == date { total_felled(felled) } else { 0 }
    }

    invariant value(standing) + value_felled(felled) == value(@standing[..at])
    invariant every kept in standing { @standing.any(was => kept.is_part_of(was)) }
    invariant every cut in felled {
      cut.date == date
        and cut.parcel.rank == rank
        and @standing.any(was => cut.parcel.is_part_of(was))
    }

    invariant every was in @standing[..at] {
      standing.any(kept => kept.is_part_of(was)) or felled.any(cut => cut.parcel.is_part_of(was))
    }

    invariant is_worst_first(standing)
    invariant at == @standing.size or standing.all(kept => kept.rank >= @standing[at].rank)
    invariant every from: Rank {
      total_from(standing, from) + felled_from(felled, from) == total_from(@standing[..at], from)
        and felled_from(felled, from) == if from <= rank { total_felled(felled) } else { 0 }
    }

    if left == 0 or parcel.rank != rank {
      standing.push(parcel)
      continue
    }

    taken = min(left, parcel.volume)
    felled.push(Felled { parcel: Parcel { ..parcel, volume: taken }, date })
    if taken < parcel.volume {
      standing.push(Parcel { ..parcel, volume: parcel.volume - taken })
    }

    left -= taken
  }

  @standing = standing
  @felled.append(felled)
}
