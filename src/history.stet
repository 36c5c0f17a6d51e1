// Replays the surveys and harvests of one contracted stand, a day at a time.
import json { Json }
import time { Date }
import ./infestation { Infestation, was_infested }
import ./ledger { Downgrade, Ledger, felled_on, value, value_dropped, value_felled }
import ./problem { Problem }
import ./proofs/lists { lines_of_one }
import ./risk { Ground, Party, Timing }
import ./sale { Harvest, Lot, Sale, SoldStand, Survey, recorded_on }
import ./units { CubicMetres, Price, Rank }

// Wood that was contracted as `grade`, and fell from the grade `from` to the grade `to`.
pub data Loss {
  stand: Text,
  species: Text,
  grade: Text,
  from: Text,
  to: Text,
  volume: CubicMetres,
  value_lost: Price,  // For each cubic metre.
  happened: Date,
  found: Date,
  borne_by: Party,
  ground: Ground,
}

pub Loss is Json

pub spec fn Loss.is_of(self, stand: Str, lot: Lot) -> Bool {
  @stand == stand and @species == lot.species and @grade == lot.grade
}

// What the seller's losses are worth, in thousandths of a cent.
pub spec fn sellers_value(losses: [Loss]) -> Int {
  losses.sum(loss => if loss.borne_by == :seller {
    loss.volume.units * loss.value_lost.units
  } else {
    0
  })
}

pub type LotHistory {
  pub readonly stand: Text,
  pub readonly lot: Lot,
  pub readonly ledger: Ledger,
  pub readonly losses: List<Loss> = [],
}
  claim @ledger.contracted.volume == @lot.volume and @ledger.contracted.price == @lot.price
  claim every loss in @losses { loss.is_of(@stand, @lot) and loss.volume >= 0 }
  // The price has fallen by just the losses that are reported as the seller's.
  claim value(@ledger.standing) + value_felled(@ledger.felled)
    == @lot.volume.units * @lot.price.units - sellers_value(@losses)
  claim every method {
    @stand == old @stand and @lot == old @lot and @ledger.contracted == old @ledger.contracted
  }

pub spec fn are_distinct(lots: [LotHistory]) -> Bool {
  lots.all_distinct(history => (history.stand, history.lot.species, history.lot.grade))
}

// This is the history of a lot in this stand.
pub spec fn LotHistory.follows(self, sale: Sale, stand: SoldStand) -> Bool {
  @stand == stand.name
    and @ledger.contracted.rank == sale.rank(@lot.grade)
    and @was_cut_sound_until_infested(sale)
}

spec fn LotHistory.was_cut_sound_until_infested(self, sale: Sale) -> Bool {
  every cut in @ledger.felled {
    cut.parcel.rank == @ledger.contracted.rank or was_infested(sale.surveys, @stand, cut.date)
  }
}

spec fn LotHistory.has_harvests(self, harvests: [Harvest], days: [Date]) -> Bool {
  every day: Date {
    felled_on(@ledger.felled, day)
      == if days.has(day) { recorded_on(harvests, @lot, day) } else { 0 }
  }
}

// As `follows`, once all the stand's records have been replayed.
pub spec fn LotHistory.is_complete(self, sale: Sale, stand: SoldStand) -> Bool {
  @follows(sale, stand) and every day: Date {
    felled_on(@ledger.felled, day) == recorded_on(sale.harvests_in(@stand), @lot, day)
  }
}

// Each lot of the contract has a history.
pub spec fn cover_contract(lots: [LotHistory], sale: Sale) -> Bool {
  every stand in sale.contract.stands {
    every lot in stand.lots {
      any history in lots { history.lot == lot and history.is_complete(sale, stand) }
    }
  }
}

// The terms for wood that is found damaged on one day.
data Terms { timing: Timing, ground: Ground, salvage_by: Date }

// A survey's finding that `volume` is standing at this grade or a worse one.
data Extent { rank: Rank, volume: CubicMetres }

// Takes a valid sale, and the records of this stand alone. Returns a history for each of its lots.
pub fn replay(
  sale: Sale,
  stand: SoldStand,
  surveys: [Survey],
  harvests: [Harvest],
) -> List<LotHistory> {
  proved require surveys == sale.surveys_of(stand.name) and harvests == sale.harvests_in(stand.name)
  claim if succeeds {
    result.size == stand.lots.size and every at, history in result {
      history.lot == stand.lots[at] and history.is_complete(sale, stand)
    }
  }

  var lots = stand.lots.map(lot => LotHistory {
    stand: stand.name,
    lot,
    ledger: Ledger.new(lot.volume, sale.rank_of(lot.grade), lot.price, stand.cut_by),
  })

  infestation = Infestation.of(surveys)
  surveys_on = surveys.group_by(survey => survey.date)
  harvests_on = harvests.group_by(harvest => harvest.date)
  days = Set.of(surveys_on.keys() + harvests_on.keys()).keys().sorted()
  prove days.all_distinct(day => day)
  prove every harvest in harvests { days.has(harvest.date) }
  for done, day in days {
    invariant lots.size == stand.lots.size
    invariant every at, history in lots {
      history.lot == stand.lots[at]
        and history.follows(sale, stand)
        and history.has_harvests(harvests, days[..done])
    }

    terms = if infestation is some(attack) and attack.began <= day {
      terms_on(day, sale, attack, earliest_deadline(stand, lots))
    } else {
      none
    }

    // Surveys come first. Otherwise wood that was surveyed and then cut on the same day would be
    // downgraded by both records.
    prove every lot in stand.lots {
      every other: Date {
        recorded_on(harvests_on.get(day) else [], lot, other)
          == if other == day { recorded_on(harvests, lot, day) } else { 0 }
      }
    }

    for next, edit lot in lots {
      invariant lots.size == stand.lots.size
      invariant every at, history in lots {
        history.lot == stand.lots[at]
          and history.follows(sale, stand)
          and history.has_harvests(
            harvests,
            if at < next { days[..done + 1] } else { days[..done] },
          )
      }

      if terms is some(today) { lot.apply_surveys(sale, surveys_on.get(day) else [], today) }
      lot.apply_harvests(sale, harvests_on.get(day) else [], terms)
    }
  }

  lots
}

// Lists the losses of every lot, in the order they were found.
pub fn all_losses(lots: [LotHistory]) -> List<Loss> {
  proved require are_distinct(lots)
  claim every history in lots {
    is_permutation(result.filter(loss => loss.is_of(history.stand, history.lot)), history.losses)
  }

  claim every loss in result {
    any history in lots { loss.is_of(history.stand, history.lot) }
  }

  losses = lots.flat_map(history => history.losses)
  spec unsorted = losses
  sorted = losses.sorted_by(loss => loss.found)
  prove every at, history in lots {
    is_permutation(sorted.filter(loss => loss.is_of(history.stand, history.lot)), history.losses)
  } by {
    lines_of_one(lots, at, other => other.losses, loss => loss.is_of(history.stand, history.lot))
    permutation_filter(sorted, unsorted, loss => loss.is_of(history.stand, history.lot))
  }

  sorted
}

fn earliest_deadline(stand: SoldStand, lots: [LotHistory]) -> Date {
  var earliest = stand.cut_by
  for lot in lots {
    for parcel in lot.ledger.standing {
      if parcel.due < earliest { earliest = parcel.due }
    }
  }

  earliest
}

fn terms_on(day: Date, sale: Sale, infestation: Infestation, deadline: Date) -> Terms {
  contract = sale.contract
  timing = Timing { happened: infestation.date_of_loss(day), found: day, deadline }

  // The buyer can't begin to cut before the contract is signed.
  start = if day < contract.signed { contract.signed } else { day }
  Terms {
    timing,
    ground: risk.assign(contract.risk_passes, contract.signed, timing),
    salvage_by: contract.salvage_deadline(start),
  }
}

fn LotHistory.problem(self, record: Str, reason: problem.Reason) -> Problem {
  Problem { subject: "{record}, {@lot.species} {@lot.grade}", reason }
}

fn LotHistory.apply_surveys(edit self, sale: Sale, surveys: [Survey], terms: Terms) {
  claim @ledger.felled == old @ledger.felled

  // With the worst grade first, wood that has fallen two grades is one loss and not two.
  extents = surveys.flat_map(survey => @extents(sale, survey)).sorted_by(extent => -extent.rank)
  for extent in extents {
    if extent.volume > @ledger.standing_from(0) {
      fail @problem("survey of {@stand} on {terms.timing.found}", :more_than_stands)
    }

    @downgrade(sale, extent, terms)
  }
}

fn LotHistory.extents(self, sale: Sale, survey: Survey) -> List<Extent> {
  found = survey.damage
    .filter(damage => damage.species == @lot.species and damage.grade == @lot.grade)
    .sorted_by(damage => -sale.rank_of(damage.now))

  var extents = List<Extent>(), volume: CubicMetres = 0
  for damage in found {
    volume += damage.volume
    extents.push(Extent { rank: sale.rank_of(damage.now), volume })
  }

  extents
}

// `terms` is none while the stand is still healthy.
fn LotHistory.apply_harvests(edit self, sale: Sale, harvests: [Harvest], terms: Terms?) {
  proved require terms is none
    or harvests.all(harvest => was_infested(sale.surveys, @stand, harvest.date))
  proved require @was_cut_sound_until_infested(sale)
  claim @was_cut_sound_until_infested(sale)
  claim if succeeds {
    every day: Date {
      felled_on(@ledger.felled, day)
        == felled_on(old @ledger.felled, day) + recorded_on(harvests, @lot, day)
    }
  }

  // With the best grade first, a worse load can't use up the wood that a better one names.
  loads = harvests
    .filter(harvest => harvest.species == @lot.species and harvest.grade == @lot.grade)
    .map(harvest => (@rank_when_cut(sale, harvest, terms is not none), harvest))
    .sorted_by(((rank, _)) => rank)

  prove every day: Date {
    loads.sum(load => load.1.litres_on(@lot, day)) == recorded_on(harvests, @lot, day)
  }

  for at, (rank, harvest) in loads {
    invariant @was_cut_sound_until_infested(sale)
    invariant every day: Date {
      felled_on(@ledger.felled, day)
        == felled_on(old @ledger.felled, day) + loads[..at].sum(load => load.1.litres_on(@lot, day))
    }

    extent = Extent { rank, volume: @ledger.standing_from(rank + 1) + harvest.volume }
    if extent.volume > @ledger.standing_from(0) {
      fail @problem("harvest in {@stand} on {harvest.date}", :overcut)
    }

    // A harvest can show damage that no survey has seen yet.
    if terms is some(today) { @downgrade(sale, extent, today) }
    @ledger.fell(harvest.volume, rank, harvest.date)
  }
}

fn LotHistory.rank_when_cut(self, sale: Sale, harvest: Harvest, is_infested: Bool) -> Rank {
  // Wood that was cut before the infestation counts as contracted, however it was graded.
  claim if not is_infested { result == @ledger.contracted.rank }

  contracted = @ledger.contracted.rank
  if is_infested and harvest.cut_as is some(grade) {
    max(sale.rank_of(grade), contracted)
  } else {
    contracted
  }
}

fn LotHistory.downgrade(edit self, sale: Sale, extent: Extent, terms: Terms) {
  claim @ledger.felled == old @ledger.felled

  // Only a new loss needs a salvage price.
  if extent.volume <= @ledger.standing_from(extent.rank) { return }

  to = sale.grades[extent.rank]
  salvage_price = sale.salvage_price(@lot.species, to)
    else fail Problem { subject: "{@lot.species} {to}", reason: :no_salvage_price }

  borne_by = terms.ground.party
  downgrade = Downgrade { rank: extent.rank, salvage_price, due: terms.salvage_by, borne_by }
  drops = @ledger.observe(extent.volume, downgrade)
  for at, drop in drops {
    invariant sellers_value(@losses)
      == sellers_value(old @losses)
        + if borne_by == :seller { value_dropped(drops[..at]) } else { 0 }

    record(edit @losses, Loss {
      stand: @stand,
      species: @lot.species,
      grade: @lot.grade,
      from: sale.grades[drop.from],
      to,
      volume: drop.volume,
      value_lost: drop.value_lost,
      happened: terms.timing.happened,
      found: terms.timing.found,
      borne_by,
      ground: terms.ground,
    })
  }
}

// Adds the loss to the last one, if they differ only in volume.
fn record(edit losses: List<Loss>, take loss: Loss) {
  claim sellers_value(losses) == sellers_value(old losses + [old loss])
  claim every kept in losses {
    (old losses).has(kept) or kept == Loss { ..old loss, volume: kept.volume }
  }

  claim if (old losses + [old loss]).all(one => one.volume >= 0) {
    losses.all(one => one.volume >= 0)
  }

  if edit losses.last() is some(last) and last == Loss { ..loss, volume: last.volume } {
    last.volume += loss.volume
  } else {
    losses.push(loss)
  }
}
