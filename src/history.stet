// Keeps the books of one lot: what its surveys and loads do to its wood, and the losses they show.
import time { Date }
import ./correction { Findings, are_findings, corrected_on, found_on, litres, room }
import ./infestation { dating_surveys, was_infested }
import ./ledger {
  Downgrade, Ledger, Parcel, dropped_past, felled_from, felled_on, total_from, value, value_dropped,
  value_felled,
}
import ./loss {
  Loss, fallen_to, follows_clause, is_due_on, record, sellers_value, spare_buyer, undelivered,
}
import ./problem { Problem }
import ./proofs/lists { lines_of_one }
import ./purchases { Holding, value_bought }
import ./risk { Ground, Timing }
import ./rules
import ./sale { Harvest, Sale, WoodName, last_date, recorded_on }
import ./tally { Amount }
import ./units { CubicMetres, Rank }

part proofs/history

pub type LotHistory {
  pub readonly lot: WoodName,
  pub readonly ledger: Ledger,
  pub readonly losses: List<Loss> = [],
  pub readonly owed: List<Amount>,  // For each purchase, what left its grade at the seller's risk.
}
  claim @owed.size == @ledger.purchases.size and every at, owed in @owed {
    owed.wood == @ledger.purchases[at].for_lot and owed.volume >= 0
  }
  claim every loss in @losses {
    loss.is_of(@lot) and loss.volume >= 0 and loss.borne_by == loss.ground.party
  }
  // The price has fallen by just the losses that are reported as the seller's.
  claim value(@ledger.waiting) + value(@ledger.standing) + value_felled(@ledger.felled)
    == value_bought(@ledger.purchases) - sellers_value(@losses)
  claim every method {
    @lot == old @lot
      and @ledger.rank == old @ledger.rank
      and @ledger.purchases == old @ledger.purchases
  }

pub fn LotHistory.new(sale: Sale, holding: Holding) -> LotHistory {
  proved require sale.grades.all_distinct(grade => grade)
  claim result.holding() == holding and result.fits(sale)
  claim result.losses.is_empty() and result.ledger.felled.is_empty()
  claim result.ledger.waiting.all(parcel => result.ledger.accepted_on(parcel) is not none)

  LotHistory {
    lot: holding.lot,
    ledger: Ledger.new(sale.rank_of(holding.lot.grade), holding.purchases),
    owed: holding.purchases.map(purchase => Amount { wood: purchase.for_lot, volume: 0 }),
  }
}

pub spec fn LotHistory.holding(self) -> Holding {
  Holding { lot: @lot, purchases: @ledger.purchases }
}

// No two of these are histories of the same lot.
pub spec fn are_distinct(lots: [LotHistory]) -> Bool { lots.all_distinct(history => history.lot) }

// The terms for wood that is found damaged on one day.
pub data Terms { timing: Timing, ground: Ground, salvage_by: Date } where timing.found <= salvage_by

// A survey's finding that `volume` is standing at this grade or a worse one.
data Extent { rank: Rank, volume: CubicMetres }

// Takes all the stand's harvests of the day. `terms` is none while the stand is still healthy.
pub fn LotHistory.apply_day(
  edit self,
  sale: Sale,
  day: Date,
  findings: Findings,
  harvests: [Harvest],
  terms: Terms?,
) {
  proved require @fits(sale) and @may_take(terms) and are_findings(findings, sale, @lot)
  proved require is_one_day(sale, @lot.stand, day, harvests, terms)
  claim if succeeds {
    @fits(sale) and @is_evening_of(old self, day, harvests, terms) and @ledger.has_admitted(day)
  }

  claim if succeeds and terms is not none { @heeds_surveys(sale, old self, day, harvests) }

  @admit(proof_only(sale), day)
  spec admitted = self
  proof still_takes(old self, admitted, day, terms)

  // Surveys come first. Otherwise wood that was surveyed and then cut on the same day would be
  // downgraded by both records.
  @apply_surveys(sale, findings, day, terms)
  spec surveyed = self
  proof still_takes(admitted, surveyed, day, terms)

  @apply_harvests(sale, harvests, day, terms)
  proof same_delays_all_day(old @ledger, admitted.ledger, surveyed.ledger, @ledger, day)
  prove if terms is not none { @heeds_surveys(sale, old self, day, harvests) } by {
    surveys_then_loads(sale, old self, surveyed, self, day, harvests)
  }
}

fn LotHistory.problem(self, record: Str, reason: problem.Reason) -> Problem {
  Problem { subject: "{record}, {@lot.species} {@lot.grade}", reason }
}

fn LotHistory.admit(edit self, sale: ProofOnly<Sale>, day: Date) {
  proved require @fits(sale)
  claim @fits(sale) and @is_evening_of(old self, day, [], none) and @ledger.has_admitted(day)
  claim @losses == old @losses and @ledger.felled == old @ledger.felled
  claim every rank: Rank {
    if rank > @ledger.rank {
      total_from(@ledger.standing, rank) == total_from(old @ledger.standing, rank)
    }
  }

  @ledger.admit(day)
}

fn LotHistory.apply_surveys(edit self, sale: Sale, findings: Findings, day: Date, terms: Terms?) {
  proved require @fits(sale) and @may_take(terms) and are_findings(findings, sale, @lot)
  proved require if terms is some(today) {
    today.timing.found == day and today.fit(sale, @lot.stand)
  }

  claim if succeeds { @fits(sale) and @undoes_nothing_of(old self) }
  claim if succeeds and terms is not none {
    every rank: Rank {
      if rank > @ledger.rank {
        total_from(@ledger.standing, rank) == (old self).once_surveyed(sale, day, rank)
      }
    }
  }

  claim @ledger.felled == old @ledger.felled and @ledger.waiting == old @ledger.waiting
  claim @ledger.has_same_delays(old @ledger, day) and are_judged_on(terms, @losses, old @losses)

  finding = findings.get(day) else return
  if finding.reported > @ledger.standing_from(0) {
    fail @problem("survey of {@lot.stand} on {day}", :more_than_stands)
  }

  today = terms else return
  corrected = finding.corrected
  proof correction.is_a_finding(sale, @lot, day, corrected)

  // With the worst grade first, wood that has fallen two grades is one loss and not two.
  var worse: CubicMetres = 0
  for rank in reverse @ledger.rank + 1..corrected.size {
    invariant @is_accounted_for(sale)
      and @may_take(terms)
      and worse.units == litres(corrected, rank)
    invariant every from: Rank {
      before = total_from(old @ledger.standing, from)
      total_from(@ledger.standing, from) == max(before, litres(corrected, max(from, rank)))
    }

    if corrected[rank] > worse {
      @downgrade(sale, Extent { rank, volume: corrected[rank] }, today)
    }

    worse = corrected[rank]
  }
}

fn LotHistory.apply_harvests(edit self, sale: Sale, harvests: [Harvest], day: Date, terms: Terms?) {
  proved require @fits(sale)
    and @may_take(terms)
    and harvests.all(harvest => harvest.date == day and sale.harvests_in(@lot.stand).has(harvest))
  proved require if terms is some(today) {
    today.timing.found == day and today.fit(sale, @lot.stand)
  }

  claim if succeeds {
    @fits(sale) and @is_evening_of(old self, day, harvests, terms)
  }

  claim if succeeds and terms is not none { @is_cleared_by(sale, old self, harvests) }

  // With the best grade first, a worse load can't use up the wood that a better one names.
  loads = harvests
    .filter(harvest => harvest.species == @lot.species and harvest.grade == @lot.grade)
    .map(harvest => (@rank_when_cut(sale, harvest, terms is not none), harvest))
    .sorted_by(((rank, _)) => rank)

  prove every date: Date {
    loads.sum(load => load.1.litres_on(@lot, date)) == recorded_on(harvests, @lot, date)
  }

  spec in_order = loads.map(load => load.1)
  prove every date: Date {
    recorded_on(in_order, @lot, date) == recorded_on(harvests, @lot, date)
  }

  prove every from: Rank {
    sale.loaded_from(in_order, @lot, from) == sale.loaded_from(harvests, @lot, from)
  }

  for at, (rank, harvest) in loads {
    invariant @fits(sale) and @is_evening_of(old self, day, in_order[..at], terms)
    invariant @may_take(terms)
    invariant terms is none or @is_cleared_by(sale, old self, in_order[..at])

    spec before = self
    @apply_load(sale, harvest, rank, terms)
    proof still_takes(before, self, day, terms)
    proof one_more_load(old self, before, self, day, in_order[..at], harvest, terms)
    prove if terms is not none { @is_cleared_by(sale, old self, in_order[..at] + [harvest]) } by {
      load_clears(sale, old self, before, self, in_order[..at], harvest, rank)
    }
  }
}

fn LotHistory.apply_load(edit self, sale: Sale, harvest: Harvest, rank: Rank, terms: Terms?) {
  proved require @fits(sale) and harvest.species == @lot.species and harvest.grade == @lot.grade
  proved require @may_be_cut_as(sale, rank, harvest.date) and @may_take(terms)
  proved require if terms is some(today) {
    today.timing.found == harvest.date and today.fit(sale, @lot.stand)
  }

  claim if succeeds {
    @fits(sale) and @is_evening_of(old self, harvest.date, [harvest], terms)
  }

  claim if succeeds { @has_given_up(old self, harvest.volume.units, rank) }

  extent = Extent { rank, volume: @ledger.standing_from(rank + 1) + harvest.volume }
  if extent.volume > @ledger.standing_from(0) {
    fail @problem("harvest in {@lot.stand} on {harvest.date}", :overcut)
  }

  // A harvest can show damage that no survey has seen yet.
  if terms is some(today) { @downgrade(sale, extent, today) }
  @ledger.fell(harvest.volume, rank, harvest.date)

  // That damage leaves with the load, so a harvest never adds to what is standing at any grade.
  prove every from: Rank {
    total_from(@ledger.standing, from) <= total_from(old @ledger.standing, from)
  }
}

fn LotHistory.rank_when_cut(self, sale: Sale, harvest: Harvest, is_infested: Bool) -> Rank {
  // Wood that was cut before the infestation counts as sound, however it was graded.
  claim if not is_infested { result == @ledger.rank }

  sound = @ledger.rank
  if is_infested and harvest.cut_as is some(grade) {
    max(sale.rank_of(grade), sound)
  } else {
    sound
  }
}

fn LotHistory.downgrade(edit self, sale: Sale, extent: Extent, terms: Terms) {
  proved require @is_accounted_for(sale) and terms.fit(sale, @lot.stand) and @may_take(terms)
  claim if succeeds { @is_accounted_for(sale) }
  claim if succeeds {
    every rank: Rank {
      before = total_from(old @ledger.standing, rank)
      total_from(@ledger.standing, rank)
        == if rank <= extent.rank { max(extent.volume.units, before) } else { before }
    }
  }

  claim @ledger.felled == old @ledger.felled and @ledger.waiting == old @ledger.waiting
  claim @ledger.has_same_delays(old @ledger, terms.timing.found)
    and are_judged_on(terms, @losses, old @losses)

  // Only a new loss needs a salvage price.
  if extent.volume <= @ledger.standing_from(extent.rank) { return }

  to = sale.grades[extent.rank]
  salvage_price = sale.salvage_price(@lot.species, to)
    else fail Problem { subject: "{@lot.species} {to}", reason: :no_salvage_price }

  downgrade = Downgrade {
    rank: extent.rank,
    salvage_price,
    due: terms.salvage_by,
    happened: terms.timing.happened,
    ground: terms.ground,
  }

  drops = @ledger.observe(extent.volume, downgrade)
  prove every rank, grade in sale.grades { sale.rank(grade) == rank }
  for at, drop in drops {
    invariant every was in old @losses { @losses.any(loss => loss.found == was.found) }
    invariant at == 0 or @losses.any(loss => loss.found == terms.timing.found)
    invariant every loss in @losses { loss.is_fairly_assigned(sale, @ledger.purchases) }

    invariant every rank: Rank {
      fallen_to(sale, @losses, rank)
        == fallen_to(sale, old @losses, rank)
          + if rank <= extent.rank { dropped_past(drops[..at], rank) } else { 0 }
    }

    invariant every bought in @ledger.purchases {
      if spare_buyer(@losses, bought) { spare_buyer(old @losses, bought) }
    }

    invariant every done in drops[..at] {
      done.ground.party == :seller or not spare_buyer(@losses, @ledger.purchases[done.purchase])
    }

    invariant are_judged_on(terms, @losses, old @losses)
    invariant sellers_value(@losses) == sellers_value(old @losses) + value_dropped(drops[..at])

    invariant @owed.sum(owed => owed.volume.units) == undelivered(@losses)

    borne_by = drop.ground.party

    // Wood is owed when it leaves its lot's grade, and not again if it decays further.
    if borne_by == :seller and drop.from == @ledger.rank {
      @owed[drop.purchase].volume += drop.volume
    }

    record(edit @losses, Loss {
      stand: @lot.stand,
      species: @lot.species,
      grade: @lot.grade,
      from: sale.grades[drop.from],
      to,
      volume: drop.volume,
      value_lost: drop.value_lost,
      happened: terms.timing.happened,
      found: terms.timing.found,
      borne_by,
      ground: drop.ground,
    })
  }
}

// Lists the losses of every lot, in the order they were found.
pub fn all_losses(lots: [LotHistory]) -> List<Loss> {
  proved require are_distinct(lots)
  claim every history in lots {
    is_permutation(result.filter(loss => loss.is_of(history.lot)), history.losses)
  }

  claim every loss in result {
    any history in lots { history.losses.has(loss) }
  }

  claim is_permutation(result, lots.flat_map(history => history.losses))
  claim rules.are_in_order(result.map(loss => loss.found))

  losses = lots.flat_map(history => history.losses)
  sorted = losses.sorted_by(loss => loss.found)
  prove every at, history in lots {
    is_permutation(sorted.filter(loss => loss.is_of(history.lot)), history.losses)
  } by {
    lines_of_one(lots, at, other => other.losses, loss => loss.is_of(history.lot))
  }

  sorted
}
