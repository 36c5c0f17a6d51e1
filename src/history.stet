// Replays the surveys and harvests of one stand, a day at a time.
import time { Date }
import ./correction { Findings, are_findings, corrected_on, found_on, litres, room }
import ./infestation {
  Infestation, dating_surveys, keeps_whole_days, was_infested, without_old_attacks,
}
import ./lateness {
  Lateness, blame_delays, first_morning, late_this_morning, next_morning, was_late,
}
import ./ledger {
  Downgrade, Ledger, Parcel, dropped_past, felled_from, felled_on, total_from, value, value_dropped,
  value_felled,
}
import ./loss {
  Loss, fallen_to, follows_clause, is_due_on, record, sellers_value, spare_buyer, undelivered,
}
import ./problem { Problem }
import ./proofs/lists { lines_of_one }
import ./purchases { Holding, Purchase, Site, holdings_in, value_bought }
import ./risk { Ground, Timing }
import ./rules
import ./sale { Extension, Harvest, Sale, Survey, WoodName, last_date, recorded_on }
import ./tally { Amount }
import ./units { CubicMetres, Price, Rank }

part proofs/history

pub type LotHistory {
  pub readonly lot: WoodName,
  pub readonly ledger: Ledger,
  pub readonly losses: List<Loss> = [],
  pub readonly owed: List<Amount>,  // For each purchase, what left its grade at the seller's risk.
}
  claim @owed.size == @ledger.purchases.size and every at, owed in @owed {
    owed.wood == @ledger.purchases[at].for_lot and owed.volume >= 0
  }
  claim every loss in @losses {
    loss.is_of(@lot) and loss.volume >= 0 and loss.borne_by == loss.ground.party
  }
  // The price has fallen by just the losses that are reported as the seller's.
  claim value(@ledger.waiting) + value(@ledger.standing) + value_felled(@ledger.felled)
    == value_bought(@ledger.purchases) - sellers_value(@losses)
  claim every method {
    @lot == old @lot
      and @ledger.rank == old @ledger.rank
      and @ledger.purchases == old @ledger.purchases
  }

fn LotHistory.new(sale: Sale, holding: Holding) -> LotHistory {
  proved require sale.grades.all_distinct(grade => grade)
  claim result.holding() == holding and result.fits(sale)
  claim result.losses.is_empty() and result.ledger.felled.is_empty()
  claim result.ledger.waiting.all(parcel => result.ledger.accepted_on(parcel) is not none)

  LotHistory {
    lot: holding.lot,
    ledger: Ledger.new(sale.rank_of(holding.lot.grade), holding.purchases),
    owed: holding.purchases.map(purchase => Amount { wood: purchase.for_lot, volume: 0 }),
  }
}

pub spec fn LotHistory.holding(self) -> Holding {
  Holding { lot: @lot, purchases: @ledger.purchases }
}

// No two of these are histories of the same lot.
pub spec fn are_distinct(lots: [LotHistory]) -> Bool { lots.all_distinct(history => history.lot) }

// The terms for wood that is found damaged on one day.
data Terms { timing: Timing, ground: Ground, salvage_by: Date } where timing.found <= salvage_by

// A survey's finding that `volume` is standing at this grade or a worse one.
data Extent { rank: Rank, volume: CubicMetres }

// Takes a valid sale, and the records of this stand alone. Returns a history for each of its lots.
pub fn replay(
  sale: Sale,
  site: Site,
  surveys: [Survey],
  harvests: [Harvest],
  extensions: [Extension],
) -> List<LotHistory> {
  proved require sale.is_unambiguous() and surveys.all(survey => survey.looks_back())
  proved require surveys == sale.surveys_of(site.name) and harvests == sale.harvests_in(site.name)
  proved require extensions == sale.extensions_of(site.name)
  claim if succeeds { are_complete(result, sale, site) }

  claim if succeeds { blame_delays(sale, result) }

  var lots = site.holdings.map(holding => LotHistory.new(sale, holding))
  prove follow_stand(lots, sale, site)
  prove every history in lots { history.stays_within_latest(sale, []) } by {
    no_loss_is_within_latest(sale, history, [])
  }

  infestation = Infestation.of(without_old_attacks(surveys, sale.contract.signed))
  surveys_on = surveys.group_by(survey => survey.date)
  harvests_on = harvests.group_by(harvest => harvest.date)
  extensions_on = extensions.group_by(one => one.date)
  accepted = site.holdings.flat_map(holding => holding.purchases.filter_map(one => one.accepted))
  spec acceptance_days = accepted
  days =
    each_once_in_order(surveys_on.keys() + harvests_on.keys() + extensions_on.keys() + accepted)
  prove every holding in site.holdings {
    every bought in holding.purchases {
      if bought.accepted is some(day) { days.has(day) }
    }
  } by {
    prove if bought.accepted is some(day) { acceptance_days.has(day) }
  }

  proof correction.groups_are_records(days, surveys_on, harvests_on, sale, site.name)
  findings = correction.findings(sale, site, days, surveys_on, harvests_on)
  proof first_morning(sale, site.name, lots, days)

  var lateness = Lateness()
  for done, day in days {
    invariant have_replayed(lots, sale, site, days[..done])
    invariant every history in lots { history.stays_within_latest(sale, days[..done]) }
    invariant done == days.size or lateness.is_right(sale, site.name, lots, days[done])

    spec morning = lots
    spec before = lateness
    visits = surveys_on.get(day) else []
    loads = harvests_on.get(day) else []
    agreed = extensions_on.get(day) else []
    deadline = lateness.deadline(lots)
    terms = if infestation is some(attack) and attack.began <= day {
      terms_on(sale, Timing { happened: attack.date_of_loss(day, visits), found: day, deadline })
    } else {
      none
    }

    prove every earlier in days[..done] { earlier < day }
    prove loads == sale.harvests_in(site.name).filter(harvest => harvest.date == day)
    prove agreed == sale.extensions_of(site.name).filter(one => one.date == day)
    prove is_one_day(sale, site.name, day, loads, terms) by {
      keeps_whole_days(sale, site.name, day, visits)
    }

    proof late_this_morning(sale, site.name, lots, day, lateness, deadline)
    proof takes_todays_terms(sale, site, lots, day, terms)

    replay_day(edit lots, sale, day, findings, loads, terms)
    lateness.end_day(day, deadline, visits, agreed)

    proof one_more_day(sale, site, morning, lots, days[..done], day, terms)
    proof day_stays_within_latest(sale, site, morning, lots, days[..done], day, terms)
    proof next_morning(sale, site.name, lots, days, done, deadline, before, lateness)
  }

  prove every history in lots { history.is_complete(sale) } by {
    all_days_complete(sale, site.name, history, days)
  }

  lots
}

fn each_once_in_order(days: [Date]) -> List<Date> {
  claim every day in days { result.has(day) }
  claim every at, day in result { result[..at].all(earlier => earlier < day) }

  Set.of(days).keys().sorted()
}

// `findings` has those of each lot. `terms` is none while the stand is still healthy.
fn replay_day(
  edit lots: List<LotHistory>,
  sale: Sale,
  day: Date,
  findings: [Findings],
  harvests: [Harvest],
  terms: Terms?,
) {
  proved require every history in lots {
    history.fits(sale)
      and is_one_day(sale, history.lot.stand, day, harvests, terms)
      and history.may_take(terms)
  }

  proved require findings.size == lots.size
    and every at, history in lots { are_findings(findings[at], sale, history.lot) }

  spec morning = old lots
  claim lots.size == morning.size
  claim if succeeds {
    every at, history in lots {
      history.fits(sale)
        and history.is_evening_of(morning[at], day, harvests, terms)
        and history.ledger.has_admitted(day)
        and (terms is none or history.heeds_surveys(sale, morning[at], day, harvests))
    }
  }

  // Surveys come first. Otherwise wood that was surveyed and then cut on the same day would be
  // downgraded by both records.
  for next, edit lot in lots {
    // The lots that are done have had both their finding and their loads.
    invariant terms is none or every at, history in lots[..next] {
      history.heeds_surveys(sale, morning[at], day, harvests)
    }

    invariant every at, history in lots {
      if at < next {
        history.fits(sale)
          and history.is_evening_of(morning[at], day, harvests, terms)
          and history.ledger.has_admitted(day)
      } else {
        history == morning[at]
      }
    }

    lot.admit(proof_only(sale), day)
    spec admitted = lot
    proof still_takes(morning[next], admitted, day, terms)
    lot.apply_surveys(sale, findings[next], day, terms)
    spec surveyed = lot
    proof still_takes(admitted, surveyed, day, terms)
    lot.apply_harvests(sale, harvests, day, terms)
    proof same_delays_all_day(
      morning[next].ledger,
      admitted.ledger,
      surveyed.ledger,
      lot.ledger,
      day,
    )
    prove if terms is not none { lot.heeds_surveys(sale, morning[next], day, harvests) } by {
      surveys_then_loads(sale, morning[next], surveyed, lot, day, harvests)
    }
  }
}

// Lists the losses of every lot, in the order they were found.
pub fn all_losses(lots: [LotHistory]) -> List<Loss> {
  proved require are_distinct(lots)
  claim every history in lots {
    is_permutation(result.filter(loss => loss.is_of(history.lot)), history.losses)
  }

  claim every loss in result {
    any history in lots { history.losses.has(loss) }
  }

  claim is_permutation(result, lots.flat_map(history => history.losses))
  claim rules.are_in_order(result.map(loss => loss.found))

  losses = lots.flat_map(history => history.losses)
  sorted = losses.sorted_by(loss => loss.found)
  prove every at, history in lots {
    is_permutation(sorted.filter(loss => loss.is_of(history.lot)), history.losses)
  } by {
    lines_of_one(lots, at, other => other.losses, loss => loss.is_of(history.lot))
  }

  sorted
}

fn terms_on(sale: Sale, timing: Timing) -> Terms {
  contract = sale.contract

  // The buyer can't begin to cut before the contract is signed.
  start = if timing.found < contract.signed { contract.signed } else { timing.found }
  Terms {
    timing,
    ground: risk.assign(contract.risk_passes, contract.signed, timing),
    salvage_by: contract.salvage_deadline(start),
  }
}

fn LotHistory.problem(self, record: Str, reason: problem.Reason) -> Problem {
  Problem { subject: "{record}, {@lot.species} {@lot.grade}", reason }
}

fn LotHistory.admit(edit self, sale: ProofOnly<Sale>, day: Date) {
  proved require @fits(sale)
  claim @fits(sale) and @is_evening_of(old self, day, [], none) and @ledger.has_admitted(day)
  claim @losses == old @losses and @ledger.felled == old @ledger.felled
  claim every rank: Rank {
    if rank > @ledger.rank {
      total_from(@ledger.standing, rank) == total_from(old @ledger.standing, rank)
    }
  }

  @ledger.admit(day)
}

fn LotHistory.apply_surveys(edit self, sale: Sale, findings: Findings, day: Date, terms: Terms?) {
  proved require @fits(sale) and @may_take(terms) and are_findings(findings, sale, @lot)
  proved require if terms is some(today) {
    today.timing.found == day and today.fit(sale, @lot.stand)
  }

  claim if succeeds { @fits(sale) and @undoes_nothing_of(old self) }
  claim if succeeds and terms is not none {
    every rank: Rank {
      if rank > @ledger.rank {
        total_from(@ledger.standing, rank) == (old self).once_surveyed(sale, day, rank)
      }
    }
  }

  claim @ledger.felled == old @ledger.felled and @ledger.waiting == old @ledger.waiting
  claim @ledger.has_same_delays(old @ledger, day) and are_judged_on(terms, @losses, old @losses)

  finding = findings.get(day) else return
  if finding.reported > @ledger.standing_from(0) {
    fail @problem("survey of {@lot.stand} on {day}", :more_than_stands)
  }

  today = terms else return
  corrected = finding.corrected
  proof correction.is_a_finding(sale, @lot, day, corrected)

  // With the worst grade first, wood that has fallen two grades is one loss and not two.
  var worse: CubicMetres = 0
  for rank in reverse @ledger.rank + 1..corrected.size {
    invariant @is_accounted_for(sale)
      and @may_take(terms)
      and worse.units == litres(corrected, rank)
    invariant every from: Rank {
      before = total_from(old @ledger.standing, from)
      total_from(@ledger.standing, from) == max(before, litres(corrected, max(from, rank)))
    }

    if corrected[rank] > worse {
      @downgrade(sale, Extent { rank, volume: corrected[rank] }, today)
    }

    worse = corrected[rank]
  }
}

fn LotHistory.apply_harvests(edit self, sale: Sale, harvests: [Harvest], day: Date, terms: Terms?) {
  proved require @fits(sale)
    and @may_take(terms)
    and harvests.all(harvest => harvest.date == day and sale.harvests_in(@lot.stand).has(harvest))
  proved require if terms is some(today) {
    today.timing.found == day and today.fit(sale, @lot.stand)
  }

  claim if succeeds {
    @fits(sale) and @is_evening_of(old self, day, harvests, terms)
  }

  claim if succeeds and terms is not none { @is_cleared_by(sale, old self, harvests) }

  // With the best grade first, a worse load can't use up the wood that a better one names.
  loads = harvests
    .filter(harvest => harvest.species == @lot.species and harvest.grade == @lot.grade)
    .map(harvest => (@rank_when_cut(sale, harvest, terms is not none), harvest))
    .sorted_by(((rank, _)) => rank)

  prove every date: Date {
    loads.sum(load => load.1.litres_on(@lot, date)) == recorded_on(harvests, @lot, date)
  }

  spec in_order = loads.map(load => load.1)
  prove every date: Date {
    recorded_on(in_order, @lot, date) == recorded_on(harvests, @lot, date)
  }

  prove every from: Rank {
    sale.loaded_from(in_order, @lot, from) == sale.loaded_from(harvests, @lot, from)
  }

  for at, (rank, harvest) in loads {
    invariant @fits(sale) and @is_evening_of(old self, day, in_order[..at], terms)
    invariant @may_take(terms)
    invariant terms is none or @is_cleared_by(sale, old self, in_order[..at])

    spec before = self
    @apply_load(sale, harvest, rank, terms)
    proof still_takes(before, self, day, terms)
    proof one_more_load(old self, before, self, day, in_order[..at], harvest, terms)
    prove if terms is not none { @is_cleared_by(sale, old self, in_order[..at] + [harvest]) } by {
      load_clears(sale, old self, before, self, in_order[..at], harvest, rank)
    }
  }
}

fn LotHistory.apply_load(edit self, sale: Sale, harvest: Harvest, rank: Rank, terms: Terms?) {
  proved require @fits(sale) and harvest.species == @lot.species and harvest.grade == @lot.grade
  proved require @may_be_cut_as(sale, rank, harvest.date) and @may_take(terms)
  proved require if terms is some(today) {
    today.timing.found == harvest.date and today.fit(sale, @lot.stand)
  }

  claim if succeeds {
    @fits(sale) and @is_evening_of(old self, harvest.date, [harvest], terms)
  }

  claim if succeeds { @has_given_up(old self, harvest.volume.units, rank) }

  extent = Extent { rank, volume: @ledger.standing_from(rank + 1) + harvest.volume }
  if extent.volume > @ledger.standing_from(0) {
    fail @problem("harvest in {@lot.stand} on {harvest.date}", :overcut)
  }

  // A harvest can show damage that no survey has seen yet.
  if terms is some(today) { @downgrade(sale, extent, today) }
  @ledger.fell(harvest.volume, rank, harvest.date)

  // That damage leaves with the load, so a harvest never adds to what is standing at any grade.
  prove every from: Rank {
    total_from(@ledger.standing, from) <= total_from(old @ledger.standing, from)
  }
}

fn LotHistory.rank_when_cut(self, sale: Sale, harvest: Harvest, is_infested: Bool) -> Rank {
  // Wood that was cut before the infestation counts as contracted, however it was graded.
  claim if not is_infested { result == @ledger.rank }

  contracted = @ledger.rank
  if is_infested and harvest.cut_as is some(grade) {
    max(sale.rank_of(grade), contracted)
  } else {
    contracted
  }
}

fn LotHistory.downgrade(edit self, sale: Sale, extent: Extent, terms: Terms) {
  proved require @is_accounted_for(sale) and terms.fit(sale, @lot.stand) and @may_take(terms)
  claim if succeeds { @is_accounted_for(sale) }
  claim if succeeds {
    every rank: Rank {
      before = total_from(old @ledger.standing, rank)
      total_from(@ledger.standing, rank)
        == if rank <= extent.rank { max(extent.volume.units, before) } else { before }
    }
  }

  claim @ledger.felled == old @ledger.felled and @ledger.waiting == old @ledger.waiting
  claim @ledger.has_same_delays(old @ledger, terms.timing.found)
    and are_judged_on(terms, @losses, old @losses)

  // Only a new loss needs a salvage price.
  if extent.volume <= @ledger.standing_from(extent.rank) { return }

  to = sale.grades[extent.rank]
  salvage_price = sale.salvage_price(@lot.species, to)
    else fail Problem { subject: "{@lot.species} {to}", reason: :no_salvage_price }

  downgrade = Downgrade {
    rank: extent.rank,
    salvage_price,
    due: terms.salvage_by,
    happened: terms.timing.happened,
    ground: terms.ground,
  }

  drops = @ledger.observe(extent.volume, downgrade)
  prove every rank, grade in sale.grades { sale.rank(grade) == rank }
  for at, drop in drops {
    invariant every was in old @losses { @losses.any(loss => loss.found == was.found) }
    invariant at == 0 or @losses.any(loss => loss.found == terms.timing.found)
    invariant every loss in @losses { loss.is_fairly_assigned(sale, @ledger.purchases) }

    invariant every rank: Rank {
      fallen_to(sale, @losses, rank)
        == fallen_to(sale, old @losses, rank)
          + if rank <= extent.rank { dropped_past(drops[..at], rank) } else { 0 }
    }

    invariant every bought in @ledger.purchases {
      if spare_buyer(@losses, bought) { spare_buyer(old @losses, bought) }
    }

    invariant every done in drops[..at] {
      done.ground.party == :seller or not spare_buyer(@losses, @ledger.purchases[done.purchase])
    }

    invariant are_judged_on(terms, @losses, old @losses)
    invariant sellers_value(@losses) == sellers_value(old @losses) + value_dropped(drops[..at])

    invariant @owed.sum(owed => owed.volume.units) == undelivered(@losses)

    borne_by = drop.ground.party

    // Wood is owed when it leaves its lot's grade, and not again if it decays further.
    if borne_by == :seller and drop.from == @ledger.rank {
      @owed[drop.purchase].volume += drop.volume
    }

    record(edit @losses, Loss {
      stand: @lot.stand,
      species: @lot.species,
      grade: @lot.grade,
      from: sale.grades[drop.from],
      to,
      volume: drop.volume,
      value_lost: drop.value_lost,
      happened: terms.timing.happened,
      found: terms.timing.found,
      borne_by,
      ground: drop.ground,
    })
  }
}
