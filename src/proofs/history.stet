// What is known of a lot's history, and why each survey and each load keeps it true.
part of history

// The sale accounts for the state of the lot's wood. Every survey and harvest keeps this true.
pub spec fn LotHistory.fits(self, sale: Sale) -> Bool {
  @is_accounted_for(sale)
    and @ledger.felled.all(cut => @may_be_cut_as(sale, cut.parcel.rank, cut.date))
    and @stays_within_surveys(sale)
}

// The part of `fits` that also holds between downgrading a load and cutting it.
spec fn LotHistory.is_accounted_for(self, sale: Sale) -> Bool {
  sale.grades.all_distinct(grade => grade)
    and @ledger.rank == sale.rank(@lot.grade)
    and @has_one_loss_per_fall(sale)
    and @owed.sum(owed => owed.volume.units) == undelivered(@losses)
    and @ledger.standing.all(parcel => @has_right_deadline(sale, parcel))
    and @ledger.felled.all(cut => @has_right_deadline(sale, cut.parcel))
    and @losses.all(loss => loss.is_fairly_assigned(sale, @ledger.purchases))
    and @ledger.standing.all(parcel => @has_fair_worth(sale, parcel))
    and @ledger.felled.all(cut => @has_fair_worth(sale, cut.parcel))
    and @ledger.standing.all(parcel => @has_repriced(sale, parcel))
    and @ledger.felled.all(cut => @has_repriced(sale, cut.parcel))
}

spec fn LotHistory.has_fair_worth(self, sale: Sale, parcel: Parcel) -> Bool {
  bought = @ledger.purchases.get(parcel.purchase) else return false
  sale.pays_for_salvage(parcel.worth, bought.price, @lot, parcel.rank)
}

// Rule 7. Unless the buyer bore a loss for a delay, or one dated from this wood's own acceptance
// on, it costs only what it's now worth.
spec fn LotHistory.has_repriced(self, sale: Sale, parcel: Parcel) -> Bool {
  bought = @ledger.purchases.get(parcel.purchase) else return false
  sale.is_marked_down(parcel.worth, @lot, parcel.rank)
    and if spare_buyer(@losses, bought) { parcel.price == parcel.worth }
}

spec fn LotHistory.has_one_loss_per_fall(self, sale: Sale) -> Bool {
  every rank: Rank {
    if rank > @ledger.rank { fallen_to(sale, @losses, rank) == @reached(rank) }
  }
}

spec fn LotHistory.stays_within_surveys(self, sale: Sale) -> Bool {
  every rank: Rank {
    if rank > @ledger.rank {
      sale.has_surveyed(total_from(@ledger.standing, rank), @lot, rank)
    }
  }
}

spec fn LotHistory.has_right_deadline(self, sale: Sale, parcel: Parcel) -> Bool {
  bought = @ledger.purchases.get(parcel.purchase) else return false
  is_due_on(parcel.due, parcel.rank == @ledger.rank, sale.contract, bought.cut_by, @losses, none)
}

spec fn Terms.fit(self, sale: Sale, stand: Str) -> Bool {
  follows_clause(sale, stand, @timing.happened, @timing.found, @ground, none)
    and @salvage_by.day_number()
      == min(sale.contract.salvage_ends(@timing.found), last_date.day_number())
}

// Terms that blame no delay aren't given to a lot with wood that is overdue even if it's extended.
pub spec fn LotHistory.may_take(self, terms: Terms?) -> Bool {
  if terms is some(today) {
    today.ground == :missed_deadline or not @ledger.was_overdue(today.timing.found, true)
  }
}

// The litres that have this grade or a worse one, whether they are standing or cut.
spec fn LotHistory.reached(self, rank: Rank) -> Int {
  total_from(@ledger.standing, rank) + felled_from(@ledger.felled, rank)
}

// At least as much wood has reached each lower grade as that day's surveys count for.
spec fn LotHistory.counts(self, sale: Sale, day: Date) -> Bool {
  every rank: Rank {
    if rank > @ledger.rank { corrected_on(sale, @lot, day, rank) <= @reached(rank) }
  }
}

// The litres at this grade or a worse one that the day's surveys leave standing.
spec fn LotHistory.once_surveyed(self, sale: Sale, day: Date, rank: Rank) -> Int {
  max(total_from(@ledger.standing, rank), corrected_on(sale, @lot, day, rank))
}

// A load of this rank takes damaged wood first, but leaves what is worse than itself.
spec fn LotHistory.has_given_up(self, before: LotHistory, cut: Int, rank: Rank) -> Bool {
  every from: Rank {
    any worse: Rank {
      worse >= from and @has_left(before, if worse <= rank { cut } else { 0 }, from, worse)
    }
  }
}

spec fn LotHistory.has_left(self, before: LotHistory, cut: Int, rank: Rank, worse: Rank) -> Bool {
  total_from(@ledger.standing, rank) + cut <= total_from(before.ledger.standing, worse)
}

// The damage at each grade is no more than the loads leave of that grade, or of some worse one.
spec fn LotHistory.is_cleared_by(self, sale: Sale, before: LotHistory, loads: [Harvest]) -> Bool {
  every rank: Rank {
    left = total_from(@ledger.standing, rank)
    left == 0 or any worse: Rank {
      worse >= rank and @has_left(before, sale.loaded_from(loads, @lot, worse), rank, worse)
    }
  }
}

// The day's surveys count in full, and leave no more than that once its loads are gone.
pub spec fn LotHistory.heeds_surveys(
  self,
  sale: Sale,
  morning: LotHistory,
  day: Date,
  loads: [Harvest],
) -> Bool {
  opaque

  @counts(sale, day) and every rank: Rank {
    left = total_from(@ledger.standing, rank)
    rank <= @ledger.rank or left == 0 or any worse: Rank {
      worse >= rank
        and left + sale.loaded_from(loads, @lot, worse) <= morning.once_surveyed(sale, day, worse)
    }
  }
}

// Once these days are done, the loads still to come leave no more than the latest survey finds.
pub spec fn LotHistory.stays_within_latest(self, sale: Sale, days: [Date]) -> Bool {
  opaque

  every survey in sale.surveys_of(@lot.stand) {
    every rank: Rank {
      if sale.is_latest(survey, @lot) and rank > @ledger.rank {
        total_from(@ledger.standing, rank) <= room(sale, @lot, days, survey.date, rank)
      }
    }
  }
}

pub spec fn LotHistory.undoes_nothing_of(self, before: LotHistory) -> Bool {
  every rank: Rank { @reached(rank) >= before.reached(rank) }
}

spec fn LotHistory.may_be_cut_as(self, sale: Sale, rank: Rank, day: Date) -> Bool {
  rank == @ledger.rank or (was_infested(sale, @lot.stand, day) and sale.has_load(@lot, day, rank))
}

// As `fits`, once all the stand's records have been replayed.
pub spec fn LotHistory.is_complete(self, sale: Sale) -> Bool {
  opaque

  @fits(sale)
    and @ledger.waiting.size == 0
    and dating_surveys(sale, @lot.stand).all(survey => @counts(sale, survey.date))
    and @matches_latest(sale)
    and every day: Date {
      felled_on(@ledger.felled, day) == recorded_on(sale.harvests_in(@lot.stand), @lot, day)
    }
}

spec fn LotHistory.matches_latest(self, sale: Sale) -> Bool {
  every survey in sale.surveys_of(@lot.stand) {
    every rank: Rank {
      if sale.is_latest(survey, @lot) and rank > @ledger.rank {
        total_from(@ledger.standing, rank) <= found_on(sale, @lot, survey.date, rank)
      }
    }
  }
}

pub spec fn LotHistory.counts_surveys_on(self, days: [Date], sale: Sale) -> Bool {
  every day in days {
    if was_infested(sale, @lot.stand, day) { @counts(sale, day) }
  }
}

// These are the stand's harvests for the day, and terms that suit its surveys.
pub spec fn is_one_day(
  sale: Sale,
  stand: Str,
  day: Date,
  harvests: [Harvest],
  terms: Terms?,
) -> Bool {
  harvests == sale.harvests_in(stand).filter(harvest => harvest.date == day)
    and if terms is some(today) {
      today.timing.found == day and today.fit(sale, stand)
    } else {
      not was_infested(sale, stand, day)
    }
}

// The history has all the harvests of these days, and nothing from any other day.
pub spec fn LotHistory.covers(self, days: [Date], harvests: [Harvest]) -> Bool {
  @losses.all(loss => days.has(loss.found))
    and @ledger.waiting.all(
      parcel => @ledger.accepted_on(parcel) is some(day) and not days.has(day)
    )
    and @ledger.felled.all(cut => days.has(cut.date))
    and every day: Date {
      felled_on(@ledger.felled, day)
        == if days.has(day) { recorded_on(harvests, @lot, day) } else { 0 }
    }
}

// This is what one day's records make of the lot as it was that morning.
pub spec fn LotHistory.is_evening_of(
  self,
  morning: LotHistory,
  day: Date,
  harvests: [Harvest],
  terms: Terms?,
) -> Bool {
  @holding() == morning.holding()
    and @undoes_nothing_of(morning)
    and @ledger.waiting.all(parcel => morning.ledger.waiting.has(parcel))
    and @ledger.has_same_delays(morning.ledger, day)
    and are_judged_on(terms, @losses, morning.losses)
    and @ledger.felled.all(cut => cut.date == day or morning.ledger.felled.has(cut))
    and morning.ledger.felled.all(cut => @ledger.felled.has(cut))
    and every date: Date {
      felled_on(@ledger.felled, date)
        == felled_on(morning.ledger.felled, date) + recorded_on(harvests, @lot, date)
    }
}

// Each loss was judged before, or else on these terms.
spec fn are_judged_on(terms: Terms?, losses: [Loss], before: [Loss]) -> Bool {
  every loss in losses {
    before.any(was => was.found == loss.found and was.ground == loss.ground)
      or (terms is some(today)
        and today.timing.found == loss.found
        and (today.ground == :missed_deadline) == (loss.ground == :missed_deadline))
  }
}

proof fn still_takes(before: LotHistory, after: LotHistory, day: Date, terms: Terms?) {
  require before.may_take(terms) and after.ledger.has_same_delays(before.ledger, day)
  require if terms is some(today) { today.timing.found == day }
  claim after.may_take(terms)
}

proof fn same_delays_all_day(
  morning: Ledger,
  admitted: Ledger,
  surveyed: Ledger,
  evening: Ledger,
  day: Date,
) {
  require admitted.has_same_delays(morning, day) and surveyed.has_same_delays(admitted, day)
  require evening.has_same_delays(surveyed, day)
  claim evening.has_same_delays(morning, day)
}

pub proof fn day_is_covered(
  morning: LotHistory,
  history: LotHistory,
  days: [Date],
  day: Date,
  harvests: [Harvest],
  terms: Terms?,
) {
  spec todays = harvests.filter(harvest => harvest.date == day)

  require morning.covers(days, harvests) and not days.has(day)
  require history.is_evening_of(morning, day, todays, terms) and history.ledger.has_admitted(day)
  require if terms is some(today) { today.timing.found == day }

  claim history.covers(days + [day], harvests)

  prove every date: Date {
    recorded_on(todays, history.lot, date)
      == if date == day { recorded_on(harvests, history.lot, day) } else { 0 }
  } by {
    filter_sum(
      harvests,
      harvest => harvest.date == day,
      harvest => harvest.litres_on(history.lot, date),
    )
  }
}

proof fn one_more_load(
  morning: LotHistory,
  before: LotHistory,
  after: LotHistory,
  day: Date,
  earlier: [Harvest],
  load: Harvest,
  terms: Terms?,
) {
  require before.is_evening_of(morning, day, earlier, terms)
  require after.is_evening_of(before, day, [load], terms)
  claim after.is_evening_of(morning, day, earlier + [load], terms)
}

proof fn load_clears(
  sale: Sale,
  morning: LotHistory,
  before: LotHistory,
  after: LotHistory,
  earlier: [Harvest],
  load: Harvest,
  rank: Rank,
) {
  require after.lot == before.lot and before.is_cleared_by(sale, morning, earlier)
  require after.has_given_up(before, load.volume.units, rank)
  require if load.cut_as is some(grade) { sale.rank(grade) <= rank }
  claim after.is_cleared_by(sale, morning, earlier + [load])

  prove every worse: Rank {
    sale.loaded_from(earlier + [load], after.lot, worse)
      <= sale.loaded_from(earlier, after.lot, worse)
        + if worse <= rank { load.volume.units } else { 0 }
  }

  prove every from: Rank {
    every between: Rank {
      every worse: Rank {
        if between <= worse
            and after.has_left(
              before,
              if between <= rank { load.volume.units } else { 0 },
              from,
              between,
            )
            and before.has_left(
              morning,
              sale.loaded_from(earlier, after.lot, worse),
              between,
              worse,
            ) {
          after.has_left(morning, sale.loaded_from(earlier + [load], after.lot, worse), from, worse)
        }
      }
    }
  }
}

proof fn surveys_then_loads(
  sale: Sale,
  morning: LotHistory,
  surveyed: LotHistory,
  evening: LotHistory,
  day: Date,
  loads: [Harvest],
) {
  require evening.lot == morning.lot
  require every rank: Rank {
    if rank > evening.ledger.rank {
      total_from(surveyed.ledger.standing, rank) == morning.once_surveyed(sale, day, rank)
    }
  }

  require evening.is_cleared_by(sale, surveyed, loads) and evening.undoes_nothing_of(surveyed)
  claim evening.heeds_surveys(sale, morning, day, loads)
}

pub proof fn no_loss_is_within_latest(sale: Sale, history: LotHistory, days: [Date]) {
  require history.losses.size == 0 and history.has_one_loss_per_fall(sale)
  claim history.stays_within_latest(sale, days)
}

pub proof fn lot_stays_within_latest(
  sale: Sale,
  morning: LotHistory,
  history: LotHistory,
  days: [Date],
  day: Date,
) {
  spec stand = history.lot.stand
  spec loads = sale.harvests_in(stand).filter(harvest => harvest.date == day)

  require morning.lot == history.lot
  require morning.ledger.rank == history.ledger.rank
  require days.all(earlier => earlier < day) and morning.stays_within_latest(sale, days)
  require history.heeds_surveys(sale, morning, day, loads)

  claim history.stays_within_latest(sale, days + [day])

  prove every survey in sale.surveys_of(stand) {
    every rank: Rank {
      if sale.is_latest(survey, history.lot) and rank > history.ledger.rank {
        total_from(history.ledger.standing, rank)
          <= room(sale, history.lot, days + [day], survey.date, rank)
      }
    }
  } by {
    if sale.is_latest(survey, history.lot) {
      correction.room_after(sale, history.lot, days, day, survey)
    }
  }
}

pub proof fn all_days_complete(sale: Sale, stand: Str, history: LotHistory, days: [Date]) {
  require correction.are_record_days(days, sale, stand)
    and history.lot.stand == stand
    and history.fits(sale)
  require history.covers(days, sale.harvests_in(stand))
  require every bought in history.ledger.purchases {
    if bought.accepted is some(day) { days.has(day) }
  }

  require history.counts_surveys_on(days, sale) and history.stays_within_latest(sale, days)
  claim history.is_complete(sale)

  prove history.matches_latest(sale) by { correction.no_room_is_left(sale, history.lot, days) }

  prove every survey in dating_surveys(sale, stand) { history.counts(sale, survey.date) } by {
    if not was_infested(sale, stand, survey.date) {
      correction.nothing_is_found(sale, history.lot, survey.date)
    }
  }
}

pub proof fn owes_its_losses(sale: Sale, history: LotHistory) {
  require history.is_complete(sale)
  claim history.owed.sum(owed => owed.volume.units) == undelivered(history.losses)
}
