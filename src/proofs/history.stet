// What is known of a stand's lots after each day of a replay, and why the next day keeps it true.
part of history

// This is the history of a lot in this stand, up to some day.
pub spec fn LotHistory.follows(self, sale: Sale, stand: SoldStand) -> Bool {
  @stand == stand.name and @ledger.contracted.due == stand.cut_by and @fits(sale)
}

// The sale accounts for the state of the lot's wood. Every survey and harvest keeps this true.
spec fn LotHistory.fits(self, sale: Sale) -> Bool {
  @is_accounted_for(sale)
    and @ledger.felled.all(cut => @may_be_cut_as(sale, cut.parcel.rank, cut.date))
    and @stays_within_surveys(sale)
}

// The part of `fits` that also holds between downgrading a load and cutting it.
spec fn LotHistory.is_accounted_for(self, sale: Sale) -> Bool {
  sale.grades.all_distinct(grade => grade)
    and @ledger.contracted.rank == sale.rank(@lot.grade)
    and @has_one_loss_per_fall(sale)
    and @ledger.standing.all(parcel => @has_right_deadline(sale, parcel))
    and @ledger.felled.all(cut => @has_right_deadline(sale, cut.parcel))
    and @losses.all(loss => follows_clause(sale, @stand, loss.happened, loss.found, loss.ground))
    and @ledger.standing.all(parcel => sale.pays_for_salvage(parcel.worth, @lot, parcel.rank))
    and @ledger.felled.all(cut => sale.pays_for_salvage(cut.parcel.worth, @lot, cut.parcel.rank))
    and @ledger.standing.all(parcel => @has_repriced(sale, parcel))
    and @ledger.felled.all(cut => @has_repriced(sale, cut.parcel))
}

spec fn LotHistory.has_repriced(self, sale: Sale, parcel: Parcel) -> Bool {
  sale.is_marked_down(parcel.worth, @lot, parcel.rank)
    and if are_all_sellers(@losses) { parcel.price == parcel.worth }
}

spec fn LotHistory.has_one_loss_per_fall(self, sale: Sale) -> Bool {
  every rank: Rank {
    if rank > @ledger.contracted.rank { fallen_to(sale, @losses, rank) == @reached(rank) }
  }
}

spec fn LotHistory.stays_within_surveys(self, sale: Sale) -> Bool {
  every rank: Rank {
    if rank > @ledger.contracted.rank {
      sale.has_surveyed(total_from(@ledger.standing, rank), @stand, @lot, rank)
    }
  }
}

spec fn LotHistory.has_right_deadline(self, sale: Sale, parcel: Parcel) -> Bool {
  contracted = @ledger.contracted
  is_due_on(parcel.due, parcel.rank == contracted.rank, sale.contract, contracted.due, @losses)
}

spec fn Terms.fit(self, sale: Sale, stand: Str) -> Bool {
  was_infested(sale, stand, @timing.found)
    and follows_clause(sale, stand, @timing.happened, @timing.found, @ground)
    and @salvage_by.day_number()
      == min(sale.contract.salvage_ends(@timing.found), last_date.day_number())
}

// The litres that have this grade or a worse one, whether they are standing or cut.
spec fn LotHistory.reached(self, rank: Rank) -> Int {
  total_from(@ledger.standing, rank) + felled_from(@ledger.felled, rank)
}

// At least as much wood has reached each lower grade as that day's surveys count for.
spec fn LotHistory.counts(self, sale: Sale, day: Date) -> Bool {
  every rank: Rank {
    if rank > @ledger.contracted.rank {
      corrected_on(sale, @stand, @lot, day, rank) <= @reached(rank)
    }
  }
}

spec fn LotHistory.undoes_nothing_of(self, before: LotHistory) -> Bool {
  every rank: Rank { @reached(rank) >= before.reached(rank) }
}

spec fn LotHistory.may_be_cut_as(self, sale: Sale, rank: Rank, day: Date) -> Bool {
  rank == @ledger.contracted.rank
    or (was_infested(sale, @stand, day) and sale.has_load(@stand, @lot, day, rank))
}

// As `follows`, once all the stand's records have been replayed.
pub spec fn LotHistory.is_complete(self, sale: Sale, stand: SoldStand) -> Bool {
  opaque

  claim if result { @stand == stand.name }

  @follows(sale, stand)
    and sale.surveys_of(@stand).all(survey => @counts(sale, survey.date))
    and every day: Date {
      felled_on(@ledger.felled, day) == recorded_on(sale.harvests_in(@stand), @lot, day)
    }
}

// There is one complete history for each lot of these stands, in their order.
pub spec fn are_histories_of(lots: [LotHistory], sale: Sale, stands: [SoldStand]) -> Bool {
  lots.map(history => (history.stand, history.lot)) == lots_in(stands)
    and are_distinct(lots)
    and blame_delays(sale, lots)
    and lots.all(
      history => stands.any(
        stand => stand.lots.has(history.lot) and history.is_complete(sale, stand)
      )
    )
    and every stand in stands {
      every lot in stand.lots {
        any history in lots { history.lot == lot and history.is_complete(sale, stand) }
      }
    }
}

spec fn follow_stand(lots: [LotHistory], sale: Sale, stand: SoldStand) -> Bool {
  lots.size == stand.lots.size and every at, history in lots {
    history.lot == stand.lots[at] and history.follows(sale, stand)
  }
}

// What holds of a stand's lots once these days have been replayed.
spec fn have_replayed(lots: [LotHistory], sale: Sale, stand: SoldStand, days: [Date]) -> Bool {
  follow_stand(lots, sale, stand) and blame_delays(sale, lots) and every history in lots {
    history.covers(days, sale.harvests_in(stand.name)) and history.counts_surveys_on(days, sale)
  }
}

spec fn LotHistory.counts_surveys_on(self, days: [Date], sale: Sale) -> Bool {
  every day in days { @counts(sale, day) }
}

// These are the stand's harvests for the day, and terms that suit its surveys.
spec fn is_one_day(sale: Sale, stand: Str, day: Date, harvests: [Harvest], terms: Terms?) -> Bool {
  harvests == sale.harvests_in(stand).filter(harvest => harvest.date == day)
    and if terms is some(today) {
      today.timing.found == day and today.fit(sale, stand)
    } else {
      not was_infested(sale, stand, day)
    }
}

// The history has all the harvests of these days, and nothing from any other day.
spec fn LotHistory.covers(self, days: [Date], harvests: [Harvest]) -> Bool {
  @losses.all(loss => days.has(loss.found))
    and @ledger.felled.all(cut => days.has(cut.date))
    and every day: Date {
      felled_on(@ledger.felled, day)
        == if days.has(day) { recorded_on(harvests, @lot, day) } else { 0 }
    }
}

// This is what one day's records make of the lot as it was that morning.
spec fn LotHistory.is_evening_of(
  self,
  morning: LotHistory,
  day: Date,
  harvests: [Harvest],
  terms: Terms?,
) -> Bool {
  @stand == morning.stand
    and @lot == morning.lot
    and @undoes_nothing_of(morning)
    and @ledger.has_same_delays(morning.ledger, day)
    and are_judged_on(terms, @losses, morning.losses)
    and @ledger.felled.all(cut => cut.date == day or morning.ledger.felled.has(cut))
    and every date: Date {
      felled_on(@ledger.felled, date)
        == felled_on(morning.ledger.felled, date) + recorded_on(harvests, @lot, date)
    }
}

// Each loss was judged before, or else on these terms.
spec fn are_judged_on(terms: Terms?, losses: [Loss], before: [Loss]) -> Bool {
  every loss in losses {
    before.any(was => was.found == loss.found and was.ground == loss.ground)
      or (terms is some(today) and today.timing.found == loss.found and today.ground == loss.ground)
  }
}

spec fn is_earliest_deadline(day: Date, stand: SoldStand, lots: [LotHistory]) -> Bool {
  day <= stand.cut_by
    and lots.all(lot => lot.ledger.standing.all(parcel => day <= parcel.due))
    and (day == stand.cut_by
      or lots.any(lot => lot.ledger.standing.any(parcel => day == parcel.due)))
}

// The earliest deadline of the standing wood tells if the buyer is late, as nothing is cut yet
// today.
proof fn late_this_morning(
  sale: Sale,
  stand: SoldStand,
  lots: [LotHistory],
  day: Date,
  deadline: Date,
) {
  require follow_stand(lots, sale, stand) and is_earliest_deadline(deadline, stand, lots)
  require every history in lots { history.ledger.felled.all(cut => cut.date < day) }
  claim lots.is_empty() or was_late(sale, lots, stand.name, day) == (deadline < day)
}

proof fn one_more_day(
  sale: Sale,
  stand: SoldStand,
  morning: [LotHistory],
  lots: [LotHistory],
  days: [Date],
  day: Date,
  terms: Terms?,
) {
  spec loads = sale.harvests_in(stand.name).filter(harvest => harvest.date == day)

  require have_replayed(morning, sale, stand, days) and days.all(earlier => earlier < day)
  require follow_stand(lots, sale, stand) and lots.size == morning.size
  require every at, history in lots {
    history.is_evening_of(morning[at], day, loads, terms) and history.counts(sale, day)
  }

  require if terms is some(today) and not lots.is_empty() {
    today.timing.found == day
      and (today.ground == :missed_deadline) == was_late(sale, morning, stand.name, day)
  }

  claim have_replayed(lots, sale, stand, days + [day])

  day_keeps_blame(sale, stand.name, morning, lots, day, loads, terms)
  prove every at, history in lots {
    history.covers(days + [day], sale.harvests_in(stand.name))
  } by {
    day_is_covered(morning[at], history, days, day, sale.harvests_in(stand.name), terms)
  }

  prove every at, history in lots { history.counts_surveys_on(days + [day], sale) } by {
    prove history.undoes_nothing_of(morning[at]) and morning[at].counts_surveys_on(days, sale)
  }
}

proof fn day_keeps_blame(
  sale: Sale,
  stand: Str,
  morning: [LotHistory],
  lots: [LotHistory],
  day: Date,
  harvests: [Harvest],
  terms: Terms?,
) {
  require blame_delays(sale, morning) and lots.size == morning.size
  require every history in morning {
    history.stand == stand and history.losses.all(loss => loss.found < day)
  }

  require every at, history in lots { history.is_evening_of(morning[at], day, harvests, terms) }
  require if terms is some(today) and not lots.is_empty() {
    today.timing.found == day
      and (today.ground == :missed_deadline) == was_late(sale, morning, stand, day)
  }

  claim blame_delays(sale, lots)

  prove every date: Date {
    if date <= day {
      was_late(sale, lots, stand, date) == was_late(sale, morning, stand, date)
    }
  }
}

proof fn day_is_covered(
  morning: LotHistory,
  history: LotHistory,
  days: [Date],
  day: Date,
  harvests: [Harvest],
  terms: Terms?,
) {
  spec todays = harvests.filter(harvest => harvest.date == day)

  require morning.covers(days, harvests) and not days.has(day)
  require history.is_evening_of(morning, day, todays, terms)
  require if terms is some(today) { today.timing.found == day }

  claim history.covers(days + [day], harvests)

  prove every date: Date {
    recorded_on(todays, history.lot, date)
      == if date == day { recorded_on(harvests, history.lot, day) } else { 0 }
  } by {
    filter_sum(
      harvests,
      harvest => harvest.date == day,
      harvest => harvest.litres_on(history.lot, date),
    )
  }
}

proof fn one_more_load(
  morning: LotHistory,
  before: LotHistory,
  after: LotHistory,
  day: Date,
  earlier: [Harvest],
  load: Harvest,
  terms: Terms?,
) {
  require before.is_evening_of(morning, day, earlier, terms)
  require after.is_evening_of(before, day, [load], terms)
  claim after.is_evening_of(morning, day, earlier + [load], terms)
}

pub proof fn one_more_stand(
  sale: Sale,
  stands: [SoldStand],
  lots: [LotHistory],
  stand: SoldStand,
  more: [LotHistory],
) {
  require are_histories_of(lots, sale, stands)
  require stand.has_distinct_lots() and stands.all(earlier => earlier.name != stand.name)
  require more.size == stand.lots.size and blame_delays(sale, more)
  require every at, history in more {
    history.lot == stand.lots[at] and history.is_complete(sale, stand)
  }

  claim are_histories_of(lots + more, sale, stands + [stand])

  prove lots.all(history => history.stand != stand.name)
    and more.all(history => history.stand == stand.name)
}
