// Why a Lateness says each morning just what `was_late` does.
part of lateness

// It holds what the stand's records and lots say of that morning.
pub spec fn Lateness.is_right(self, sale: Sale, stand: Str, lots: [LotHistory], day: Date) -> Bool {
  is_still_missed(@missed, sale, stand, lots, day)
    and is_extended_by_then(@extended_to, sale, stand, day)
}

pub spec fn Lateness.gives(self, deadline: Date, lots: [LotHistory]) -> Bool {
  @missed == deadline or (@missed is none and is_earliest_deadline(deadline, lots, @extended_to))
}

pub spec fn Lateness.follows(
  self,
  before: Lateness,
  day: Date,
  deadline: Date,
  visits: [Survey],
  extensions: [Extension],
) -> Bool {
  (if deadline < day and visits.size == 0 { @missed == deadline } else { @missed is none })
    and every until: Date {
      lasts_to(@extended_to, until)
        == (lasts_to(before.extended_to, until) or extensions.any(one => until <= one.cut_by))
    }
}

spec fn is_earliest_deadline(day: Date, lots: [LotHistory], extended_to: Date?) -> Bool {
  lots.all(
    lot => lot.ledger.standing.all(parcel => day <= lot.ledger.due_with(parcel, extended_to))
  )
    and (day == last_date
      or lots.any(
        lot => lot.ledger.standing.any(parcel => day == lot.ledger.due_with(parcel, extended_to))
      ))
}

// The buyer is late that morning if there is a missed deadline, and otherwise is late only for
// wood that is overdue then.
spec fn is_still_missed(
  missed: Date?,
  sale: Sale,
  stand: Str,
  lots: [LotHistory],
  day: Date,
) -> Bool {
  if missed is some(deadline) {
    deadline < day and (lots.is_empty() or was_late(sale, lots, stand, day))
  } else {
    had_overdue(sale, lots, stand, day) or not was_late(sale, lots, stand, day)
  }
}

spec fn lasts_to(extended_to: Date?, day: Date) -> Bool {
  extended_to is some(until) and day <= until
}

// This is the latest `cut_by` of the extensions that were agreed before that morning.
spec fn is_extended_by_then(extended_to: Date?, sale: Sale, stand: Str, morning: Date) -> Bool {
  opaque

  every day: Date {
    lasts_to(extended_to, day)
      == sale.extensions_of(stand).any(one => one.date < morning and day <= one.cut_by)
  }
}

pub proof fn first_morning(sale: Sale, stand: Str, lots: [LotHistory], days: [Date]) {
  require correction.are_record_days(days, sale, stand)
    and lots.all(history => history.ledger.felled.is_empty())
  require sale.extensions_of(stand).all(one => days.has(one.date))
  claim days.size == 0 or Lateness.new().is_right(sale, stand, lots, days[0])
}

// Unless one is still missed, the earliest deadline of the standing wood tells if the buyer is
// late, as nothing is cut yet today.
pub proof fn late_this_morning(
  sale: Sale,
  stand: Str,
  lots: [LotHistory],
  day: Date,
  lateness: Lateness,
  deadline: Date,
) {
  require lateness.is_right(sale, stand, lots, day) and lateness.gives(deadline, lots)
  require every history in lots {
    history.lot.stand == stand and history.ledger.felled.all(cut => cut.date < day)
  }

  claim lots.is_empty() or was_late(sale, lots, stand, day) == (deadline < day)

  if lateness.missed is not none { return }
  prove every history in lots {
    every parcel in history.ledger.standing {
      parcel.is_overdue(history.ledger.purchases, day, sale.is_extended(stand, day))
        == (history.ledger.due_with(parcel, lateness.extended_to) < day)
    }
  }

  prove had_overdue(sale, lots, stand, day) == (deadline < day)
}

pub proof fn next_morning(
  sale: Sale,
  stand: Str,
  lots: [LotHistory],
  days: [Date],
  at: Int,
  deadline: Date,
  before: Lateness,
  after: Lateness,
) {
  require correction.are_record_days(days, sale, stand) and 0 <= at < days.size

  spec day = days[at]
  spec visits = sale.surveys_of(stand).filter(survey => survey.date == day)
  spec agreed = sale.extensions_of(stand).filter(one => one.date == day)

  require sale.extensions_of(stand).all(one => days.has(one.date))
  require is_extended_by_then(before.extended_to, sale, stand, day)
  require after.follows(before, day, deadline, visits, agreed)
  require lots.is_empty() or was_late(sale, lots, stand, day) == (deadline < day)
  require every history in lots {
    history.lot.stand == stand and history.ledger.felled.all(cut => cut.date <= day)
  }

  claim at + 1 == days.size or after.is_right(sale, stand, lots, days[at + 1])

  if at + 1 == days.size { return }
  extended_next_morning(sale, stand, days, at, before.extended_to, after.extended_to)
  late_next_morning(sale, stand, lots, day, days[at + 1], deadline, after.missed)
}

proof fn extended_next_morning(
  sale: Sale,
  stand: Str,
  days: [Date],
  at: Int,
  before: Date?,
  after: Date?,
) {
  require correction.are_record_days(days, sale, stand) and 0 <= at < days.size - 1
  require sale.extensions_of(stand).all(one => days.has(one.date))
  require is_extended_by_then(before, sale, stand, days[at])
  require every day: Date {
    lasts_to(after, day)
      == (lasts_to(before, day)
        or sale.extensions_of(stand)
          .filter(one => one.date == days[at])
          .any(one => day <= one.cut_by))
  }

  claim sale.extensions_of(stand).all(one => one.date <= days[at] or days[at + 1] <= one.date)
  claim is_extended_by_then(after, sale, stand, days[at + 1])
}

// Whatever has become of wood that was overdue today, only a survey ends the delay.
proof fn late_next_morning(
  sale: Sale,
  stand: Str,
  lots: [LotHistory],
  day: Date,
  next: Date,
  deadline: Date,
  missed: Date?,
) {
  spec is_surveyed = sale.surveys_of(stand).any(survey => survey.date == day)

  require day < next and sale.surveys_of(stand).all(one => one.date <= day or next <= one.date)
  require sale.extensions_of(stand).all(one => one.date <= day or next <= one.date)
  require every history in lots {
    history.lot.stand == stand and history.ledger.felled.all(cut => cut.date <= day)
  }

  require lots.is_empty() or was_late(sale, lots, stand, day) == (deadline < day)
  require if deadline < day and not is_surveyed { missed == deadline } else { missed is none }

  claim is_still_missed(missed, sale, stand, lots, next)

  prove every since: Date {
    if since <= next
        and had_overdue(sale, lots, stand, since)
        and not sale.was_surveyed(stand, since, next) {
      missed is not none or had_overdue(sale, lots, stand, next)
    }
  } by {
    // Nothing is cut or extended between two days with records, so the second sees any new delay.
    if since > day { stays_overdue(sale, lots, stand, since, next) }
  }
}

// Wood stays overdue until it's cut or extended.
proof fn stays_overdue(sale: Sale, lots: [LotHistory], stand: Str, since: Date, day: Date) {
  require since <= day and had_overdue(sale, lots, stand, since)
  require every history in lots { history.ledger.felled.all(cut => cut.date < since) }
  require sale.extensions_of(stand).all(one => one.date < since or day <= one.date)
  claim had_overdue(sale, lots, stand, day)
}

proof fn overdue_is_late(sale: Sale, lots: [LotHistory], stand: Str, since: Date, day: Date) {
  require since <= day
    and had_overdue(sale, lots, stand, since)
    and not sale.was_surveyed(stand, since, day)
  claim was_late(sale, lots, stand, day)
}

pub proof fn late_as_before(
  sale: Sale,
  stand: Str,
  morning: [LotHistory],
  lots: [LotHistory],
  today: Date,
  day: Date,
) {
  require day <= today and lots.size == morning.size and every at, history in lots {
    history.lot.stand == morning[at].lot.stand
      and history.ledger.has_same_delays(morning[at].ledger, today)
  }

  claim was_late(sale, lots, stand, day) == was_late(sale, morning, stand, day)

  prove every since: Date {
    if since <= day {
      had_overdue(sale, lots, stand, since) == had_overdue(sale, morning, stand, since)
    }
  } by {
    prove every at, history in lots {
      history.ledger.was_overdue(since, sale.is_extended(stand, since))
        == morning[at].ledger.was_overdue(since, sale.is_extended(stand, since))
    }
  }
}

// Wood that is past even its last extension was overdue, whenever that was agreed.
pub proof fn late_after_every_extension(
  sale: Sale,
  lots: [LotHistory],
  history: LotHistory,
  day: Date,
) {
  require lots.has(history)
  require history.ledger.standing.any(
    parcel => history.ledger.due_with(parcel, sale.extended_to(history.lot.stand)) < day
  )
  claim was_late(sale, lots, history.lot.stand, day)

  prove history.ledger.was_overdue(day, sale.is_extended(history.lot.stand, day))

  overdue_is_late(sale, lots, history.lot.stand, day, day)
}
