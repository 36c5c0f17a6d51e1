// Decides whether the buyer is late in a stand, as its days are replayed.
import time { Date }
import ./correction
import ./history { LotHistory }
import ./sale { Extension, Sale, Survey, last_date }

part proofs/lateness

// What the earlier days leave for a morning to be judged by.
pub type Lateness {
  missed: Date? = none,       // A deadline that the buyer still answers for missing.
  extended_to: Date? = none,  // The last day that the stand's salvage has been given so far.
}

pub fn Lateness.new() -> Lateness { Lateness {} }

// Takes the stand's lots as they are in the morning. The buyer is late if this day has passed.
pub fn Lateness.deadline(self, lots: [LotHistory]) -> Date {
  claim @gives(result, lots)

  @missed else earliest_deadline(lots, @extended_to)
}

// Takes the deadline that the morning was judged by, and the day's surveys and extensions.
pub fn Lateness.end_day(
  edit self,
  day: Date,
  deadline: Date,
  visits: [Survey],
  extensions: [Extension],
) {
  claim @follows(old self, day, deadline, visits, extensions)

  // A missed deadline outlasts its wood or an extension, until a survey has seen what spread.
  @missed = if deadline < day and visits.is_empty() { deadline } else { none }

  // An extension comes last in its day, so it can't undo a deadline that was missed that morning.
  @extended_to = furthest(@extended_to, extensions)
}

// Only wood that is standing counts, since a purchase that was cut in time has met its deadline.
fn earliest_deadline(lots: [LotHistory], extended_to: Date?) -> Date {
  claim is_earliest_deadline(result, lots, extended_to)

  var earliest = last_date
  for done, lot in lots {
    invariant is_earliest_deadline(earliest, lots[..done], extended_to)

    spec before = earliest
    for at, parcel in lot.ledger.standing {
      invariant earliest <= before
        and lot.ledger.standing[..at].all(one => earliest <= lot.ledger.due_with(one, extended_to))
      invariant earliest == before
        or lot.ledger.standing.any(one => earliest == lot.ledger.due_with(one, extended_to))

      due = lot.ledger.due_with(parcel, extended_to)
      if due < earliest { earliest = due }
    }
  }

  earliest
}

// Returns the last day that salvage has been given, by these extensions or before them.
fn furthest(before: Date?, extensions: [Extension]) -> Date? {
  claim every day: Date {
    lasts_to(result, day) == (lasts_to(before, day) or extensions.any(one => day <= one.cut_by))
  }

  latest = extensions.map(one => one.cut_by).max() else return before
  max(latest, before else latest)
}

// In some lot of the stand, wood was overdue that morning, or on an earlier one with no survey
// since. It may have been cut in between, or been given more time.
pub spec fn was_late(sale: Sale, lots: [LotHistory], stand: Str, day: Date) -> Bool {
  opaque

  any since: Date {
    since <= day
      and had_overdue(sale, lots, stand, since)
      and not sale.was_surveyed(stand, since, day)
  }
}

pub spec fn had_overdue(sale: Sale, lots: [LotHistory], stand: Str, day: Date) -> Bool {
  opaque

  any history in lots {
    history.lot.stand == stand and history.ledger.was_overdue(day, sale.is_extended(stand, day))
  }
}

// A loss is put down to a missed deadline just if the buyer was late in its stand that day.
pub spec fn blame_delays(sale: Sale, lots: [LotHistory]) -> Bool {
  every history in lots { blames_delays_in(sale, lots, history) }
}

spec fn blames_delays_in(sale: Sale, lots: [LotHistory], history: LotHistory) -> Bool {
  every loss in history.losses {
    (loss.ground == :missed_deadline) == was_late(sale, lots, history.lot.stand, loss.found)
  }
}
