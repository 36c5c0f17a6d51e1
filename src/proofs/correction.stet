// Why one pass from the last day to the first corrects each survey by every later one, and what
// follows for the wood that is left.
part of correction

spec fn is_largest(found: Int, sale: Sale, surveys: [Survey], lot: WoodName, rank: Rank) -> Bool {
  surveys.all(survey => sale.surveyed_from(survey, lot, rank) <= found)
    and (found == 0 or surveys.any(survey => sale.surveyed_from(survey, lot, rank) == found))
}

spec fn is_largest_finding(found: Volumes?, sale: Sale, surveys: [Survey], lot: WoodName) -> Bool {
  if found is some(volumes) {
    volumes.size == sale.grades.size
      and surveys.any(survey => survey.is_of(lot))
      and every rank: Rank { is_largest(litres(volumes, rank), sale, surveys, lot, rank) }
  } else {
    surveys.all(survey => not survey.is_of(lot))
  }
}

spec fn is_least_limit(limit: Int?, sale: Sale, lot: WoodName, day: Date, rank: Rank) -> Bool {
  later = sale.surveys_of(lot.stand).filter(survey => survey.is_of(lot) and survey.date > day)
  least = limit else return later.size == 0
  later.all(survey => least <= limit_on(sale, lot, day, survey.date, rank))
    and later.any(survey => least == limit_on(sale, lot, day, survey.date, rank))
}

// The days are in order, and include that of each of the stand's records.
pub spec fn are_record_days(days: [Date], sale: Sale, stand: Str) -> Bool {
  sale.surveys_of(stand).all(survey => days.has(survey.date))
    and sale.harvests_in(stand).all(load => days.has(load.date))
    and every at, day in days { days[..at].all(earlier => earlier < day) }
}

spec fn are_records(
  days: [Date],
  surveys_on: Map<Date, List<Survey>>,
  harvests_on: Map<Date, List<Harvest>>,
  sale: Sale,
  stand: Str,
) -> Bool {
  opaque

  are_record_days(days, sale, stand) and every day in days {
    (surveys_on.get(day) else []) == visits_on(sale, stand, day)
      and (harvests_on.get(day) else []) == loads_on(sale, stand, day)
  }
}

spec fn are_next(day: Date, next: Date, sale: Sale, stand: Str) -> Bool {
  day < next
    and sale.surveys_of(stand).all(survey => survey.date <= day or next <= survey.date)
    and sale.harvests_in(stand).all(load => load.date <= day or next <= load.date)
}

spec fn visits_on(sale: Sale, stand: Str, day: Date) -> List<Survey> {
  sale.surveys_of(stand).filter(survey => survey.date == day)
}

spec fn loads_on(sale: Sale, stand: Str, day: Date) -> List<Harvest> {
  sale.harvests_in(stand).filter(load => load.date == day)
}

spec fn is_surveyed_on(sale: Sale, lot: WoodName, day: Date) -> Bool {
  any survey in sale.surveys_of(lot.stand) { survey.date == day and survey.is_of(lot) }
}

// The least that a day's own surveys and the later ones allow that morning.
spec fn limit_from(sale: Sale, lot: WoodName, day: Date, rank: Rank) -> Int {
  allowed = allowed_by(sale, lot, day, rank)
  min(allowed, least_limit(sale, lot, day, rank) else allowed)
}

// This is what the later surveys allow before the day's loads are cut.
spec fn limits_morning(limit: Volumes?, sale: Sale, lot: WoodName, day: Date) -> Bool {
  every rank: Rank {
    least = least_limit(sale, lot, day, rank)
    if limit is some(most) { least is some(n) and n == litres(most, rank) } else { least is none }
  }
}

// And this is what they allow afterwards.
spec fn limits_evening(limit: Volumes?, sale: Sale, lot: WoodName, day: Date) -> Bool {
  every rank: Rank {
    least = least_limit(sale, lot, day, rank)
    cut = sale.loaded_from(loads_on(sale, lot.stand, day), lot, rank)
    if limit is some(most) {
      least is some(n) and n == litres(most, rank) + cut
    } else {
      least is none
    }
  }
}

pub proof fn groups_are_records(
  days: [Date],
  surveys_on: Map<Date, List<Survey>>,
  harvests_on: Map<Date, List<Harvest>>,
  sale: Sale,
  stand: Str,
) {
  spec surveys = sale.surveys_of(stand)
  spec harvests = sale.harvests_in(stand)

  require are_record_days(days, sale, stand)
  require surveys.all(survey => surveys_on.has(survey.date))
  require harvests.all(load => harvests_on.has(load.date))
  require every day, group in surveys_on { group == surveys.filter(survey => survey.date == day) }
  require every day, group in harvests_on { group == harvests.filter(load => load.date == day) }

  claim are_records(days, surveys_on, harvests_on, sale, stand)
}

pub proof fn nothing_between(sale: Sale, stand: Str, days: [Date], at: Int) {
  require are_record_days(days, sale, stand) and 0 <= at < days.size - 1
  claim are_next(days[at], days[at + 1], sale, stand)
}

proof fn one_day_back(sale: Sale, lot: WoodName, day: Date, next: Date, limit: Volumes?) {
  require are_next(day, next, sale, lot.stand)
  require if is_surveyed_on(sale, lot, next) {
    limit is some(most)
      and every rank: Rank { litres(most, rank) == limit_from(sale, lot, next, rank) }
  } else {
    limits_morning(limit, sale, lot, next)
  }

  claim limits_evening(limit, sale, lot, day)

  prove every rank: Rank { is_one_day_back(sale, lot, day, next, rank) } by {
    least_limit_back(sale, lot, day, next, rank)
  }
}

spec fn is_one_day_back(sale: Sale, lot: WoodName, day: Date, next: Date, rank: Rank) -> Bool {
  least = least_limit(sale, lot, day, rank)
  cut = sale.loaded_from(loads_on(sale, lot.stand, day), lot, rank)
  if is_surveyed_on(sale, lot, next) {
    least is some(n) and n == limit_from(sale, lot, next, rank) + cut
  } else if least_limit(sale, lot, next, rank) is some(most) {
    least is some(n) and n == most + cut
  } else {
    least is none
  }
}

proof fn least_limit_back(sale: Sale, lot: WoodName, day: Date, next: Date, rank: Rank) {
  require are_next(day, next, sale, lot.stand)
  claim is_one_day_back(sale, lot, day, next, rank)

  spec cut = sale.loaded_from(loads_on(sale, lot.stand, day), lot, rank)
  prove limit_on(sale, lot, next, next, rank) == allowed_by(sale, lot, next, rank)
  prove every survey in sale.surveys_of(lot.stand) {
    if survey.date > day {
      limit_on(sale, lot, day, survey.date, rank)
        == limit_on(sale, lot, next, survey.date, rank) + cut
    }
  } by {
    limit_back(sale, lot, day, next, survey.date, rank)
  }
}

proof fn limit_back(sale: Sale, lot: WoodName, day: Date, next: Date, later: Date, rank: Rank) {
  require are_next(day, next, sale, lot.stand) and next <= later
  claim limit_on(sale, lot, day, later, rank)
    == limit_on(sale, lot, next, later, rank)
      + sale.loaded_from(loads_on(sale, lot.stand, day), lot, rank)

  loads_split(sale, sale.harvests_in(lot.stand), lot, day, next, later, rank)
}

proof fn loads_split(
  sale: Sale,
  loads: [Harvest],
  lot: WoodName,
  day: Date,
  next: Date,
  later: Date,
  rank: Rank,
) {
  require day < next <= later and loads.all(load => load.date <= day or next <= load.date)
  claim sale.loaded_from(loads.filter(load => day <= load.date < later), lot, rank)
    == sale.loaded_from(loads.filter(load => next <= load.date < later), lot, rank)
      + sale.loaded_from(loads.filter(load => load.date == day), lot, rank)

  if loads.size > 0 {
    loads_split(sale, loads[..loads.size - 1], lot, day, next, later, rank)
  }
}

proof fn loads_up_to(
  sale: Sale,
  loads: [Harvest],
  lot: WoodName,
  day: Date,
  until: Date,
  later: Date,
  rank: Rank,
) {
  require until <= later
  claim sale.loaded_from(loads.filter(load => day <= load.date <= until), lot, rank)
    <= sale.loaded_from(loads.filter(load => day <= load.date < later), lot, rank)
      + sale.loaded_from(loads.filter(load => load.date == later), lot, rank)

  if loads.size > 0 {
    loads_up_to(sale, loads[..loads.size - 1], lot, day, until, later, rank)
  }
}

proof fn unsurveyed_is_nothing(sale: Sale, lot: WoodName, day: Date) {
  claim if not is_surveyed_on(sale, lot, day) {
    every rank: Rank { found_on(sale, lot, day, rank) == 0 }
  }
}

pub proof fn nothing_is_found(sale: Sale, lot: WoodName, day: Date) {
  require every survey in sale.surveys_of(lot.stand) {
    if survey.date == day { survey.damage.all(found => found.volume == 0) }
  }

  claim every rank: Rank { corrected_on(sale, lot, day, rank) == 0 }
}

// There is never more wood from a worse grade on than from a better one.
proof fn found_falls(sale: Sale, lot: WoodName, day: Date) {
  claim every rank: Rank {
    every worse: Rank {
      if worse >= rank {
        found_on(sale, lot, day, worse) <= found_on(sale, lot, day, rank)
      }
    }
  }
}

proof fn corrected_falls(sale: Sale, lot: WoodName, day: Date, rank: Rank, worse: Rank) {
  require worse >= rank
  claim corrected_on(sale, lot, day, worse) <= corrected_on(sale, lot, day, rank)

  found_falls(sale, lot, day)
  prove every survey in sale.surveys_of(lot.stand) {
    limit_on(sale, lot, day, survey.date, worse) <= limit_on(sale, lot, day, survey.date, rank)
  } by {
    limit_falls(sale, lot, day, survey.date, rank, worse)
  }
}

proof fn limit_falls(sale: Sale, lot: WoodName, day: Date, later: Date, rank: Rank, worse: Rank) {
  require worse >= rank
  claim limit_on(sale, lot, day, later, worse) <= limit_on(sale, lot, day, later, rank)

  found_falls(sale, lot, later)
  prove allowed_by(sale, lot, later, worse) <= allowed_by(sale, lot, later, rank)
}

// Corrected volumes are still ones that a survey could have found, and no more than one did.
pub proof fn is_a_finding(sale: Sale, lot: WoodName, day: Date, corrected: [CubicMetres]) {
  require every rank: Rank {
    litres(corrected, rank) == corrected_on(sale, lot, day, rank)
  }

  claim every rank: Rank { sale.has_surveyed(litres(corrected, rank), lot, rank) }
  claim every rank: Rank {
    every worse: Rank {
      if worse >= rank { litres(corrected, worse) <= litres(corrected, rank) }
    }
  } by {
    corrected_falls(sale, lot, day, rank, worse)
  }
}

// What the lot's last survey finds, plus the loads up to its day that these days don't include.
pub spec fn room(sale: Sale, lot: WoodName, days: [Date], last: Date, rank: Rank) -> Int {
  opaque

  claim result >= 0

  found_on(sale, lot, last, rank)
    + sale.loaded_from(to_come(sale.harvests_in(lot.stand), days, last), lot, rank)
}

spec fn to_come(loads: [Harvest], days: [Date], last: Date) -> List<Harvest> {
  loads.filter(load => not days.has(load.date) and load.date <= last)
}

// The day's finding fits in the room before the latest survey, and only its loads use that up.
pub proof fn room_after(sale: Sale, lot: WoodName, days: [Date], day: Date, latest: Survey) {
  require sale.surveys_of(lot.stand).has(latest) and sale.is_latest(latest, lot)
  require days.all(earlier => earlier < day)

  spec last = latest.date
  claim every rank: Rank {
    corrected_on(sale, lot, day, rank) <= room(sale, lot, days, last, rank)
  } by {
    finding_has_room(sale, lot, days, day, latest, rank)
  }

  claim every rank: Rank {
    every worse: Rank {
      if worse >= rank {
        room(sale, lot, days, last, worse)
          <= room(sale, lot, days + [day], last, rank)
            + sale.loaded_from(loads_on(sale, lot.stand, day), lot, worse)
      }
    }
  } by {
    loads_use_room(sale, lot, days, day, last, rank, worse)
  }
}

proof fn finding_has_room(
  sale: Sale,
  lot: WoodName,
  days: [Date],
  day: Date,
  latest: Survey,
  rank: Rank,
) {
  require sale.surveys_of(lot.stand).has(latest) and sale.is_latest(latest, lot)
  require days.all(earlier => earlier < day)
  claim corrected_on(sale, lot, day, rank) <= room(sale, lot, days, latest.date, rank)

  unsurveyed_is_nothing(sale, lot, day)
  prove if day < latest.date {
    limit_on(sale, lot, day, latest.date, rank) <= room(sale, lot, days, latest.date, rank)
  } by {
    fewer_loads(sale, sale.harvests_in(lot.stand), lot, days, day, latest.date, rank)
  }
}

proof fn fewer_loads(
  sale: Sale,
  loads: [Harvest],
  lot: WoodName,
  days: [Date],
  day: Date,
  last: Date,
  rank: Rank,
) {
  require days.all(earlier => earlier < day) and day < last
  claim sale.loaded_from(loads.filter(load => day <= load.date < last), lot, rank)
      + sale.loaded_from(loads.filter(load => load.date == last), lot, rank)
    <= sale.loaded_from(to_come(loads, days, last), lot, rank)

  if loads.size > 0 {
    fewer_loads(sale, loads[..loads.size - 1], lot, days, day, last, rank)
  }
}

proof fn loads_use_room(
  sale: Sale,
  lot: WoodName,
  days: [Date],
  day: Date,
  last: Date,
  rank: Rank,
  worse: Rank,
) {
  require worse >= rank
  claim room(sale, lot, days, last, worse)
    <= room(sale, lot, days + [day], last, rank)
      + sale.loaded_from(loads_on(sale, lot.stand, day), lot, worse)

  found_falls(sale, lot, last)
}

pub proof fn no_room_is_left(sale: Sale, lot: WoodName, days: [Date]) {
  require are_record_days(days, sale, lot.stand)
  claim every last: Date {
    every rank: Rank {
      room(sale, lot, days, last, rank) == found_on(sale, lot, last, rank)
    }
  }
}
