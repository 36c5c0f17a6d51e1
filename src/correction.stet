// Corrects a lot's surveys by the later ones, since wood doesn't heal.
import time { Date }
import ./infestation { are_endings }
import ./proofs/lists { greatest, smallest }
import ./purchases { Site }
import ./sale { Harvest, Sale, Survey, WoodName }
import ./units { CubicMetres, Rank }

part proofs/correction

// For each rank on the scale, the volume that is of that grade or a worse one.
type Volumes = List<CubicMetres>

pub spec fn litres(volumes: [CubicMetres], rank: Int) -> Int {
  if 0 <= rank < volumes.size { volumes[rank].units } else { 0 }
}

// What one day's surveys find in a lot.
pub data Finding {
  reported: CubicMetres,  // All the damaged wood, as it was entered.
  corrected: Volumes,
}

// A lot has one for each day on which a survey reports damage to it.
pub type Findings = Map<Date, Finding>

// The litres of the lot that the larger of a day's surveys finds at this grade or a worse one.
pub spec fn found_on(sale: Sale, lot: WoodName, day: Date, rank: Rank) -> Int {
  opaque

  claim result >= 0 and is_largest(result, sale, visits_on(sale, lot.stand, day), lot, rank)

  greatest(visits_on(sale, lot.stand, day).map(survey => sale.surveyed_from(survey, lot, rank)))
}

// Those count up to what each later day's surveys of the lot allow, plus the loads in between.
pub spec fn corrected_on(sale: Sale, lot: WoodName, day: Date, rank: Rank) -> Int {
  opaque

  claim 0 <= result <= found_on(sale, lot, day, rank)

  found = found_on(sale, lot, day, rank)
  min(found, least_limit(sale, lot, day, rank) else found)
}

// This is none if no later survey is of the lot.
spec fn least_limit(sale: Sale, lot: WoodName, day: Date, rank: Rank) -> Int? {
  opaque

  claim is_least_limit(result, sale, lot, day, rank)

  later = sale.surveys_of(lot.stand).filter(survey => survey.is_of(lot) and survey.date > day)
  smallest(later.map(survey => limit_on(sale, lot, day, survey.date, rank)))
}

spec fn limit_on(sale: Sale, lot: WoodName, day: Date, later: Date, rank: Rank) -> Int {
  opaque

  claim result >= 0

  between = sale.harvests_in(lot.stand).filter(load => day <= load.date < later)
  allowed_by(sale, lot, later, rank) + sale.loaded_from(between, lot, rank)
}

// In correcting, a day's surveys count as finding at least its loads, unless they end an attack.
spec fn allowed_by(sale: Sale, lot: WoodName, day: Date, rank: Rank) -> Int {
  opaque

  claim result >= found_on(sale, lot, day, rank)

  found = found_on(sale, lot, day, rank)
  if day <= sale.contract.signed
      and visits_on(sale, lot.stand, day).all(survey => survey.is_clean()) {
    found
  } else {
    max(found, sale.loaded_from(loads_on(sale, lot.stand, day), lot, rank))
  }
}

// From the signing on, no correction takes away damage that the loads bear out, if they're cut by
// the day of the lot's next survey.
pub proof fn loads_uphold_finding(sale: Sale, lot: WoodName, day: Date, until: Date, rank: Rank) {
  spec loads = sale.harvests_in(lot.stand).filter(load => day <= load.date <= until)

  require sale.contract.signed <= day
  require sale.surveys_of(lot.stand).all(one => not (one.is_of(lot) and day < one.date < until))

  claim corrected_on(sale, lot, day, rank)
    >= min(found_on(sale, lot, day, rank), sale.loaded_from(loads, lot, rank))

  prove every later in sale.surveys_of(lot.stand) {
    if day < later.date and until <= later.date {
      sale.loaded_from(loads, lot, rank) <= limit_on(sale, lot, day, later.date, rank)
    }
  } by {
    loads_up_to(sale, sale.harvests_in(lot.stand), lot, day, until, later.date, rank)
  }
}

pub spec fn are_findings(findings: Findings, sale: Sale, lot: WoodName) -> Bool {
  opaque

  every day: Date { is_finding(findings.get(day), sale, lot, day) }
}

spec fn is_finding(finding: Finding?, sale: Sale, lot: WoodName, day: Date) -> Bool {
  every rank: Rank {
    corrected_on(sale, lot, day, rank)
      == if finding is some(found) { litres(found.corrected, rank) } else { 0 }
  }
}

// Takes the days that a stand has records for, in order, those records, and the days that end an
// old attack. Returns the findings of each of its lots.
pub fn findings(
  sale: Sale,
  site: Site,
  days: [Date],
  surveys_on: Map<Date, List<Survey>>,
  harvests_on: Map<Date, List<Harvest>>,
  endings: Set<Date>,
) -> List<Findings> {
  proved require are_records(days, surveys_on, harvests_on, sale, site.name)
  proved require are_endings(endings, sale.surveys_of(site.name), sale.contract.signed)
  claim result.size == site.holdings.size
  claim every at, holding in site.holdings { are_findings(result[at], sale, holding.lot) }

  var by_lot = List<Findings>()
  for holding in site.holdings {
    by_lot.push(findings_of(sale, holding.lot, days, surveys_on, harvests_on, endings))
  }

  by_lot
}

fn findings_of(
  sale: Sale,
  lot: WoodName,
  days: [Date],
  surveys_on: Map<Date, List<Survey>>,
  harvests_on: Map<Date, List<Harvest>>,
  endings: Set<Date>,
) -> Findings {
  proved require are_records(days, surveys_on, harvests_on, sale, lot.stand)
  proved require are_endings(endings, sale.surveys_of(lot.stand), sale.contract.signed)
  claim are_findings(result, sale, lot)

  var by_day: Findings = Map()

  // The most that can have been standing that morning. Nothing limits the lot's last survey.
  var limit: Volumes? = none
  for at, day in reverse days {
    invariant if limit is some(most) { most.size == sale.grades.size }
    invariant at == 0 or limits_evening(limit, sale, lot, days[at - 1])
    invariant every date: Date {
      if days[at..].has(date) {
        is_finding(by_day.get(date), sale, lot, date)
      } else {
        not by_day.has(date)
      }
    }

    visits = surveys_on.get(day) else []
    loads = harvests_on.get(day) else []
    if edit limit is some(most) { add_loads(edit most, sale, lot, loads) }

    prove limits_morning(limit, sale, lot, day)

    if largest_finding(sale, lot, visits) is some(found) {
      corrected = if limit is some(most) { smaller(found, most) } else { copy found }
      prove every rank: Rank { litres(found, rank) == found_on(sale, lot, day, rank) }
      prove every rank: Rank {
        litres(corrected, rank) == corrected_on(sale, lot, day, rank)
      }

      if found[0] > 0 { by_day[day] = Finding { reported: found[0], corrected } }

      // The survey may have come after the day's cutting, so it doesn't correct that wood away.
      allowed = if endings.has(day) { found } else { at_least_loads(found, sale, lot, loads) }
      prove every rank: Rank { litres(allowed, rank) == allowed_by(sale, lot, day, rank) }

      limit = if limit is some(most) { smaller(allowed, most) } else { allowed }
    }

    prove is_finding(by_day.get(day), sale, lot, day) by {
      found_falls(sale, lot, day)
      unsurveyed_is_nothing(sale, lot, day)
    }

    prove if at > 0 { limits_evening(limit, sale, lot, days[at - 1]) } by {
      nothing_between(sale, lot.stand, days, at - 1)
      one_day_back(sale, lot, days[at - 1], day, limit)
    }
  }

  prove every date: Date { is_finding(by_day.get(date), sale, lot, date) } by {
    unsurveyed_is_nothing(sale, lot, date)
  }

  by_day
}

// Returns none if no survey is of the lot.
fn largest_finding(sale: Sale, lot: WoodName, surveys: [Survey]) -> Volumes? {
  claim is_largest_finding(result, sale, surveys, lot)

  var largest: Volumes? = none
  for at, survey in surveys {
    invariant is_largest_finding(largest, sale, surveys[..at], lot)

    if not survey.is_of(lot) { continue }
    found = surveyed(sale, lot, survey)
    largest = if largest is some(most) { larger(found, most) } else { found }
  }

  largest
}

fn surveyed(sale: Sale, lot: WoodName, survey: Survey) -> Volumes {
  claim result.size == sale.grades.size
  claim every rank: Rank {
    litres(result, rank) == sale.surveyed_from(survey, lot, rank)
  }

  var volumes: Volumes = List.filled(sale.grades.size, 0)
  lines =
    survey.damage.filter(damage => damage.species == lot.species and damage.grade == lot.grade)
  for at, damage in lines {
    invariant every rank: Rank {
      litres(volumes, rank) == sale.damaged_from(lines[..at], rank)
    }

    add(edit volumes, sale.rank_of(damage.now), damage.volume)
  }

  volumes
}

fn at_least_loads(found: Volumes, sale: Sale, lot: WoodName, loads: [Harvest]) -> Volumes {
  claim result.size == found.size
  claim every rank: Rank {
    litres(result, rank) == max(litres(found, rank), sale.loaded_from(loads, lot, rank))
  }

  var cut: Volumes = List.filled(found.size, 0)
  add_loads(edit cut, sale, lot, loads)
  larger(found, cut)
}

fn add_loads(edit volumes: Volumes, sale: Sale, lot: WoodName, loads: [Harvest]) {
  claim volumes.size == old volumes.size
  claim every rank: Rank {
    litres(volumes, rank) == litres(old volumes, rank) + sale.loaded_from(loads, lot, rank)
  }

  for load in loads {
    if load.species == lot.species and load.grade == lot.grade and load.cut_as is some(grade) {
      add(edit volumes, sale.rank_of(grade), load.volume)
    }
  }
}

fn add(edit volumes: Volumes, rank: Rank, volume: CubicMetres) {
  claim volumes.size == old volumes.size
  claim every from: Rank {
    litres(volumes, from) == litres(old volumes, from) + if from <= rank { volume.units } else { 0 }
  }

  for better in 0..rank + 1 { volumes[better] += volume }
}

fn smaller(a: Volumes, b: Volumes) -> Volumes {
  proved require a.size == b.size
  claim result.size == a.size
  claim every rank: Rank {
    litres(result, rank) == min(litres(a, rank), litres(b, rank))
  }

  List.filled_by(a.size, rank => min(a[rank], b[rank]))
}

fn larger(a: Volumes, b: Volumes) -> Volumes {
  proved require a.size == b.size
  claim result.size == a.size
  claim every rank: Rank {
    litres(result, rank) == max(litres(a, rank), litres(b, rank))
  }

  List.filled_by(a.size, rank => max(a[rank], b[rank]))
}
