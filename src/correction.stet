// Corrects a lot's surveys by the later ones, since wood doesn't heal.
import time { Date }
import ./sale { Harvest, Lot, Sale, Survey }
import ./units { CubicMetres, Rank }

// For each rank on the scale, the volume that is of that grade or a worse one.
type Volumes = List<CubicMetres>

// What one day's surveys find in a lot.
pub data Finding {
  reported: CubicMetres,  // All the damaged wood, as it was entered.
  corrected: Volumes,
}

// The litres of the lot that the larger of a day's surveys finds at this grade or a worse one.
pub spec fn found_on(sale: Sale, stand: Str, lot: Lot, day: Date, rank: Rank) -> Int {
  visits = sale.surveys_of(stand).filter(survey => survey.date == day)
  visits.map(survey => sale.surveyed_from(survey, lot, rank)).max() else 0
}

// Those count up to what each later day's surveys of the lot find, plus the loads in between.
pub spec fn corrected_on(sale: Sale, stand: Str, lot: Lot, day: Date, rank: Rank) -> Int {
  later = sale.surveys_of(stand).filter(survey => survey.is_of(lot) and survey.date > day)
  limits = later.map(survey => limit_on(sale, stand, lot, day, survey.date, rank))
  found = found_on(sale, stand, lot, day, rank)
  min(found, limits.min() else found)
}

spec fn limit_on(sale: Sale, stand: Str, lot: Lot, day: Date, later: Date, rank: Rank) -> Int {
  between = sale.harvests_in(stand).filter(load => day <= load.date < later)
  found_on(sale, stand, lot, later, rank) + sale.loaded_from(between, lot, rank)
}

// Takes the days that a stand has records for, in order, and those records. Returns the lot's
// finding for each day on which a survey reports damage to it.
pub fn findings(
  sale: Sale,
  lot: Lot,
  days: [Date],
  surveys_on: Map<Date, List<Survey>>,
  harvests_on: Map<Date, List<Harvest>>,
) -> Map<Date, Finding> {
  var by_day = Map<Date, Finding>()

  // The most that can have been standing that morning. Nothing limits the lot's last survey.
  var limit: Volumes? = none
  for day in reverse days {
    if edit limit is some(most) {
      add_loads(edit most, sale, lot, harvests_on.get(day) else [])
    }

    found = largest_finding(sale, lot, surveys_on.get(day) else []) else continue
    corrected = if limit is some(most) { smaller(found, most) } else { copy found }
    if found[0] > 0 { by_day[day] = Finding { reported: found[0], corrected } }
    limit = corrected
  }

  by_day
}

// Returns none if no survey is of the lot.
fn largest_finding(sale: Sale, lot: Lot, surveys: [Survey]) -> Volumes? {
  var largest: Volumes? = none
  for survey in surveys {
    if not survey.is_of(lot) { continue }
    found = surveyed(sale, lot, survey)
    largest = if largest is some(most) { larger(found, most) } else { found }
  }

  largest
}

fn surveyed(sale: Sale, lot: Lot, survey: Survey) -> Volumes {
  var volumes: Volumes = List.filled(sale.grades.size, 0)
  for damage in survey.damage {
    if damage.species == lot.species and damage.grade == lot.grade {
      add(edit volumes, sale.rank_of(damage.now), damage.volume)
    }
  }

  volumes
}

fn add_loads(edit volumes: Volumes, sale: Sale, lot: Lot, loads: [Harvest]) {
  for load in loads {
    if load.species == lot.species and load.grade == lot.grade and load.cut_as is some(grade) {
      add(edit volumes, sale.rank_of(grade), load.volume)
    }
  }
}

fn add(edit volumes: Volumes, rank: Rank, volume: CubicMetres) {
  for better in 0..rank + 1 { volumes[better] += volume }
}

fn smaller(a: Volumes, b: Volumes) -> Volumes {
  List.filled_by(a.size, rank => min(a[rank], b[rank]))
}

fn larger(a: Volumes, b: Volumes) -> Volumes {
  List.filled_by(a.size, rank => max(a[rank], b[rank]))
}
