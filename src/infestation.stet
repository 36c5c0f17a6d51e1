// What a stand's surveys say about when the beetles came.
import time { Date }
import ./sale { Sale, Survey }

pub data Infestation {
  began: Date,
  first_graded: Date?,  // The first survey that downgraded wood, if there has been one.
}

fn finds_damage(survey: Survey) -> Bool { survey.damage.any(damage => damage.volume > 0) }

// A fresh attack has a date, but hasn't cost any wood its grade yet.
pub fn finds_beetles(survey: Survey) -> Bool {
  claim result
    == (survey.infested_since is not none or any found in survey.damage { found.volume != 0 })

  survey.infested_since is not none or finds_damage(survey)
}

// These surveys have a later day, no later than the signing, on which all of them are clean.
pub spec fn is_of_old_attack(survey: Survey, surveys: [Survey], signed: Date) -> Bool {
  any later in surveys {
    survey.date < later.date <= signed
      and surveys.all(other => other.date != later.date or other.is_clean())
  }
}

// The surveys that can date the stand's infestation and its first damage.
pub spec fn dating_surveys(sale: Sale, stand: Str) -> List<Survey> {
  surveys = sale.surveys_of(stand)
  surveys.filter(survey => not is_of_old_attack(survey, surveys, sale.contract.signed))
}

// These are the days, no later than the signing, that have surveys and only clean ones.
pub spec fn are_endings(days: Set<Date>, surveys: [Survey], signed: Date) -> Bool {
  every day: Date {
    days.has(day)
      == (day <= signed
        and surveys.any(survey => survey.date == day)
        and surveys.all(survey => survey.date != day or survey.is_clean()))
  }
}

// Takes the surveys of one stand, and returns the days on which they end an old attack.
pub fn attack_endings(surveys: [Survey], signed: Date) -> Set<Date> {
  claim are_endings(result, surveys, signed)

  early = surveys.filter(survey => survey.date <= signed)
  unclean_days = Set.of(early.filter(survey => not survey.is_clean()).map(survey => survey.date))
  prove every later in early {
    unclean_days.has(later.date)
      == surveys.any(other => other.date == later.date and not other.is_clean())
  }

  Set.of(early.map(survey => survey.date).filter(day => not unclean_days.has(day)))
}

pub fn without_old_attacks(
  surveys: [Survey],
  endings: Set<Date>,
  signed: ProofOnly<Date>,
) -> List<Survey> {
  proved require are_endings(endings, surveys, signed)
  claim result == surveys.filter(survey => not is_of_old_attack(survey, surveys, signed))

  ended = endings.keys().max()
  prove every survey in surveys {
    is_of_old_attack(survey, surveys, signed) == (ended is some(day) and survey.date < day)
  }

  surveys.filter(survey => not (ended is some(day) and survey.date < day))
}

// One of those surveys dates an attack on this stand, or finds damage in it, on or before the day.
pub spec fn was_infested(sale: Sale, stand: Str, day: Date) -> Bool {
  any survey in dating_surveys(sale, stand) { shows_beetles_by(survey, day) }
}

spec fn shows_beetles_by(survey: Survey, day: Date) -> Bool {
  (survey.infested_since is some(since) and since <= day)
    or (survey.date <= day and any found in survey.damage { found.volume != 0 })
}

// Of one stand's dating surveys. A loss dates from the first sign of beetles, unless a survey had
// already graded damage before the day it was found. Then that day's surveys date it.
pub spec fn is_date_of_loss(surveys: [Survey], found: Date, happened: Date) -> Bool {
  if surveys.any(survey => survey.date < found and survey.damage.any(one => one.volume != 0)) {
    is_dated_by(surveys.filter(survey => survey.date == found), found, happened)
  } else {
    surveys.any(survey => shows_beetles_by(survey, happened)) and every survey in surveys {
      if finds_beetles(survey) { happened <= (survey.infested_since else survey.date) }
    }
  }
}

// The date is the earliest `infested_since` in these surveys, or the day itself if they give none.
spec fn is_dated_by(surveys: [Survey], found: Date, happened: Date) -> Bool {
  if surveys.all(survey => survey.infested_since is none) { return happened == found }
  surveys.any(survey => survey.infested_since == happened) and every survey in surveys {
    if survey.infested_since is some(since) { happened <= since }
  }
}

// These are the day's own among the dating surveys. That only matters once an earlier one exists.
pub spec fn are_visits_on(visits: [Survey], day: Date, surveys: [Survey]) -> Bool {
  if surveys.any(survey => survey.date < day) {
    visits.all(visit => visit.date == day and surveys.has(visit))
      and surveys.all(survey => survey.date != day or visits.has(survey))
  }
}

// Takes the dating surveys of one stand, and returns none if it's healthy.
pub fn Infestation.of(surveys: [Survey]) -> Infestation? {
  claim if result is some(attack) {
    surveys.any(survey => shows_beetles_by(survey, attack.began))
  }

  claim if result is some(attack) {
    every found: Date {
      every visits: List<Survey> {
        if are_visits_on(visits, found, surveys) {
          is_date_of_loss(surveys, found, attack.date_of_loss(found, visits))
        }
      }
    }
  }

  claim every survey in surveys {
    every day: Date {
      if survey.looks_back() and shows_beetles_by(survey, day) {
        result is some(attack) and attack.began <= day
      }
    }
  }

  starts = surveys.filter(finds_beetles).map(survey => survey.infested_since else survey.date)
  first_graded = surveys.filter(finds_damage).map(survey => survey.date).min()
  prove every found: Date {
    (first_graded is some(first) and found > first)
      == surveys.any(survey => survey.date < found and survey.damage.any(one => one.volume != 0))
  }

  attack = Infestation { began: try starts.min(), first_graded }
  prove every survey in surveys {
    if finds_beetles(survey) { attack.began <= (survey.infested_since else survey.date) }
  }

  attack
}

// Returns the day on which a loss counts as having happened, given the surveys of the day it was
// found. The first damage to be graded is the attack itself. Later damage may be new, so it's only
// backdated if one of those surveys says so.
pub fn Infestation.date_of_loss(self, found: Date, visits: [Survey]) -> Date {
  claim if @first_graded is some(first) and found > first {
    is_dated_by(visits, found, result)
  } else {
    result == @began
  }

  if @first_graded is some(first) and found > first {
    visits.filter_map(survey => survey.infested_since).min() else found
  } else {
    @began
  }
}

// Once a stand counts as infested, it does on every later day.
pub proof fn lasts(sale: Sale, stand: Str, day: Date) {
  claim every earlier: Date {
    if earlier <= day and was_infested(sale, stand, earlier) { was_infested(sale, stand, day) }
  }
}

// An attack ends between two days, so it takes either all of a day's surveys or none.
pub proof fn keeps_whole_days(sale: Sale, stand: Str, day: Date, visits: [Survey]) {
  require visits == sale.surveys_of(stand).filter(survey => survey.date == day)
  claim are_visits_on(visits, day, dating_surveys(sale, stand))
}
