// What a stand's surveys say about when the beetles came.
import time { Date }
import ./sale { Survey }

pub data Infestation {
  began: Date,
  first_graded: Date?,  // The first survey that downgraded wood, if there has been one.
}

fn finds_damage(survey: Survey) -> Bool { survey.damage.any(damage => damage.volume > 0) }

// A fresh attack has a date, but hasn't cost any wood its grade yet.
pub fn finds_beetles(survey: Survey) -> Bool {
  claim result
    == (survey.infested_since is not none or any found in survey.damage { found.volume != 0 })

  survey.infested_since is not none or finds_damage(survey)
}

// Some survey dates an attack on this stand, or finds damage in it, on or before the day.
pub spec fn was_infested(surveys: [Survey], stand: Str, day: Date) -> Bool {
  any survey in surveys { survey.stand == stand and shows_beetles_by(survey, day) }
}

spec fn shows_beetles_by(survey: Survey, day: Date) -> Bool {
  (survey.infested_since is some(since) and since <= day)
    or (survey.date <= day and any found in survey.damage { found.volume != 0 })
}

// Of one stand's surveys. A loss dates from the first sign of beetles, unless a survey had already
// graded damage before the day it was found. Then it dates from that day.
pub spec fn is_date_of_loss(surveys: [Survey], found: Date, happened: Date) -> Bool {
  if surveys.any(survey => survey.date < found and survey.damage.any(one => one.volume != 0)) {
    happened == found
  } else {
    surveys.any(survey => shows_beetles_by(survey, happened)) and every survey in surveys {
      if finds_beetles(survey) { happened <= (survey.infested_since else survey.date) }
    }
  }
}

// Takes the surveys of one stand, and returns none if it's healthy.
pub fn Infestation.of(surveys: [Survey]) -> Infestation? {
  claim if result is some(attack) {
    surveys.any(survey => shows_beetles_by(survey, attack.began))
  }

  claim if result is some(attack) {
    every found: Date { is_date_of_loss(surveys, found, attack.date_of_loss(found)) }
  }

  claim every survey in surveys {
    if survey.looks_back() and survey.damage.any(found => found.volume != 0) {
      result is some(attack) and attack.began <= survey.date
    }
  }

  starts = surveys.filter(finds_beetles).map(survey => survey.infested_since else survey.date)
  first_graded = surveys.filter(finds_damage).map(survey => survey.date).min()
  Infestation { began: try starts.min(), first_graded }
}

// Returns the day on which a loss counts as having happened. The first damage to be graded is the
// attack itself. Later damage is dated when it's found, or a survey that repeated the start of the
// infestation would move all decay back to before the risk passed.
pub fn Infestation.date_of_loss(self, found: Date) -> Date {
  if @first_graded is some(first) and found > first { found } else { @began }
}
