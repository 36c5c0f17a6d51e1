// Replays the records of one stand, a day at a time.
import time { Date }
import ./correction { Findings, are_findings }
import ./history {
  LotHistory, Terms, all_days_complete, are_distinct, day_is_covered, is_one_day,
  lot_stays_within_latest, no_loss_is_within_latest,
}
import ./infestation {
  Infestation, attack_endings, keeps_whole_days, was_infested, without_old_attacks,
}
import ./lateness {
  Lateness, blame_delays, first_morning, late_as_before, late_this_morning, next_morning, was_late,
}
import ./purchases { Site, holdings_in }
import ./risk { Timing }
import ./sale { Extension, Harvest, Sale, Survey }

part proofs/replay

// Takes a valid sale, and the records of this stand alone. Returns a history for each of its lots.
pub fn replay(
  sale: Sale,
  site: Site,
  surveys: [Survey],
  harvests: [Harvest],
  extensions: [Extension],
) -> List<LotHistory> {
  proved require sale.is_unambiguous() and surveys.all(survey => survey.looks_back())
  proved require surveys == sale.surveys_of(site.name) and harvests == sale.harvests_in(site.name)
  proved require extensions == sale.extensions_of(site.name)
  claim if succeeds { are_complete(result, sale, site) }

  claim if succeeds { blame_delays(sale, result) }

  var lots = site.holdings.map(holding => LotHistory.new(sale, holding))
  prove follow_stand(lots, sale, site)
  prove every history in lots { history.stays_within_latest(sale, []) } by {
    no_loss_is_within_latest(sale, history, [])
  }

  signed = sale.contract.signed
  endings = attack_endings(surveys, signed)
  infestation = Infestation.of(without_old_attacks(surveys, endings, proof_only(signed)))
  surveys_on = surveys.group_by(survey => survey.date)
  harvests_on = harvests.group_by(harvest => harvest.date)
  extensions_on = extensions.group_by(one => one.date)
  accepted = acceptance_days(site)
  days =
    each_once_in_order(surveys_on.keys() + harvests_on.keys() + extensions_on.keys() + accepted)
  prove admits_all(site, days)

  proof correction.groups_are_records(days, surveys_on, harvests_on, sale, site.name)
  findings = correction.findings(sale, site, days, surveys_on, harvests_on, endings)
  proof first_morning(sale, site.name, lots, days)

  var lateness = Lateness()
  for done, day in days {
    invariant have_replayed(lots, sale, site, days[..done])
    invariant every history in lots { history.stays_within_latest(sale, days[..done]) }
    invariant done == days.size or lateness.is_right(sale, site.name, lots, days[done])

    spec morning = lots
    spec before = lateness
    visits = surveys_on.get(day) else []
    loads = harvests_on.get(day) else []
    agreed = extensions_on.get(day) else []
    deadline = lateness.deadline(lots)
    terms = if infestation is some(attack) and attack.began <= day {
      terms_on(sale, Timing { happened: attack.date_of_loss(day, visits), found: day, deadline })
    } else {
      none
    }

    prove every earlier in days[..done] { earlier < day }
    prove loads == sale.harvests_in(site.name).filter(harvest => harvest.date == day)
    prove agreed == sale.extensions_of(site.name).filter(one => one.date == day)
    prove is_one_day(sale, site.name, day, loads, terms) by {
      keeps_whole_days(sale, site.name, day, visits)
    }

    proof late_this_morning(sale, site.name, lots, day, lateness, deadline)
    proof takes_todays_terms(sale, site, lots, day, terms)

    replay_day(edit lots, sale, day, findings, loads, terms)
    lateness.end_day(day, deadline, visits, agreed)

    proof one_more_day(sale, site, morning, lots, days[..done], day, terms)
    proof day_stays_within_latest(sale, site, morning, lots, days[..done], day, terms)
    proof next_morning(sale, site.name, lots, days, done, deadline, before, lateness)
  }

  prove every history in lots { history.is_complete(sale) } by {
    all_days_complete(sale, site.name, history, days)
  }

  lots
}

fn acceptance_days(site: Site) -> List<Date> {
  claim admits_all(site, result)

  site.holdings.flat_map(holding => holding.purchases.filter_map(one => one.accepted))
}

fn each_once_in_order(days: [Date]) -> List<Date> {
  claim every day in days { result.has(day) }
  claim every at, day in result { result[..at].all(earlier => earlier < day) }

  Set.of(days).keys().sorted()
}

fn terms_on(sale: Sale, timing: Timing) -> Terms {
  contract = sale.contract

  // The buyer can't begin to cut before the contract is signed.
  start = if timing.found < contract.signed { contract.signed } else { timing.found }
  Terms {
    timing,
    ground: risk.assign(contract.risk_passes, contract.signed, timing),
    salvage_by: contract.salvage_deadline(start),
  }
}

// `findings` has those of each lot. `terms` is none while the stand is still healthy.
fn replay_day(
  edit lots: List<LotHistory>,
  sale: Sale,
  day: Date,
  findings: [Findings],
  harvests: [Harvest],
  terms: Terms?,
) {
  proved require every history in lots {
    history.fits(sale)
      and is_one_day(sale, history.lot.stand, day, harvests, terms)
      and history.may_take(terms)
  }

  proved require findings.size == lots.size
    and every at, history in lots { are_findings(findings[at], sale, history.lot) }

  spec morning = old lots
  claim lots.size == morning.size
  claim if succeeds {
    every at, history in lots {
      history.fits(sale)
        and history.is_evening_of(morning[at], day, harvests, terms)
        and history.ledger.has_admitted(day)
        and (terms is none or history.heeds_surveys(sale, morning[at], day, harvests))
    }
  }

  for next, edit lot in lots {
    // The lots that are done have had both their finding and their loads.
    invariant terms is none or every at, history in lots[..next] {
      history.heeds_surveys(sale, morning[at], day, harvests)
    }

    invariant every at, history in lots {
      if at < next {
        history.fits(sale)
          and history.is_evening_of(morning[at], day, harvests, terms)
          and history.ledger.has_admitted(day)
      } else {
        history == morning[at]
      }
    }

    lot.apply_day(sale, day, findings[next], harvests, terms)
  }
}
