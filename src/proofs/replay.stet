// What is known of a stand's lots after each day of a replay, and why the next day keeps it true.
part of replay

spec fn are_complete(lots: [LotHistory], sale: Sale, site: Site) -> Bool {
  lots.size == site.holdings.size and every at, history in lots {
    history.holding() == site.holdings[at] and history.is_complete(sale)
  }
}

// There is one complete history for each holding of these sites, in their order.
pub spec fn are_histories_of(lots: [LotHistory], sale: Sale, sites: [Site]) -> Bool {
  lots.map(history => history.holding()) == holdings_in(sites)
    and are_distinct(lots)
    and blame_delays(sale, lots)
    and lots.all(history => history.is_complete(sale))
    and lots.all(history => sites.any(site => site.holdings.has(history.holding())))
    and every site in sites {
      every holding in site.holdings {
        any history in lots { history.holding() == holding }
      }
    }
}

// The days include that of each of the site's acceptances.
spec fn admits_all(site: Site, days: [Date]) -> Bool {
  every holding in site.holdings {
    every bought in holding.purchases {
      if bought.accepted is some(day) { days.has(day) }
    }
  }
}

spec fn follow_stand(lots: [LotHistory], sale: Sale, site: Site) -> Bool {
  lots.size == site.holdings.size and every at, history in lots {
    history.holding() == site.holdings[at] and history.fits(sale)
  }
}

// What holds of a stand's lots once these days have been replayed.
spec fn have_replayed(lots: [LotHistory], sale: Sale, site: Site, days: [Date]) -> Bool {
  follow_stand(lots, sale, site) and blame_delays(sale, lots) and every history in lots {
    history.covers(days, sale.harvests_in(site.name)) and history.counts_surveys_on(days, sale)
  }
}

proof fn takes_todays_terms(sale: Sale, site: Site, lots: [LotHistory], day: Date, terms: Terms?) {
  require lots.all(history => history.lot.stand == site.name)
  require if terms is some(today) and not lots.is_empty() {
    today.timing.found == day
      and (today.ground == :missed_deadline) == was_late(sale, lots, site.name, day)
  }

  claim lots.all(history => history.may_take(terms))

  prove every history in lots {
    if history.ledger.was_overdue(day, true) { was_late(sale, lots, site.name, day) }
  } by {
    prove history.ledger.was_overdue(day, sale.is_extended(site.name, day))
  }
}

proof fn one_more_day(
  sale: Sale,
  site: Site,
  morning: [LotHistory],
  lots: [LotHistory],
  days: [Date],
  day: Date,
  terms: Terms?,
) {
  spec loads = sale.harvests_in(site.name).filter(harvest => harvest.date == day)

  require have_replayed(morning, sale, site, days) and days.all(earlier => earlier < day)
  require follow_stand(lots, sale, site) and lots.size == morning.size
  require every at, history in lots {
    history.is_evening_of(morning[at], day, loads, terms)
      and history.ledger.has_admitted(day)
      and (terms is none or history.heeds_surveys(sale, morning[at], day, loads))
  }

  require terms is not none or not was_infested(sale, site.name, day)

  require if terms is some(today) and not lots.is_empty() {
    today.timing.found == day
      and (today.ground == :missed_deadline) == was_late(sale, morning, site.name, day)
  }

  claim have_replayed(lots, sale, site, days + [day])
  claim every history in lots {
    history.losses.all(loss => loss.found <= day)
      and history.ledger.felled.all(cut => cut.date <= day)
  }

  claim was_late(sale, lots, site.name, day) == was_late(sale, morning, site.name, day)

  day_keeps_blame(sale, site.name, morning, lots, day, loads, terms)
  prove every at, history in lots { history.covers(days + [day], sale.harvests_in(site.name)) } by {
    day_is_covered(morning[at], history, days, day, sale.harvests_in(site.name), terms)
  }

  prove every at, history in lots { history.counts_surveys_on(days + [day], sale) } by {
    prove history.undoes_nothing_of(morning[at]) and morning[at].counts_surveys_on(days, sale)
  }
}

proof fn day_keeps_blame(
  sale: Sale,
  stand: Str,
  morning: [LotHistory],
  lots: [LotHistory],
  day: Date,
  harvests: [Harvest],
  terms: Terms?,
) {
  require blame_delays(sale, morning) and lots.size == morning.size
  require every history in morning {
    history.lot.stand == stand and history.losses.all(loss => loss.found < day)
  }

  require every at, history in lots { history.is_evening_of(morning[at], day, harvests, terms) }
  require if terms is some(today) and not lots.is_empty() {
    today.timing.found == day
      and (today.ground == :missed_deadline) == was_late(sale, morning, stand, day)
  }

  claim blame_delays(sale, lots)
  claim was_late(sale, lots, stand, day) == was_late(sale, morning, stand, day)

  prove every date: Date {
    if date <= day {
      was_late(sale, lots, stand, date) == was_late(sale, morning, stand, date)
    }
  } by {
    late_as_before(sale, stand, morning, lots, day, date)
  }
}

proof fn day_stays_within_latest(
  sale: Sale,
  site: Site,
  morning: [LotHistory],
  lots: [LotHistory],
  days: [Date],
  day: Date,
  terms: Terms?,
) {
  spec loads = sale.harvests_in(site.name).filter(harvest => harvest.date == day)

  require follow_stand(morning, sale, site) and follow_stand(lots, sale, site)
  require days.all(earlier => earlier < day)
  require every history in morning { history.stays_within_latest(sale, days) }
  require every history in lots { history.losses.all(loss => loss.found <= day) }
  require terms is not none or not was_infested(sale, site.name, day)
  require terms is none
    or every at, history in lots { history.heeds_surveys(sale, morning[at], day, loads) }

  claim every history in lots { history.stays_within_latest(sale, days + [day]) }

  prove every at, history in lots { history.stays_within_latest(sale, days + [day]) } by {
    if terms is none {
      prove history.losses.size == 0 by { infestation.lasts(sale, site.name, day) }
      no_loss_is_within_latest(sale, history, days + [day])
    } else {
      lot_stays_within_latest(sale, morning[at], history, days, day)
    }
  }
}

pub proof fn one_more_stand(
  sale: Sale,
  sites: [Site],
  lots: [LotHistory],
  site: Site,
  more: [LotHistory],
) {
  require are_histories_of(lots, sale, sites) and sites.all(earlier => earlier.name != site.name)
  require site.holdings.all_distinct(holding => holding.lot)
  require are_complete(more, sale, site) and blame_delays(sale, more)
  claim are_histories_of(lots + more, sale, sites + [site])

  prove lots.all(history => history.lot.stand != site.name)
    and more.all(history => history.lot.stand == site.name)

  // Other stands' lots make no difference to whether the buyer was late in one.
  prove every history in lots + more {
    every day: Date {
      was_late(sale, lots + more, history.lot.stand, day) == was_late(
        sale,
        if history.lot.stand == site.name { more } else { lots },
        history.lot.stand,
        day,
      )
    }
  }
}
