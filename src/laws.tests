// Tries rules that need no model on generated sales. Most of them compare two revisions.
import random { Rng }
import time { Date }
import unicode
import ./cutting { Cut }
import ./helpers { day, spruce_stand }
import ./problem { Problem }
import ./sale { Acceptance, Contract, Damage, Extension, Harvest, Lot, Sale, SoldStand, Survey }
import ./substitutes { Offer }
import ./timber { Revision, revise }
import ./units { CubicMetres }
import ./worlds { Count, Drawn, last_day, last_deadline, may_be_reported }

fn revised(sale: Sale) -> Revision? {
  revise(sale) catch _ { return none }
}

test "the order of the records doesn't matter, and nor does a second copy of each survey" (
  drawn: Drawn,
) {
  sale = drawn.world().sale()
  shuffled = Sale {
    ..sale,
    surveys: sale.surveys.reversed() + sale.surveys,
    harvests: sale.harvests.reversed(),
    acceptances: sale.acceptances.reversed(),
    declines: sale.declines.reversed() + sale.declines,
    extensions: sale.extensions.reversed() + sale.extensions,
  }

  expect revised(shuffled) == revised(sale)
}

fn is_clean(survey: Survey) -> Bool { survey == Survey { stand: survey.stand, date: survey.date } }

fn has_ended(sale: Sale, survey: Survey) -> Bool {
  days = sale.surveys.filter(next => next.stand == survey.stand).group_by(next => next.date)
  days.any((date, visits) => survey.date < date <= sale.contract.signed and visits.all(is_clean))
}

// No later survey of the stand is clean, or has a line for the same lot.
fn is_last_word(surveys: [Survey], survey: Survey, found: Damage) -> Bool {
  surveys.filter(next => next.stand == survey.stand and next.date > survey.date).all(next => {
    not is_clean(next)
      and next.damage.all(line => (line.species, line.grade) != (found.species, found.grade))
  })
}

test "a later survey that finds the same damage changes nothing" (drawn: Drawn, later: Count) {
  var sale = Sale { ..drawn.world().sale(), as_of: day(300), harvests: [] }
  first = revise(sale)
  sale.surveys += sale.surveys.map(survey => Survey {
    ..survey,
    date: day(last_day + later),
    damage: survey.damage.filter(found => {
      taken = sale.acceptances.filter(one => one.stand == survey.stand)
      is_last_word(sale.surveys, survey, found) and may_be_reported(taken, found)
    }),
    // The last day may have losses of its own, which an estimate would date. And to repeat that of
    // an attack that has ended is to say that it hasn't.
    infested_since: if later == 0 or has_ended(sale, survey) {
      none
    } else {
      survey.infested_since
    },
  })

  expect revise(sale) == first
}

test "the losses are no more than what was cut as damaged, and what a last survey finds" (
  drawn: Drawn,
  now: Count,
  logs: Count,
) {
  world = drawn.world()
  var sale = Sale { ..world.sale(), as_of: day(300) }
  lot = sale.contract.stands[0].lots[1]
  damage = Damage { species: lot.species, grade: lot.grade, now: sale.grades[now], volume: 0 }
  lines: List<Damage> = if now == 0 { [] } else { [Damage { ..damage, volume: world.logs(logs) }] }
  sale.surveys.push(Survey { stand: "North", date: day(last_day + 1), damage: lines })
  revision = revised(sale) else return

  name = ("North", lot.species, lot.grade)
  losses = revision.losses.filter(loss => (loss.stand, loss.species, loss.grade) == name)
  listed = revision.cutting_list.filter(cut => (cut.stand, cut.species, cut.grade) == name)
  loads = sale.harvests.filter(load => (load.stand, load.species, load.grade) == name)

  // The grades' names are in the order of the scale.
  for grade in sale.grades[1..] {
    found = lines.filter(line => line.now >= grade).sum(line => line.volume)
    felled = loads.filter(load => (load.cut_as else lot.grade) >= grade).sum(load => load.volume)
    lost = losses.filter(loss => loss.from < grade <= loss.to).sum(loss => loss.volume)
    expect listed.filter(cut => cut.cut_as >= grade).sum(cut => cut.volume) == found
    expect lost <= found + felled
  }
}

test "a clean survey on the day of a stand's last load counts as one on the next day does" (
  drawn: Drawn,
) {
  sale = Sale { ..drawn.world().sale(), as_of: day(300) }
  for stand, loads in sale.harvests.group_by(load => load.stand) {
    last = loads.map(load => load.date).max() else panic("a group has a load")
    if last == sale.contract.signed { continue }
    next = last.plus_days(1) else panic("a world's days are few")
    others = sale.surveys.filter(survey => survey.stand != stand or survey.date < last)
    expect revised(Sale { ..sale, surveys: others + [Survey { stand, date: last }] })
      == revised(Sale { ..sale, surveys: others + [Survey { stand, date: next }] })
  }
}

test "wood cut before the infestation keeps its agreed price" (drawn: Drawn) {
  sale = drawn.world().sale()
  revision = revised(sale) else return
  for stand in sale.contract.stands {
    began = sale.surveys
        .filter(survey => survey.stand == stand.name and not has_ended(sale, survey))
        .filter(one => one.infested_since is not none or one.damage.any(found => found.volume > 0))
        .map(survey => survey.infested_since else survey.date)
        .min()
      else day(99)
    for cut in revision.harvested.filter(cut => cut.stand == stand.name and cut.date < began) {
      lot = stand.lots.first_where(lot => lot.species == cut.species and lot.grade == cut.grade)
      expect lot?.price == cut.price
    }
  }
}

test "an attack that a clean survey ended before the sale changes nothing" (drawn: Drawn) {
  var sale = drawn.world().sale()
  without = revised(sale)
  for stand in sale.contract.stands {
    damage = stand.lots.map(lot => Damage {
      species: lot.species,
      grade: lot.grade,
      now: "D",
      volume: lot.volume,
    })

    attack = Survey { stand: stand.name, date: day(-400), infested_since: day(-430), damage }
    sale.surveys.append([attack, Survey { stand: stand.name, date: day(-30) }])
  }

  expect revised(sale) == without
}

// Returns surveys that find all the wood on these lines to be D.
fn ruin(cuts: [Cut], on: Int) -> List<Survey> {
  lots = cuts.group_by(cut => (cut.stand, cut.species, cut.grade))
  lots.map(((stand, species, grade), lines) => {
    damage = Damage { species, grade, now: "D", volume: lines.sum(cut => cut.volume) }
    Survey { stand, date: day(on), damage: [damage] }
  })
}

test "once the buyer has left wood standing too long, no decay lowers the price" (drawn: Drawn) {
  var sale = Sale { ..drawn.world().sale(), as_of: day(300) }

  // The decay would take an accepted stand's unsold rest off offer, so that is done beforehand.
  late = day(last_deadline + 1)
  sale.surveys.append(sale.acceptances.map(one => Survey {
    stand: one.stand,
    date: late,
    infested_since: late,
  }))

  before = revised(sale) else return
  sale.surveys.append(
    ruin(before.cutting_list.filter(cut => cut.kind != :substitute), last_deadline + 1)
  )

  after = revise(sale)
  expect after.cutting_list.all(cut => cut.kind == :substitute or cut.cut_as == "D")
  expect after.substitutes == before.substitutes
  expect after.price == before.price and after.shortfalls == before.shortfalls
}

test "a late buyer gains nothing by clearing the overdue wood before the next survey" (
  drawn: Drawn,
  wait: Count,
) {
  var sale = Sale { ..drawn.world().sale(), as_of: day(300) }
  for edit stand in sale.contract.stands { stand.cut_by = day(300) }
  for edit one in sale.acceptances { one.cut_by = day(300) }
  before = revised(sale) else return
  late = before.salvage_deadlines.map(due => due.stand)
  left = before.cutting_list.filter(cut => late.has(cut.stand))
  for cut in left.filter(cut => cut.kind == :salvage) {
    Cut { stand, species, grade, cut_as, volume, .. } = cut
    sale.harvests.push(Harvest { stand, date: day(100), species, grade, cut_as, volume })
  }

  sale.surveys.append(ruin(left.filter(cut => cut.kind == :sound), 101 + 60 * wait))

  after = revise(sale)
  expect after.cutting_list.all(cut => cut.cut_as == "D" or not late.has(cut.stand))
  expect after.substitutes == before.substitutes
  expect after.price == before.price and after.shortfalls == before.shortfalls
}

test "a stand is revised as it would be if it had been sold alone" (drawn: Drawn) {
  sale = drawn.world().sale()
  together = revised(sale) else return
  for stand in sale.contract.stands {
    alone = revise(Sale {
      ..sale,
      contract: Contract { ..sale.contract, stands: [stand] },
      register: [],
      acceptances: [],
      declines: [],
      surveys: sale.surveys.filter(survey => survey.stand == stand.name),
      harvests: sale.harvests.filter(harvest => harvest.stand == stand.name),
      extensions: sale.extensions.filter(one => one.stand == stand.name),
    })

    expect alone.losses == together.losses.filter(loss => loss.stand == stand.name)
    expect alone.harvested == together.harvested.filter(cut => cut.stand == stand.name)
    expect alone.cutting_list == together.cutting_list.filter(cut => cut.stand == stand.name)
    expect alone.salvage_deadlines
      == together.salvage_deadlines.filter(due => due.stand == stand.name)
  }
}

// Enters an accepted substitute in the contract, as sales from before `acceptances` have it.
fn accept(edit stands: List<SoldStand>, offer: Offer) {
  edit replaced = stands.first_where(stand => stand.name == offer.replaces)
    else panic("an offer is for a contracted stand")
  for edit lot in replaced.lots {
    if lot.species == offer.species and lot.grade == offer.grade { lot.replaced += offer.volume }
  }

  Offer { species, cut_as, volume, price, cut_by, .. } = offer
  is_first = stands.all(stand => stand.name != offer.stand)
  name = if is_first { offer.stand } else { "{offer.stand} {stands.size}" }
  stands.push(SoldStand { name, cut_by, lots: [Lot { species, grade: cut_as, volume, price }] })
}

test "offers that were copied into the contract cost as quoted, and aren't made again" (
  drawn: Drawn,
) {
  var sale = drawn.world().without_acceptances().sale()
  quoted = revised(sale) else return
  for offer in quoted.substitutes { accept(edit sale.contract.stands, offer) }

  // An offered stand's lines all have volume 0, and may name a grade that isn't in the contract.
  for edit survey in sale.surveys {
    if quoted.substitutes.any(offer => offer.stand == survey.stand) { survey.damage.clear() }
  }

  amended = revise(sale)
  expect amended.price.revised == quoted.price.revised
  expect amended.substitutes.is_empty() and amended.shortfalls == quoted.shortfalls
}

test "once every offer is accepted, the price is as quoted and nothing is offered again" (
  drawn: Drawn,
) {
  var sale = drawn.world().sale()
  quoted = revised(sale) else return
  for offer in quoted.substitutes {
    Offer { stand, replaces, species, grade, cut_as, volume, price, cut_by } = offer
    sale.acceptances.push(Acceptance {
      date: sale.as_of,
      stand,
      replaces,
      species,
      grade,
      cut_as,
      volume,
      price,
      cut_by,
    })
  }

  amended = revise(sale)
  expect amended.price.revised == quoted.price.revised and amended.substitutes.is_empty()
  expect amended.shortfalls == quoted.shortfalls and amended.surpluses == quoted.surpluses
}

test "cutting a stand's stock down to the accepted wood takes it off offer, and keeps that wood" (
  drawn: Drawn,
) {
  var sale = drawn.world().sale()
  before = revised(sale) else return
  stands = sale.acceptances.map(one => one.stand)
  for edit stand in sale.register {
    if not stands.has(stand.name) { continue }
    for edit stock in stand.stock {
      taken = sale.acceptances.filter(one => one.stock() == stock.name_in(stand.name))
      stock.volume = taken.sum(one => one.volume)
    }
  }

  after = revise(sale)
  expect after.substitutes.all(offer => not stands.has(offer.stand))
  expect after.losses == before.losses and after.price.reduction == before.price.reduction
  expect after.cutting_list.filter(cut => cut.kind != :substitute)
    == before.cutting_list.filter(cut => cut.kind != :substitute)
}

test "a buyer who is on time pays no more than salvage for an attack from before the acceptances" (
  drawn: Drawn,
) {
  var sale = Sale { ..drawn.world().sale(), as_of: day(300) }
  stands = sale.acceptances.map(one => one.stand)
  sale.contract.risk_passes = :at_signing
  sale.surveys.retain(survey => not stands.has(survey.stand))
  for edit one in sale.acceptances { one.cut_by = day(300) }
  before = revised(sale) else return

  // The attack begins after the signing, and all the acceptances move to the day after that.
  for edit one in sale.acceptances { one.date = day(last_day) }
  for edit load in sale.harvests {
    if stands.has(load.stand) { load.date = day(last_day) }
  }

  left = before.cutting_list.filter(cut => cut.kind == :sound and stands.has(cut.stand))
  for survey in ruin(left, 100) {
    sale.surveys.push(Survey { ..survey, infested_since: day(last_day - 1) })
  }

  after = revise(sale)
  expect after.losses.all(loss => loss.borne_by == :seller or not stands.has(loss.stand))
  for cut in after.cutting_list.filter(cut => stands.has(cut.stand)) {
    // A stand whose accepted wood is all cut isn't attacked, so the rest of it may be on offer.
    if cut.kind == :substitute and left.all(hit => hit.stand != cut.stand) { continue }
    expect cut.price <= (sale.salvage_price(cut.species, "D") else 0)
  }
}

// The volume of a lot that is listed at this grade, and due by this day.
fn due_by(revision: Revision, like: Cut, date: Date) -> CubicMetres {
  name = (like.stand, like.kind, like.species, like.grade, like.cut_as)
  revision.cutting_list
    .filter(cut => (cut.stand, cut.kind, cut.species, cut.grade, cut.cut_as) == name)
    .sum(cut => if cut.cut_by <= date { cut.volume } else { 0 })
}

test "one more extension makes nothing due sooner, and only moves its own stand's salvage" (
  drawn: Drawn,
) {
  sale = drawn.world().sale()
  last = sale.extensions.last() else return
  after = revised(sale) else return
  before = revise(Sale { ..sale, extensions: sale.extensions[..sale.extensions.size - 1] })
  limits = sale.contract.stands.filter(stand => stand.name == last.stand).map(stand => stand.cut_by)
    + sale.acceptances.filter(one => one.stand == last.stand).map(one => one.cut_by)

  for cut in after.cutting_list.filter(cut => cut.kind != :substitute) {
    if cut.kind == :salvage and cut.stand == last.stand {
      expect due_by(after, cut, cut.cut_by) <= due_by(before, cut, cut.cut_by)
      expect limits.any(limit => cut.cut_by <= limit)
    } else {
      expect before.cutting_list.has(cut)
    }
  }

  expect after.price.reduction >= before.price.reduction
}

test "an extension moves no loss that was found by the day it was agreed" (drawn: Drawn) {
  sale = drawn.world().sale()
  revision = revised(sale) else return
  for one in sale.extensions {
    earlier = sale.extensions.filter(other => other.date < one.date)
    expect revise(Sale { ..sale, extensions: earlier }).losses
        .filter(loss => loss.found <= one.date)
      == revision.losses.filter(loss => loss.found <= one.date)
  }
}

test "a late buyer gains nothing by getting an extension before the next survey" (
  drawn: Drawn,
  wait: Count,
) {
  var sale = Sale { ..drawn.world().sale(), as_of: day(300) }
  for edit stand in sale.contract.stands { stand.cut_by = day(300) }
  for edit one in sale.acceptances { one.cut_by = day(300) }
  before = revised(sale) else return
  late = before.salvage_deadlines.map(due => due.stand)
  sale.extensions.append(late.map(stand => Extension { stand, date: day(100), cut_by: day(300) }))
  left = before.cutting_list.filter(cut => late.has(cut.stand))
  sale.surveys.append(ruin(left, 100 + 60 * wait))

  after = revise(sale)
  expect after.salvage_deadlines.all(due => not due.is_overdue)
  expect after.price == before.price and after.shortfalls == before.shortfalls
}

// Draws one of the characters that have a Unicode property.
fn char_with(property: Str, edit rng: Rng) -> Char {
  bounds = unicode.property_ranges(property) else panic("a known property")
  at = 2 * rng.below(bounds.size / 2)
  Char.of(u32(rng.between(bounds[at], bounds[at + 1]))) else panic("a range holds characters")
}

// Returns the name with other spacing, or with a character in it that doesn't show.
fn disguised(name: Str, edit rng: Rng) -> Text {
  space = char_with("White_Space", edit rng)
  at = rng.between(0, name.size)
  disguises: List<Text> = [
    "{name[..at]}{char_with("Default_Ignorable_Code_Point", edit rng)}{name[at..]}",
    "{space}{name}",
    "{name}{space}",
    name.replace(" ", "{space}"),
    name.replace(" ", " {space}"),
  ]

  rng.choice(disguises.filter(other => other != name)) else panic("a longer name differs")
}

test "no stand gets into the register under a name that only looks like its own" (
  drawn: Drawn,
  seed: u64,
) {
  sale = drawn.world().sale()
  var rng = random.new(seed)
  for name in sale.contract.stands.map(sold => sold.name) + sale.register.map(one => one.name) {
    double = spruce_stand(disguised(name, edit rng), "A", 500)
    doubled = Sale { ..sale, register: sale.register + [double] }
    expect revise(doubled) fails Problem { reason: :two_spellings, .. }
  }
}
