// Offers healthy stands in place of the wood that the seller can no longer deliver at its grade.
import json { Json }
import time { Date }
import ./allocation { Need, Wood, given_to, taken_from }
import ./debts { Debt }
import ./infestation { finds_beetles }
import ./sale { Lot, Sale, Stand, Stock, WoodName, last_date }
import ./tally
import ./units { CubicMetres, Price, Volume }

part proofs/substitutes

// Wood of the grade `cut_as` in `stand`, for the lot that `replaces` was to deliver as `grade`.
pub data Offer {
  stand: Text,
  replaces: Text,
  species: Text,
  grade: Text,
  cut_as: Text,
  volume: Volume,
  price: Price,
  cut_by: Date,
}

// Lost wood that nothing comparable is left to replace. A surplus has the same form, and can add up
// to more than a Volume holds.
pub data Shortfall { stand: Text, species: Text, grade: Text, volume: CubicMetres }

pub data Proposal { offers: List<Offer>, shortfalls: List<Shortfall> }

pub Offer is Json
pub Shortfall is Json

data Supply { stand: Text, stock: Stock }

fn Supply.name(self) -> WoodName { @stock.name_in(@stand) }

// The stand is in the register, and no record says that it's protected, sold or infested.
pub spec fn may_be_offered(sale: Sale, name: Str) -> Bool {
  sale.register.any(stand => stand.name == name)
    and sale.register.all(stand => stand.name != name or stand.status == :available)
    and sale.contract.stands.all(stand => stand.name != name)
    and sale.surveys.all(survey => survey.stand != name or not finds_beetles(survey))
}

pub spec fn Offer.is_for(self, stand: Str, lot: Lot) -> Bool {
  @replaces == stand and @species == lot.species and @grade == lot.grade
}

pub spec fn Offer.is_from(self, stand: Str, stock: Stock) -> Bool {
  @stand == stand and @species == stock.species and @cut_as == stock.grade
}

// The buyer has at least a salvage period from the day of the revision to cut the substitute.
pub spec fn Offer.leaves_time(self, sale: Sale) -> Bool {
  @cut_by == last_date
    or @cut_by.day_number() - sale.as_of.day_number() >= sale.contract.salvage_days
}

pub spec fn Offer.was_declined(self, sale: Sale) -> Bool {
  sale.is_declined(WoodName { stand: @replaces, species: @species, grade: @grade }, @stand)
}

pub spec fn Shortfall.is_of(self, stand: Str, lot: Lot) -> Bool {
  @stand == stand and @species == lot.species and @grade == lot.grade
}

// Each offer is of some stock in the register, and no stock is promised beyond its volume.
pub spec fn are_in_stock(sale: Sale, offers: [Offer]) -> Bool {
  offers.all(
    offer => sale.register.any(stand => stand.stock.any(stock => offer.is_from(stand.name, stock)))
  )
    and every stand in sale.register {
      every stock in stand.stock {
        promised_from(sale, offers, stand.name, stock) <= stock.volume.units
      }
    }
}

// All the stock that could have made up the shortfall has been accepted or offered.
pub spec fn Shortfall.is_unavoidable(self, sale: Sale, offers: [Offer]) -> Bool {
  every stand in sale.register {
    every stock in stand.stock {
      if may_be_offered(sale, stand.name) and @could_use(sale, stand.name, stock) {
        promised_from(sale, offers, stand.name, stock) == stock.volume.units
      }
    }
  }
}

spec fn Shortfall.could_use(self, sale: Sale, stand: Str, stock: Stock) -> Bool {
  stock.species == @species
    and sale.rank(stock.grade) <= sale.rank(@grade)
    and not sale.is_declined(WoodName { stand: @stand, species: @species, grade: @grade }, stand)
}

spec fn promised_from(sale: Sale, offers: [Offer], stand: Str, stock: Stock) -> Int {
  name = WoodName { stand, species: stock.species, grade: stock.grade }
  sale.accepted_from(name) + offered_from(offers, stand, stock)
}

spec fn offered_from(offers: [Offer], stand: Str, stock: Stock) -> Int {
  offers.sum(offer => if offer.is_from(stand, stock) { offer.volume.units } else { 0 })
}

// What is offered for a lot, together with what it's still short of.
pub spec fn offered_or_short(
  offers: [Offer],
  shortfalls: [Shortfall],
  stand: Str,
  lot: Lot,
) -> Int {
  offers.sum(offer => if offer.is_for(stand, lot) { offer.volume.units } else { 0 })
    + listed_for(shortfalls, stand, lot)
}

pub spec fn listed_for(lines: [Shortfall], stand: Str, lot: Lot) -> Int {
  lines.sum(line => if line.is_of(stand, lot) { line.volume.units } else { 0 })
}

// Takes a valid sale, and what each of its lots is owed.
pub fn propose(sale: Sale, debts: [Debt]) -> Proposal {
  proved require sale.is_unambiguous() and debts.all_distinct(debt => debt.name())
  proved require are_in_stock(sale, [])

  claim every offer in result.offers { may_be_offered(sale, offer.stand) }
  claim every offer in result.offers { offer.leaves_time(sale) and not offer.was_declined(sale) }
  claim are_in_stock(sale, result.offers)
  claim every short in result.shortfalls { short.is_unavoidable(sale, result.offers) }
  claim every offer in result.offers {
    sale.rank(offer.cut_as) <= sale.rank(offer.grade) and any debt in debts {
      offer.is_for(debt.stand, debt.lot) and offer.price == debt.lot.price
    }
  }

  claim every debt in debts {
    offered_or_short(result.offers, result.shortfalls, debt.stand, debt.lot)
      == max(debt.balance.units, 0)
  }

  // The best lots choose first, and take the nearest grade. Unless stands were declined, that
  // replaces as much as any choice could. It doesn't give away good wood where plainer wood would
  // do.
  owed = debts.sorted_by(debt => sale.rank_of(debt.lot.grade))
  supplies = offerable_stock(sale).sorted_by(supply => -sale.rank_of(supply.stock.grade))
  needs = needs_of(sale, owed)
  on_offer = unaccepted(sale, supplies)

  var offers = List<Offer>(), missing: List<Volume> = needs.map(need => need.volume)
  shares = allocation.allocate(needs, on_offer)
  prove owed.all_distinct(debt => debt.name())
  prove supplies.all_distinct(supply => supply.name())
  for done, share in shares {
    invariant every at, supply in supplies {
      offered_from(offers, supply.stand, supply.stock) == taken_from(shares[..done], at)
    }

    invariant every at, debt in owed {
      offered_or_short(offers, [], debt.stand, debt.lot) + missing[at].units
        == needs[at].volume.units
    }

    invariant every at, need in needs {
      given_to(shares[..done], at) + missing[at].units == need.volume.units
    }

    invariant offers.all(offer => offer.leaves_time(sale) and not offer.was_declined(sale))
    invariant every offer in offers {
      sale.rank(offer.cut_as) <= sale.rank(offer.grade) and any debt in owed {
        offer.is_for(debt.stand, debt.lot) and offer.price == debt.lot.price
      }
    }

    prove on_offer[share.supply].would_do_for(needs[share.need])
    prove is_need_of(needs[share.need], sale, owed[share.need])
      and is_rest_of(on_offer[share.supply], sale, supplies[share.supply])
    offers.push(offer_for(sale, owed[share.need], supplies[share.supply], share.volume))
    missing[share.need] -= share.volume
  }

  proof stock_suffices(sale, supplies, offers)

  var shortfalls = List<Shortfall>()
  for at, debt in owed {
    invariant every other, lot in owed {
      offered_or_short([], shortfalls, lot.stand, lot.lot)
        == if other < at { missing[other].units } else { 0 }
    }

    invariant every short in shortfalls { short.is_unavoidable(sale, offers) }

    if missing[at] == 0 { continue }
    Lot { species, grade, .. } = debt.lot
    shortfall = Shortfall { stand: debt.stand, species, grade, volume: missing[at] }
    prove every from, supply in supplies {
      if shortfall.could_use(sale, supply.stand, supply.stock) {
        promised_from(sale, offers, supply.stand, supply.stock) == supply.stock.volume.units
      }
    } by {
      prove is_need_of(needs[at], sale, debt) and is_rest_of(on_offer[from], sale, supply)
      prove on_offer[from].would_do_for(needs[at])
    }

    proof nothing_is_left(sale, supplies, offers, shortfall)
    shortfalls.push(shortfall)
  }

  Proposal { offers, shortfalls }
}

// Lists what was accepted beyond each lot's debt, with the best lots first as shortfalls are.
pub fn surpluses(sale: Sale, debts: [Debt]) -> List<Shortfall> {
  proved require debts.all_distinct(debt => debt.name())
  claim every debt in debts {
    listed_for(result, debt.stand, debt.lot) == max(-debt.balance.units, 0)
  }

  overpaid = debts.filter(debt => debt.balance < 0).sorted_by(debt => sale.rank_of(debt.lot.grade))
  overpaid.map(debt => Shortfall {
    stand: debt.stand,
    species: debt.lot.species,
    grade: debt.lot.grade,
    volume: -debt.balance,
  })
}

fn needs_of(sale: Sale, debts: [Debt]) -> List<Need> {
  claim result.size == debts.size and every at, need in result { is_need_of(need, sale, debts[at]) }

  declines = sale.declines.group_by(decline => decline.lot())
  debts.map(debt => Need {
    species: debt.lot.species,
    rank: sale.rank_of(debt.lot.grade),
    volume: max(debt.balance, 0),
    declined: Set.of((declines.get(debt.name()) else []).map(decline => decline.stand)),
  })
}

fn unaccepted(sale: Sale, supplies: [Supply]) -> List<Wood> {
  claim result.size == supplies.size
    and every at, wood in result { is_rest_of(wood, sale, supplies[at]) }

  accepted = tally.accepted_by_stock(sale)
  supplies.map(supply => Wood {
    stand: supply.stand,
    species: supply.stock.species,
    rank: sale.rank_of(supply.stock.grade),
    volume: supply.stock.volume - accepted.of(supply.name()),
  })
}

fn offerable_stock(sale: Sale) -> List<Supply> {
  proved require sale.is_unambiguous()
  claim every supply in result { may_be_offered(sale, supply.stand) }
  claim every supply in result {
    any stand in sale.register { stand.name == supply.stand and stand.stock.has(supply.stock) }
  }

  claim have_all_offerable(result, sale, sale.register)
  claim result.all_distinct(supply => supply.name())

  contracted = Set.of(sale.contract.stands.map(stand => stand.name))
  infested = Set.of(sale.surveys.filter(finds_beetles).map(survey => survey.stand))

  var supplies = List<Supply>()
  for at, stand in sale.register {
    invariant supplies.all(supply => sale.register[..at].any(done => done.name == supply.stand))

    if stand.status != :available or contracted.has(stand.name) or infested.has(stand.name) {
      continue
    }

    supplies.append(stand.stock.map(stock => Supply { stand: stand.name, stock }))
  }

  supplies
}

fn offer_for(sale: Sale, debt: Debt, supply: Supply, volume: Volume) -> Offer {
  claim result.leaves_time(sale)

  // The lot's own deadline may be close or past, and the buyer needs time to move to a new stand.
  earliest = sale.contract.salvage_deadline(sale.as_of)
  Offer {
    stand: supply.stand,
    replaces: debt.stand,
    species: supply.stock.species,
    grade: debt.lot.grade,
    cut_as: supply.stock.grade,
    volume,
    price: debt.lot.price,
    cut_by: if debt.cut_by < earliest { earliest } else { debt.cut_by },
  }
}
