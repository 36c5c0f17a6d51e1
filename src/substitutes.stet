// Offers healthy stands in place of the wood that the seller can no longer deliver at its grade.
import json { Json }
import time { Date }
import ./allocation { Wood }
import ./history { LotHistory }
import ./infestation { finds_beetles }
import ./sale { Sale, Stock }
import ./units { CubicMetres, Price, Volume }

// Wood of the grade `cut_as` in `stand`, for the lot that `replaces` was to deliver as `grade`.
pub data Offer {
  stand: Text,
  replaces: Text,
  species: Text,
  grade: Text,
  cut_as: Text,
  volume: Volume,
  price: Price,
  cut_by: Date,
}

// Lost wood that nothing comparable is left to replace.
pub data Shortfall { stand: Text, species: Text, grade: Text, volume: CubicMetres }

pub data Proposal { offers: List<Offer>, shortfalls: List<Shortfall> }

pub Offer is Json
pub Shortfall is Json

data Supply { stand: Text, stock: Stock }

// The stand is in the register, and no record says that it's protected, sold or infested.
pub spec fn may_be_offered(sale: Sale, name: Str) -> Bool {
  sale.register.any(stand => stand.name == name)
    and sale.register.all(stand => stand.name != name or stand.status == :available)
    and sale.contract.stands.all(stand => stand.name != name)
    and sale.surveys.all(survey => survey.stand != name or not finds_beetles(survey))
}

// Takes a valid sale, and the histories of its lots.
pub fn propose(sale: Sale, lots: [LotHistory]) -> Proposal {
  claim every offer in result.offers { may_be_offered(sale, offer.stand) }

  // The best lots choose first, and take the nearest grade. That replaces as much as any choice
  // could, and doesn't give away good wood where plainer wood would do.
  owed = lots.sorted_by(history => history.ledger.contracted.rank)
  supplies = offerable_stock(sale).sorted_by(supply => -sale.rank_of(supply.stock.grade))
  needs = owed.map(history => Wood {
    species: history.lot.species,
    rank: history.ledger.contracted.rank,
    volume: volume_owed(history),
  })

  on_offer = supplies.map(supply => Wood {
    species: supply.stock.species,
    rank: sale.rank_of(supply.stock.grade),
    volume: supply.stock.volume,
  })

  var offers = List<Offer>(), missing: List<Volume> = needs.map(need => need.volume)
  for share in allocation.allocate(needs, on_offer) {
    offers.push(offer_for(sale, owed[share.need], supplies[share.supply], share.volume))
    missing[share.need] -= share.volume
  }

  var shortfalls = List<Shortfall>()
  for at, history in owed {
    if missing[at] == 0 { continue }
    lot = history.lot
    shortfalls.push(Shortfall {
      stand: history.stand,
      species: lot.species,
      grade: lot.grade,
      volume: missing[at],
    })
  }

  Proposal { offers, shortfalls }
}

// Wood is owed when it leaves its contracted grade, and not again if it decays further.
fn volume_owed(history: LotHistory) -> Volume {
  lost = history.losses
    .filter(loss => loss.borne_by == :seller and loss.from == loss.grade)
    .sum(loss => loss.volume)
  max(lost - history.lot.replaced, 0)
}

fn offerable_stock(sale: Sale) -> List<Supply> {
  claim every supply in result { may_be_offered(sale, supply.stand) }

  unavailable =
    Set.of(sale.register.filter(stand => stand.status != :available).map(stand => stand.name))
  contracted = Set.of(sale.contract.stands.map(stand => stand.name))
  infested = Set.of(sale.surveys.filter(finds_beetles).map(survey => survey.stand))

  var supplies = List<Supply>()
  for stand in sale.register {
    if unavailable.has(stand.name) or contracted.has(stand.name) or infested.has(stand.name) {
      continue
    }

    supplies.append(stand.stock.map(stock => Supply { stand: stand.name, stock }))
  }

  supplies
}

fn offer_for(sale: Sale, history: LotHistory, supply: Supply, volume: Volume) -> Offer {
  // The lot's own deadline may be close or past, and the buyer needs time to move to a new stand.
  earliest = sale.contract.salvage_deadline(sale.as_of)
  due = history.ledger.contracted.due
  Offer {
    stand: supply.stand,
    replaces: history.stand,
    species: supply.stock.species,
    grade: history.lot.grade,
    cut_as: supply.stock.grade,
    volume,
    price: history.lot.price,
    cut_by: if due < earliest { earliest } else { due },
  }
}
