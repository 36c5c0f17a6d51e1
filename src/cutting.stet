// Lists what is left to cut, what has been cut, and when the damaged wood is due.
import json { Json }
import time { Date }
import ./history { LotHistory, are_distinct }
import ./ledger {
  Felled, Parcel, felled_from, felled_on, total, total_felled, total_from, value, value_felled,
}
import ./proofs/lists { lines_of_one, sum_by_lines }
import ./rules
import ./sale { Sale, WoodName }
import ./substitutes { Offer }
import ./units { CubicMetres, Price, Rank }

part proofs/cutting

pub type Kind = salvage | sound | substitute

// A line of the cutting list, for wood that is to be cut as `cut_as`. `grade` is that of its
// contracted lot, or of the stock that it was accepted from. For a substitute, which is still on
// offer, it's that of the lot that it would replace.
pub data Cut {
  cut_by: Date,
  stand: Text,
  kind: Kind,
  species: Text,
  grade: Text,
  cut_as: Text,
  volume: CubicMetres,
  price: Price,
}

// Wood that has been cut, and the price that it was settled at.
pub data Harvested {
  date: Date,
  stand: Text,
  species: Text,
  grade: Text,
  cut_as: Text,
  volume: CubicMetres,
  price: Price,
}

pub data Deadline { cut_by: Date, stand: Text, volume: CubicMetres, is_overdue: Bool }

pub Cut is Json
pub Harvested is Json
pub Deadline is Json

internal spec fn Cut.name(self) -> WoodName {
  WoodName { stand: @stand, species: @species, grade: @grade }
}

internal spec fn Harvested.name(self) -> WoodName {
  WoodName { stand: @stand, species: @species, grade: @grade }
}

internal spec fn Cut.is_of(self, lot: WoodName) -> Bool {
  @kind != :substitute and @stand == lot.stand and @species == lot.species and @grade == lot.grade
}

internal spec fn Harvested.is_of(self, lot: WoodName) -> Bool {
  @stand == lot.stand and @species == lot.species and @grade == lot.grade
}

pub spec fn harvested_on(cuts: [Harvested], day: Date) -> Int {
  cuts.sum(cut => if cut.date == day { cut.volume.units } else { 0 })
}

// The litres on these lines that are of this grade or a worse one.
pub spec fn listed_from(sale: Sale, cuts: [Cut], rank: Rank) -> Int {
  cuts.sum(cut => if sale.rank(cut.cut_as) >= rank { cut.volume.units } else { 0 })
}

pub spec fn harvested_from(sale: Sale, cuts: [Harvested], rank: Rank) -> Int {
  cuts.sum(cut => if sale.rank(cut.cut_as) >= rank { cut.volume.units } else { 0 })
}

// The lines hold just the wood that is standing in its ledger.
pub spec fn lists_standing(sale: Sale, cuts: [Cut], history: LotHistory) -> Bool {
  cuts.sum(cut => cut.volume.units) == total(history.ledger.standing)
    and cuts.sum(cut => cut.volume.units * cut.price.units) == value(history.ledger.standing)
    and (every rank: Rank {
      listed_from(sale, cuts, rank) == total_from(history.ledger.standing, rank)
    })
    and every cut in cuts {
      any parcel in history.ledger.standing {
        cut.cut_by == history.ledger.due_with(parcel, sale.extended_to(history.lot.stand))
          and cut.price == parcel.price
          and sale.grades.get(parcel.rank) == cut.cut_as
          and (cut.kind == :sound) == (parcel.rank == history.ledger.rank)
      }
    }
}

// The same, for the wood that has been cut.
pub spec fn lists_felled(sale: Sale, cuts: [Harvested], history: LotHistory) -> Bool {
  cuts.sum(cut => cut.volume.units) == total_felled(history.ledger.felled)
    and cuts.sum(cut => cut.volume.units * cut.price.units) == value_felled(history.ledger.felled)
    and (every rank: Rank {
      harvested_from(sale, cuts, rank) == felled_from(history.ledger.felled, rank)
    })
    and (every day: Date {
      harvested_on(cuts, day) == felled_on(history.ledger.felled, day)
    })
    and every cut in cuts {
      any felled in history.ledger.felled {
        cut.date == felled.date
          and cut.price == felled.parcel.price
          and sale.grades.get(felled.parcel.rank) == cut.cut_as
      }
    }
}

// Lists the standing wood of every lot and the substitutes, with the most urgent first.
pub fn cutting_list(sale: Sale, lots: [LotHistory], offers: [Offer]) -> List<Cut> {
  proved require sale.is_unambiguous() and are_distinct(lots)
  claim every history in lots {
    lists_standing(sale, result.filter(cut => cut.is_of(history.lot)), history)
  }

  claim every cut in result {
    cut.kind == :substitute or any history in lots { cut.is_of(history.lot) }
  }

  claim rules.lists_each_offer_once(result, offers)
  claim rules.are_in_order(result.map(cut => cut.cut_by))

  standing = all_left_to_cut(sale, lots)
  spec own = standing
  cuts = standing + offers.map(substitute_cut)
  spec unsorted = cuts
  sorted = cuts.sorted_by(cut => cut.cut_by)
  prove rules.lists_each_offer_once(sorted, offers) by {
    prove unsorted.filter(cut => cut.kind == :substitute) == offers.map(rules.as_listed)
  }

  prove every history in lots {
    lists_standing(sale, sorted.filter(cut => cut.is_of(history.lot)), history)
  } by {
    standing_among_offers(sale, history, own, offers.map(substitute_cut), sorted)
  }

  sorted
}

fn all_left_to_cut(sale: Sale, lots: [LotHistory]) -> List<Cut> {
  proved require sale.is_unambiguous() and are_distinct(lots)
  claim every history in lots {
    lists_standing(sale, result.filter(cut => cut.is_of(history.lot)), history)
  }

  claim every cut in result {
    any history in lots { cut.is_of(history.lot) }
  }

  extended = latest_extensions(sale)
  cuts = lots.flat_map(history => left_to_cut(sale, history, extended))

  prove every at, history in lots {
    lists_standing(sale, cuts.filter(cut => cut.is_of(history.lot)), history)
  } by {
    lines_of_one(
      lots,
      at,
      other => left_to_cut(sale, other, extended),
      cut => cut.is_of(history.lot),
    )
  }

  cuts
}

// Lists the wood that has been cut in every lot, by date.
pub fn already_cut(sale: Sale, lots: [LotHistory]) -> List<Harvested> {
  proved require sale.is_unambiguous() and are_distinct(lots)
  claim every history in lots {
    lists_felled(sale, result.filter(cut => cut.is_of(history.lot)), history)
  }

  claim every cut in result {
    any history in lots { cut.is_of(history.lot) }
  }

  claim rules.are_in_order(result.map(cut => cut.date))

  cuts = lots.flat_map(history => harvested(sale, history))
  sorted = cuts.sorted_by(cut => cut.date)
  prove every at, history in lots {
    lists_felled(sale, sorted.filter(cut => cut.is_of(history.lot)), history)
  } by {
    lines_of_one(lots, at, other => harvested(sale, other), cut => cut.is_of(history.lot))
    felled_in_any_order(
      sale,
      history,
      harvested(sale, history),
      sorted.filter(cut => cut.is_of(history.lot)),
    )
  }

  sorted
}

// Returns the day that each stand's salvage has been extended to.
fn latest_extensions(sale: Sale) -> Map<Text, Date> {
  claim every stand: Text { result.get(stand) == sale.extended_to(stand) }

  var latest = Map<Text, Date>()
  for at, one in sale.extensions {
    invariant every stand: Text {
      latest.get(stand)
        == sale.extensions[..at].filter(done => done.stand == stand).map(done => done.cut_by).max()
    }

    latest[one.stand] = max(one.cut_by, latest.get(one.stand) else one.cut_by)
  }

  latest
}

fn left_to_cut(sale: Sale, history: LotHistory, extended: Map<Text, Date>) -> List<Cut> {
  claim every cut in result { cut.is_of(history.lot) }
  claim if sale.is_unambiguous()
      and extended.get(history.lot.stand) == sale.extended_to(history.lot.stand) {
    lists_standing(sale, result, history)
  }

  extended_to: Date? = extended.get(history.lot.stand)
  standing = history.ledger.standing.map(parcel => Parcel {
    ..parcel,
    due: history.ledger.due_with(parcel, extended_to),
  })

  alike = standing.group_by(standing_key)
  cuts = alike.map(((cut_by, rank, price), parcels) => Cut {
    cut_by,
    stand: history.lot.stand,
    kind: if rank == history.ledger.rank { :sound } else { :salvage },
    species: history.lot.species,
    grade: history.lot.grade,
    cut_as: sale.grades[rank],
    volume: parcels.sum(parcel => parcel.volume),
    price,
  })

  proof groups_list_standing(sale, history, extended_to, standing, alike, cuts)
  cuts
}

// Wood of one lot shares a line if it has the same day, grade and price.
type Alike = (Date, Rank, Price)

fn standing_key(parcel: Parcel) -> Alike { (parcel.due, parcel.rank, parcel.price) }
fn felled_key(cut: Felled) -> Alike { (cut.date, cut.parcel.rank, cut.parcel.price) }

fn substitute_cut(offer: Offer) -> Cut {
  Cut {
    cut_by: offer.cut_by,
    stand: offer.stand,
    kind: :substitute,
    species: offer.species,
    grade: offer.grade,
    cut_as: offer.cut_as,
    volume: offer.volume,
    price: offer.price,
  }
}

fn harvested(sale: Sale, history: LotHistory) -> List<Harvested> {
  claim every cut in result { cut.is_of(history.lot) }
  claim if sale.is_unambiguous() { lists_felled(sale, result, history) }

  alike = history.ledger.felled.group_by(felled_key)
  lines = alike.map(((date, rank, price), cuts) => Harvested {
    date,
    stand: history.lot.stand,
    species: history.lot.species,
    grade: history.lot.grade,
    cut_as: sale.grades[rank],
    volume: cuts.sum(cut => cut.parcel.volume),
    price,
  })

  proof groups_list_felled(sale, history, alike, lines)
  lines
}

// Adds up the salvage wood that each stand has due on each day, in the cutting list's order.
pub fn salvage_deadlines(cutting_list: [Cut], today: Date) -> List<Deadline> {
  claim rules.sum_up_salvage(result, cutting_list, today)

  due = cutting_list.filter(cut => cut.kind == :salvage).group_by(cut => (cut.cut_by, cut.stand))
  due.map(((cut_by, stand), cuts) => Deadline {
    cut_by,
    stand,
    volume: cuts.sum(cut => cut.volume),
    is_overdue: cut_by < today,
  })
}
