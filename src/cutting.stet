// Lists what is left to cut, what has been cut, and when the damaged wood is due.
import json { Json }
import time { Date }
import ./history { LotHistory }
import ./sale { Sale }
import ./substitutes { Offer }
import ./units { CubicMetres, Price }

pub type Kind = salvage | sound | substitute

// A line of the cutting list. The wood was contracted as `grade`, and is to be cut as `cut_as`.
pub data Cut {
  cut_by: Date,
  stand: Text,
  kind: Kind,
  species: Text,
  grade: Text,
  cut_as: Text,
  volume: CubicMetres,
  price: Price,
}

// Wood that has been cut, and the price that it was settled at.
pub data Harvested {
  date: Date,
  stand: Text,
  species: Text,
  grade: Text,
  cut_as: Text,
  volume: CubicMetres,
  price: Price,
}

pub data Deadline { cut_by: Date, stand: Text, volume: CubicMetres, is_overdue: Bool }

pub Cut is Json
pub Harvested is Json
pub Deadline is Json

pub fn left_to_cut(sale: Sale, history: LotHistory) -> List<Cut> {
  alike = history.ledger.standing.group_by(parcel => (parcel.due, parcel.rank, parcel.price))
  alike.map(((cut_by, rank, price), parcels) => Cut {
    cut_by,
    stand: history.stand,
    kind: if rank == history.ledger.contracted.rank { :sound } else { :salvage },
    species: history.lot.species,
    grade: history.lot.grade,
    cut_as: sale.grades[rank],
    volume: parcels.sum(parcel => parcel.volume),
    price,
  })
}

pub fn substitute_cut(offer: Offer) -> Cut {
  Cut {
    cut_by: offer.cut_by,
    stand: offer.stand,
    kind: :substitute,
    species: offer.species,
    grade: offer.grade,
    cut_as: offer.cut_as,
    volume: offer.volume,
    price: offer.price,
  }
}

pub fn harvested(sale: Sale, history: LotHistory) -> List<Harvested> {
  alike = history.ledger.felled.group_by(cut => (cut.date, cut.parcel.rank, cut.parcel.price))
  alike.map(((date, rank, price), cuts) => Harvested {
    date,
    stand: history.stand,
    species: history.lot.species,
    grade: history.lot.grade,
    cut_as: sale.grades[rank],
    volume: cuts.sum(cut => cut.parcel.volume),
    price,
  })
}

// Adds up the salvage wood that each stand has due on each day, in the cutting list's order.
pub fn salvage_deadlines(cutting_list: [Cut], today: Date) -> List<Deadline> {
  due = cutting_list.filter(cut => cut.kind == :salvage).group_by(cut => (cut.cut_by, cut.stand))
  due.map(((cut_by, stand), cuts) => Deadline {
    cut_by,
    stand,
    volume: cuts.sum(cut => cut.volume),
    is_overdue: cut_by < today,
  })
}
