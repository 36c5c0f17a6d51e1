// The rules in NOTES.md, in terms of the sale that the forester gives and the revision that they
// get. `timber.revise` is proved to keep them, and none of this code runs.
import ./cutting { Cut, Harvested }
import ./history { Loss }
import ./sale { Lot, Sale, SoldStand }
import ./timber { Revision }

// The lines of a revision that name one contracted lot.
pub spec data Account { losses: List<Loss>, harvested: List<Harvested>, standing: List<Cut> }

pub spec fn account(revision: Revision, stand: Str, lot: Lot) -> Account {
  Account {
    losses: revision.losses.filter(loss => loss.is_of(stand, lot)),
    harvested: revision.harvested.filter(cut => cut.is_of(stand, lot)),
    standing: revision.cutting_list.filter(cut => cut.is_of(stand, lot)),
  }
}

// Rule 5. Every contracted cubic metre is either cut or on the cutting list.
pub spec fn Account.has_all_wood(self, lot: Lot) -> Bool {
  @harvested.sum(cut => cut.volume.units) + @standing.sum(cut => cut.volume.units)
    == lot.volume.units
}

// Rule 5. Apart from the substitutes, every line is in the account of some contracted lot.
pub spec fn names_only_contracted_lots(sale: Sale, revision: Revision) -> Bool {
  stands = sale.contract.stands
  revision.losses.all(
    loss => stands.any(stand => stand.lots.any(lot => loss.is_of(stand.name, lot)))
  )
    and revision.harvested.all(
      cut => stands.any(stand => stand.lots.any(lot => cut.is_of(stand.name, lot)))
    )
    and revision.cutting_list.all(cut => {
      cut.kind == :substitute
        or stands.any(stand => stand.lots.any(lot => cut.is_of(stand.name, lot)))
    })
}
