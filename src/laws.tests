// Tries rules that need no model on generated sales. Most of them compare two revisions.
import ./helpers { day }
import ./sale { Contract, Damage, Sale, Survey }
import ./timber { Revision, revise }
import ./worlds { Count, Drawn, last_day, last_deadline }

fn revised(sale: Sale) -> Revision? {
  revise(sale) catch _ { return none }
}

test "the order of the records doesn't matter, and nor does a second copy of each survey" (
  drawn: Drawn,
) {
  sale = drawn.world().sale()
  shuffled = Sale {
    ..sale,
    surveys: sale.surveys.reversed() + sale.surveys,
    harvests: sale.harvests.reversed(),
  }

  expect revised(shuffled) == revised(sale)
}

test "a later survey that finds the same damage changes nothing" (drawn: Drawn, later: Count) {
  var sale = Sale { ..drawn.world().sale(), as_of: day(300), harvests: [] }
  first = revise(sale)
  sale.surveys += sale.surveys.map(survey => Survey { ..survey, date: day(last_day + later) })
  expect revise(sale) == first
}

test "wood cut before the infestation keeps its agreed price" (drawn: Drawn) {
  sale = drawn.world().sale()
  revision = revised(sale) else return
  for stand in sale.contract.stands {
    began = sale.surveys
        .filter(survey => survey.stand == stand.name)
        .filter(one => one.infested_since is not none or one.damage.any(found => found.volume > 0))
        .map(survey => survey.infested_since else survey.date)
        .min()
      else day(99)
    for cut in revision.harvested.filter(cut => cut.stand == stand.name and cut.date < began) {
      lot = stand.lots.first_where(lot => lot.species == cut.species and lot.grade == cut.grade)
      expect lot?.price == cut.price
    }
  }
}

test "once the buyer has left wood standing too long, no decay lowers the price" (drawn: Drawn) {
  var sale = Sale { ..drawn.world().sale(), as_of: day(300) }
  before = revised(sale) else return
  for stand in sale.contract.stands {
    damage = stand.lots.map(lot => Damage {
      species: lot.species,
      grade: lot.grade,
      now: "D",
      volume: before.cutting_list
        .filter(cut => (cut.stand, cut.species, cut.grade) == (stand.name, lot.species, lot.grade))
        .sum(cut => cut.volume),
    })

    sale.surveys.push(Survey { stand: stand.name, date: day(last_deadline + 1), damage })
  }

  after = revise(sale)
  expect after.cutting_list.all(cut => cut.kind == :substitute or cut.cut_as == "D")
  expect after.substitutes == before.substitutes
  expect after.price == before.price and after.shortfalls == before.shortfalls
}

test "a stand is revised as it would be if it had been sold alone" (drawn: Drawn) {
  sale = drawn.world().sale()
  together = revised(sale) else return
  for stand in sale.contract.stands {
    alone = revise(Sale {
      ..sale,
      contract: Contract { ..sale.contract, stands: [stand] },
      register: [],
      surveys: sale.surveys.filter(survey => survey.stand == stand.name),
      harvests: sale.harvests.filter(harvest => harvest.stand == stand.name),
    })

    expect alone.losses == together.losses.filter(loss => loss.stand == stand.name)
    expect alone.harvested == together.harvested.filter(cut => cut.stand == stand.name)
    expect alone.cutting_list == together.cutting_list.filter(cut => cut.stand == stand.name)
    expect alone.salvage_deadlines
      == together.salvage_deadlines.filter(due => due.stand == stand.name)
  }
}
