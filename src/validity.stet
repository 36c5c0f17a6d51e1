// What a sale has to be like, or else it's refused. Three more conditions are in sale_terms.stet:
// `is_unambiguous`, `passes_risk_once_signed` and `has_falling_prices`. None of this code runs.
import time { Date }
import ./infestation { finds_beetles }
import ./sale { Acceptance, Damage, Sale, Survey, WoodName }

// Each acceptance is of comparable wood for a contracted lot, from a stand that could be offered.
pub spec fn has_valid_acceptances(sale: Sale) -> Bool {
  every one in sale.acceptances { has_valid_terms(sale, one) and has_valid_stand(sale, one) }
}

pub spec fn has_valid_terms(sale: Sale, one: Acceptance) -> Bool {
  sale.contract.signed <= one.date <= sale.as_of
    and one.date <= one.cut_by
    and one.volume > 0
    and sale.rank(one.cut_as) <= sale.rank(one.grade)
    and any stand in sale.contract.stands {
      stand.name == one.replaces
        and stand.lots.any(
          lot => (lot.species, lot.grade, lot.price) == (one.species, one.grade, one.price)
        )
    }
}

pub spec fn has_valid_stand(sale: Sale, one: Acceptance) -> Bool {
  sale.contract.stands.all(stand => stand.name != one.stand)
    and sale.surveys_of(one.stand)
      .all(survey => survey.date > one.date or not finds_beetles(survey))
    and any stand in sale.register {
      stand.name == one.stand and stand.status == :available and any stock in stand.stock {
        name = WoodName { stand: stand.name, species: stock.species, grade: stock.grade }
        one.is_from(name) and sale.accepted_from(name) <= stock.volume.units
      }
    }
}

// Each extension has its dates in order, and is for a stand that the buyer has wood in.
pub spec fn has_valid_extensions(sale: Sale) -> Bool {
  every one in sale.extensions {
    sale.contract.signed <= one.date <= sale.as_of
      and one.date <= one.cut_by
      and (is_accepted_from(sale, one.stand) or any stand in sale.contract.stands {
        stand.name == one.stand and stand.lots.any(lot => lot.volume > 0)
      })
  }
}

// No damage to a species that the buyer has in a stand is left out of the accounts.
pub spec fn drops_no_damage(sale: Sale) -> Bool {
  every survey in sale.surveys {
    every line in survey.damage { is_placed(sale, survey, line) }
  }
}

pub spec fn is_placed(sale: Sale, survey: Survey, line: Damage) -> Bool {
  if had_bought(sale, survey.stand, line.species, survey.date) {
    is_bought(sale, WoodName { stand: survey.stand, species: line.species, grade: line.grade })
  }
}

// The stand has a contracted lot of the species, or wood of it that was accepted before the day.
pub spec fn had_bought(sale: Sale, name: Str, species: Str, day: Date) -> Bool {
  sale.acceptances.any(one => one.stand == name and one.species == species and one.date < day)
    or any stand in sale.contract.stands {
      stand.name == name and stand.lots.any(lot => lot.species == species)
    }
}

// The wood is a contracted lot, or a stock with an acceptance of any date.
pub spec fn is_bought(sale: Sale, wood: WoodName) -> Bool {
  sale.acceptances.any(one => one.is_from(wood)) or any stand in sale.contract.stands {
    stand.name == wood.stand
      and stand.lots.any(lot => lot.species == wood.species and lot.grade == wood.grade)
  }
}

pub spec fn is_accepted_from(sale: Sale, stand: Str) -> Bool {
  sale.acceptances.any(one => one.stand == stand)
}
