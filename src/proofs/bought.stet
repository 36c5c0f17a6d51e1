// Why a Bought that was given a sale's stands and acceptances answers as they do.
part of bought

pub spec fn Scope.is_in(self, stand: Str, lots: [Lot]) -> Bool {
  match self {
    :stand(name) => name == stand
    :species(name, species) => name == stand and lots.any(lot => lot.species == species)
    :wood(wood) => wood.stand == stand
      and lots.any(lot => lot.species == wood.species and lot.grade == wood.grade)
  }
}

spec fn Scope.includes(self, one: Acceptance) -> Bool {
  match self {
    :stand(name) => one.stand == name
    :species(name, species) => one.stand == name and one.species == species
    :wood(wood) => one.is_from(wood)
  }
}

pub spec fn Bought.has_contracted(self, stands: [SoldStand]) -> Bool {
  every scope: Scope {
    @contracted.has(scope) == stands.any(stand => scope.is_in(stand.name, stand.lots))
  }
}

// It has what it had before, and this stand with these lots.
pub spec fn Bought.has_added(self, before: Bought, stand: Str, lots: [Lot]) -> Bool {
  identical(@first_accepted, before.first_accepted) and every scope: Scope {
    @contracted.has(scope) == (before.contracted.has(scope) or scope.is_in(stand, lots))
  }
}

pub spec fn Bought.has_accepted(self, acceptances: [Acceptance]) -> Bool {
  every scope: Scope {
    if @first_accepted.get(scope) is some(first) {
      acceptances.any(one => scope.includes(one) and one.date == first)
        and acceptances.all(one => not scope.includes(one) or first <= one.date)
    } else {
      acceptances.all(one => not scope.includes(one))
    }
  }
}

pub proof fn answers_as_sale(bought: Bought, sale: Sale) {
  require bought.has_contracted(sale.contract.stands) and bought.has_accepted(sale.acceptances)
  claim bought.is_of(sale)
}
