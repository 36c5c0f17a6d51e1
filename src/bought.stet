// Looks up whether the buyer has some wood, and since when.
import time { Date }
import ./sale { Acceptance, Sale, SoldStand, WoodName }
import ./validity { had_bought, is_bought }

// The wood that a question is about: any in a stand, any of one species there, or one lot or stock.
pub type Scope = stand(Text) | species(stand: Text, species: Text) | wood(WoodName)

pub type Bought { contracted: Set<Scope>, first_accepted: Map<Scope, Date> }

pub fn Bought.new(sale: Sale) -> Bought {
  claim result.is_of(sale)

  Bought {
    contracted: Set.of(sale.contract.stands.flat_map(contracted_scopes)),
    first_accepted: first_days(sale.acceptances),
  }
}

// It answers as the sale's own records do.
pub spec fn Bought.is_of(self, sale: Sale) -> Bool {
  every wood: WoodName {
    WoodName { stand, species, .. } = wood
    @has(:wood(wood)) == is_bought(sale, wood) and every day: Date {
      @had(:species(stand, species), day) == had_bought(sale, stand, species, day)
    }
  }
}

pub fn Bought.is_contracted(self, scope: Scope) -> Bool { @contracted.has(scope) }

// Returns the day of the first acceptance, if there is one.
pub fn Bought.accepted_on(self, scope: Scope) -> Date? { @first_accepted.get(scope) }

// The wood is contracted, or has an acceptance of any date.
pub fn Bought.has(self, scope: Scope) -> Bool {
  @contracted.has(scope) or @first_accepted.has(scope)
}

// The wood is contracted, or some was accepted before the day.
pub fn Bought.had(self, scope: Scope, day: Date) -> Bool {
  @contracted.has(scope) or (@first_accepted.get(scope) is some(first) and first < day)
}

// A stand is contracted even if it has no lots.
fn contracted_scopes(stand: SoldStand) -> List<Scope> {
  species = stand.lots.map(lot => Scope.species(stand.name, lot.species))
  lots = stand.lots.map(lot => Scope.wood(lot.name_in(stand.name)))
  [Scope.stand(stand.name)] + species + lots
}

fn first_days(acceptances: [Acceptance]) -> Map<Scope, Date> {
  var firsts = Map<Scope, Date>()
  for one in acceptances {
    keep_earliest(edit firsts, :stand(one.stand), one.date)
    keep_earliest(edit firsts, :species(one.stand, one.species), one.date)
    keep_earliest(edit firsts, :wood(one.stock()), one.date)
  }

  firsts
}

fn keep_earliest(edit firsts: Map<Scope, Date>, scope: Scope, day: Date) {
  edit first = firsts.get_or_insert(scope, day)
  first = min(first, day)
}
