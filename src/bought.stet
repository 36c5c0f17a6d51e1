// Looks up whether the buyer has some wood, and since when.
import time { Date }
import ./sale { Acceptance, Lot, Sale, SoldStand, WoodName }
import ./validity { had_bought, is_bought }

part proofs/bought

// The wood that a question is about: any in a stand, any of one species there, or one lot or stock.
pub type Scope = stand(Text) | species(stand: Text, species: Text) | wood(WoodName)

pub type Bought { contracted: Set<Scope> = Set(), first_accepted: Map<Scope, Date> = Map() }

pub fn Bought.new() -> Bought { Bought {} }

// Adds a contracted stand, which counts even with no lots. Returns false if it's there already.
pub fn Bought.add_stand(edit self, name: Str) -> Bool { @contracted.add(:stand(name)) }

// The same, for one of its lots.
pub fn Bought.add_lot(edit self, take lot: WoodName) -> Bool {
  @contracted.add(:species(lot.stand, lot.species))
  @contracted.add(:wood(lot))
}

pub fn Bought.add_acceptances(edit self, acceptances: [Acceptance]) {
  proved require @has_accepted([])
  claim @has_accepted(acceptances)

  for at, one in acceptances {
    invariant @has_accepted(acceptances[..at])

    @note_acceptance(:stand(one.stand), one.date)
    @note_acceptance(:species(one.stand, one.species), one.date)
    @note_acceptance(:wood(one.stock()), one.date)
  }
}

fn Bought.note_acceptance(edit self, scope: Scope, day: Date) {
  edit first = @first_accepted.get_or_insert(scope, day)
  first = min(first, day)
}

pub fn Bought.is_contracted(self, scope: Scope) -> Bool { @contracted.has(scope) }

// Returns the day of the first acceptance, if there is one.
pub fn Bought.accepted_on(self, scope: Scope) -> Date? { @first_accepted.get(scope) }

// The wood is contracted, or has an acceptance of any date.
pub fn Bought.has(self, scope: Scope) -> Bool {
  @contracted.has(scope) or @first_accepted.has(scope)
}

// The wood is contracted, or some was accepted before the day.
pub fn Bought.had(self, scope: Scope, day: Date) -> Bool {
  @contracted.has(scope) or (@first_accepted.get(scope) is some(first) and first < day)
}

// It answers as the sale's own records do.
pub spec fn Bought.is_of(self, sale: Sale) -> Bool {
  every wood: WoodName {
    WoodName { stand, species, .. } = wood
    @has(:wood(wood)) == is_bought(sale, wood) and every day: Date {
      @had(:species(stand, species), day) == had_bought(sale, stand, species, day)
    }
  }
}
