// Decides who bears a loss of grade.
import json { Json }
import time { Date }

pub type Party = seller | buyer

// The clause that says when the risk passes from the seller to the buyer.
pub type Clause = at_signing | on(Date) | at_felling

// Why a loss falls where it does.
pub table Ground     | party: Party | explanation: Str {
  before_risk_passed | :seller      | "before the risk passed"
  after_risk_passed  | :buyer       | "after the risk passed"
  missed_deadline    | :buyer       | "after a missed deadline"
}

pub Party is Json
pub Clause is Json
pub Ground is Json

// When standing wood lost its grade.
pub data Timing {
  happened: Date,
  found: Date,
  deadline: Date,  // One that the buyer still answers for missing, or else the stand's next.
}

fn Clause.has_passed(self, signed: Date, day: Date) -> Bool {
  match self {
    :at_signing => day >= signed
    :on(date) => day >= date
    :at_felling => false  // The wood was standing when it lost its grade.
  }
}

pub spec fn is_sellers_risk(clause: Clause, signed: Date, day: Date) -> Bool {
  match clause {
    :at_signing => day < signed
    :on(date) => day < date
    :at_felling => true
  }
}

pub spec fn is_before_acceptance(day: Date, accepted: Date?) -> Bool {
  accepted is some(date) and day < date
}

// The risk for accepted wood never passes before its date. A missed deadline outranks that.
pub fn for_wood_accepted(accepted: Date?, happened: Date, ground: Ground) -> Ground {
  claim (result == :missed_deadline) == (ground == :missed_deadline)
  claim if ground != :missed_deadline {
    (result.party == :seller)
      == (ground.party == :seller or is_before_acceptance(happened, accepted))
  }

  if ground == :after_risk_passed and accepted is some(date) and happened < date {
    :before_risk_passed
  } else {
    ground
  }
}

pub fn assign(clause: Clause, signed: Date, timing: Timing) -> Ground {
  // Decay after a missed deadline is the buyer's, whatever the clause says.
  claim if timing.found > timing.deadline { result.party == :buyer }

  // A buyer who is on time is never blamed for being late, and bears what the clause says.
  claim (result == :missed_deadline) == (timing.found > timing.deadline)
  claim if timing.found <= timing.deadline {
    (result.party == :seller) == is_sellers_risk(clause, signed, timing.happened)
  }

  if timing.found > timing.deadline { return :missed_deadline }
  if clause.has_passed(signed, timing.happened) { :after_risk_passed } else { :before_risk_passed }
}
