// What the forester supplies. Stands, species and grades are named freely, and lists of records may
// be in any order.
import json { Json }
import time { Date }
import ./risk { Clause }
import ./units { Price, Rank, Volume }

part sale_terms

pub data Sale {
  as_of: Date,         // The day of the revision.
  grades: List<Text>,  // From the best to the worst.
  contract: Contract,
  salvage_prices: List<SalvagePrice> = [],
  register: List<Stand> = [],  // The owner's stands, in the order they should be offered.
  surveys: List<Survey> = [],
  harvests: List<Harvest> = [],
  acceptances: List<Acceptance> = [],
  declines: List<Decline> = [],
  extensions: List<Extension> = [],
}

pub type Days = Int where it >= 0

pub data Contract {
  signed: Date,
  risk_passes: Clause,
  salvage_days: Days,  // How long the buyer has to cut wood once it's found damaged.
  stands: List<SoldStand>,
}

pub data SoldStand { name: Text, cut_by: Date, lots: List<Lot> }

pub data Lot {
  species: Text,
  grade: Text,
  volume: Volume,
  price: Price,
  replaced: Volume = 0,  // Lost wood whose substitute was agreed without an Acceptance.
}

pub data SalvagePrice { species: Text, grade: Text, price: Price }

// `status` has no default, so that leaving it out can't put a protected stand on offer.
pub data Stand { name: Text, status: Status, stock: List<Stock> = [] }
pub type Status = available | protected | sold

// Wood that is standing on the day of the revision, and accepted wood even once it's cut.
pub data Stock { species: Text, grade: Text, volume: Volume }

// `damage` is all the damaged wood that is standing that morning, and not just what's new.
pub data Survey { stand: Text, date: Date, infested_since: Date? = none, damage: List<Damage> = [] }

// Wood that was contracted or registered as `grade`, and is of the grade `now`.
pub data Damage { species: Text, grade: Text, now: Text, volume: Volume }

// Wood that was cut. `grade` is that of its contracted lot, or of the stock that it was accepted
// from. Without `cut_as`, it was still sound.
pub data Harvest {
  stand: Text,
  date: Date,
  species: Text,
  grade: Text,
  cut_as: Text? = none,
  volume: Volume,
}

// An offer that the buyer took on `date`, though its volume and deadline may differ. It's wood of
// the grade `cut_as` in `stand`, for the lot that `replaces` was to deliver as `grade`.
pub data Acceptance {
  date: Date,
  stand: Text,
  replaces: Text,
  species: Text,
  grade: Text,
  cut_as: Text,
  volume: Volume,
  price: Price,
  cut_by: Date,
}

// The buyer doesn't want `stand` for the lot that `replaces` was to deliver.
pub data Decline { replaces: Text, species: Text, grade: Text, stand: Text }

// On `date`, the seller gave the buyer until `cut_by` to clear the stand's salvage.
pub data Extension { stand: Text, date: Date, cut_by: Date }

pub Sale is Json

// Reads a sale from JSON. An unknown field is refused, since a misspelled one could hide a survey.
pub fn Sale.from_json(source: [u8]) -> Sale fails json.Error { json.decode_strict<Sale>(source) }

// The rest is how the library reads those records.

// Names a contracted lot, or a stock in the register, throughout the sale.
pub data WoodName { stand: Text, species: Text, grade: Text }

internal fn Lot.name_in(self, stand: Str) -> WoodName {
  WoodName { stand, species: @species, grade: @grade }
}

internal fn Stock.name_in(self, stand: Str) -> WoodName {
  WoodName { stand, species: @species, grade: @grade }
}

internal fn Damage.name_in(self, stand: Str) -> WoodName {
  WoodName { stand, species: @species, grade: @grade }
}

internal fn Harvest.name(self) -> WoodName {
  WoodName { stand: @stand, species: @species, grade: @grade }
}

internal fn Acceptance.lot(self) -> WoodName {
  WoodName { stand: @replaces, species: @species, grade: @grade }
}

internal fn Acceptance.stock(self) -> WoodName {
  WoodName { stand: @stand, species: @species, grade: @cut_as }
}

internal fn Decline.lot(self) -> WoodName {
  WoodName { stand: @replaces, species: @species, grade: @grade }
}

internal fn Survey.is_clean(self) -> Bool {
  claim result == (self == Survey { stand: @stand, date: @date })

  @damage.is_empty() and @infested_since is none
}

// Takes a lot in the survey's stand. A clean survey finds 0 in every lot, and any other says
// nothing of a lot that it has no line for.
internal fn Survey.is_of(self, lot: WoodName) -> Bool {
  claim result
    == if @damage.size == 0 {
      @infested_since is none
    } else {
      any line in @damage { (line.species, line.grade) == (lot.species, lot.grade) }
    }

  @is_clean() or @damage.any(damage => damage.species == lot.species and damage.grade == lot.grade)
}

internal fn Sale.rank_of(self, grade: Str) -> Rank {
  claim result == @rank(grade) and result < @grades.size and @grades[result] == grade

  @grades.find_where(name => name == grade) else panic("a valid sale has every grade on its scale")
}

pub fn Sale.salvage_price(self, species: Str, grade: Str) -> Price? {
  @salvage_prices.first_where(listed => listed.species == species and listed.grade == grade)?.price
}

pub const last_date = Date { year: 9999, month: 12, day: 31 }

// A salvage period that outlasts the calendar ends on its last day.
pub fn Contract.salvage_deadline(self, start: Date) -> Date {
  start.plus_days(@salvage_days) else last_date
}
