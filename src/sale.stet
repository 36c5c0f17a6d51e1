// What the forester supplies. Stands, species and grades are named freely, and lists of records may
// be in any order.
import json { Json }
import time { Date }
import ./risk { Clause }
import ./units { Price, Rank, Volume }

pub data Sale {
  as_of: Date,         // The day of the revision.
  grades: List<Text>,  // From the best to the worst.
  contract: Contract,
  salvage_prices: List<SalvagePrice> = [],
  register: List<Stand> = [],  // The owner's stands, in the order they should be offered.
  surveys: List<Survey> = [],
  harvests: List<Harvest> = [],
  acceptances: List<Acceptance> = [],
  declines: List<Decline> = [],
  extensions: List<Extension> = [],
}

// Names a contracted lot, or a stock in the register, throughout the sale.
pub data WoodName { stand: Text, species: Text, grade: Text }

pub type Days = Int where it >= 0

pub data Contract {
  signed: Date,
  risk_passes: Clause,
  salvage_days: Days,  // How long the buyer has to cut wood once it's found damaged.
  stands: List<SoldStand>,
}

// The clause names no day before the signing.
pub spec fn Contract.passes_risk_once_signed(self) -> Bool {
  if @risk_passes is :on(date) { @signed <= date }
}

pub data SoldStand { name: Text, cut_by: Date, lots: List<Lot> }

pub data Lot {
  species: Text,
  grade: Text,
  volume: Volume,
  price: Price,
  replaced: Volume = 0,  // Lost wood that an earlier amendment has found a substitute for.
}

internal fn Lot.name_in(self, stand: Str) -> WoodName {
  WoodName { stand, species: @species, grade: @grade }
}

pub data SalvagePrice { species: Text, grade: Text, price: Price }

// `status` has no default, so that leaving it out can't put a protected stand on offer.
pub data Stand { name: Text, status: Status, stock: List<Stock> = [] }
pub type Status = available | protected | sold

// Wood that is standing on the day of the revision, and accepted wood even once it's cut.
pub data Stock { species: Text, grade: Text, volume: Volume }

internal fn Stock.name_in(self, stand: Str) -> WoodName {
  WoodName { stand, species: @species, grade: @grade }
}

// `damage` is all the damaged wood that is standing that morning, and not just what's new.
pub data Survey { stand: Text, date: Date, infested_since: Date? = none, damage: List<Damage> = [] }

pub spec fn Survey.looks_back(self) -> Bool {
  if @infested_since is some(since) { since <= @date }
}

internal fn Survey.is_clean(self) -> Bool {
  claim result == (self == Survey { stand: @stand, date: @date })

  @damage.is_empty() and @infested_since is none
}

// Takes a lot in the survey's stand. A clean survey finds 0 in every lot, and any other says
// nothing of a lot that it has no line for.
internal fn Survey.is_of(self, lot: WoodName) -> Bool {
  claim result
    == if @damage.size == 0 {
      @infested_since is none
    } else {
      any line in @damage { (line.species, line.grade) == (lot.species, lot.grade) }
    }

  @is_clean() or @damage.any(damage => damage.species == lot.species and damage.grade == lot.grade)
}

// Wood that was contracted or registered as `grade`, and is of the grade `now`.
pub data Damage { species: Text, grade: Text, now: Text, volume: Volume }

internal fn Damage.name_in(self, stand: Str) -> WoodName {
  WoodName { stand, species: @species, grade: @grade }
}

// Wood that was contracted as `grade`. Without `cut_as`, it was still sound when it was cut.
pub data Harvest {
  stand: Text,
  date: Date,
  species: Text,
  grade: Text,
  cut_as: Text? = none,
  volume: Volume,
}

internal fn Harvest.name(self) -> WoodName {
  WoodName { stand: @stand, species: @species, grade: @grade }
}

// The litres that one stand's harvest records take from a lot on one day.
pub spec fn recorded_on(harvests: [Harvest], lot: WoodName, day: Date) -> Int {
  harvests.sum(harvest => harvest.litres_on(lot, day))
}

internal spec fn Harvest.litres_on(self, lot: WoodName, day: Date) -> Int {
  if @is_of(lot, day) { @volume.units } else { 0 }
}

spec fn Harvest.is_of(self, lot: WoodName, day: Date) -> Bool {
  @species == lot.species and @grade == lot.grade and @date == day
}

// An offer that the buyer took on `date`, though its volume and deadline may differ. It's wood of
// the grade `cut_as` in `stand`, for the lot that `replaces` was to deliver as `grade`.
pub data Acceptance {
  date: Date,
  stand: Text,
  replaces: Text,
  species: Text,
  grade: Text,
  cut_as: Text,
  volume: Volume,
  price: Price,
  cut_by: Date,
}

internal fn Acceptance.lot(self) -> WoodName {
  WoodName { stand: @replaces, species: @species, grade: @grade }
}

internal fn Acceptance.stock(self) -> WoodName {
  WoodName { stand: @stand, species: @species, grade: @cut_as }
}

internal spec fn Acceptance.is_from(self, stock: WoodName) -> Bool {
  @stand == stock.stand and @species == stock.species and @cut_as == stock.grade
}

internal spec fn Acceptance.is_for(self, lot: WoodName) -> Bool {
  @replaces == lot.stand and @species == lot.species and @grade == lot.grade
}

// The litres that were accepted from a stock.
internal spec fn Sale.accepted_from(self, stock: WoodName) -> Int {
  @acceptances.sum(one => if one.is_from(stock) { one.volume.units } else { 0 })
}

// The litres that were accepted for a lot.
internal spec fn Sale.accepted_for(self, lot: WoodName) -> Int {
  @acceptances.sum(one => if one.is_for(lot) { one.volume.units } else { 0 })
}

// The buyer doesn't want `stand` for the lot that `replaces` was to deliver.
pub data Decline { replaces: Text, species: Text, grade: Text, stand: Text }

internal fn Decline.lot(self) -> WoodName {
  WoodName { stand: @replaces, species: @species, grade: @grade }
}

internal spec fn Sale.is_declined(self, lot: WoodName, stand: Str) -> Bool {
  @has_declined((lot.stand, lot.species, lot.grade), stand)
}

// Other projects' claims can call this, and can't name a WoodName, so it takes the three parts.
pub spec fn Sale.has_declined(self, lot: (Text, Text, Text), stand: Str) -> Bool {
  any decline in @declines {
    (decline.replaces, decline.species, decline.grade) == lot and decline.stand == stand
  }
}

// On `date`, the seller gave the buyer until `cut_by` to clear the stand's salvage.
pub data Extension { stand: Text, date: Date, cut_by: Date }

pub spec fn Sale.extensions_of(self, stand: Str) -> List<Extension> {
  @extensions.filter(one => one.stand == stand)
}

// Of a stand's extensions, the one with the latest `cut_by` counts.
pub spec fn Sale.extended_to(self, stand: Str) -> Date? {
  @extensions_of(stand).map(one => one.cut_by).max()
}

// That morning, an extension had been agreed for the stand, and hadn't run out.
pub spec fn Sale.is_extended(self, stand: Str, day: Date) -> Bool {
  @extensions_of(stand).any(one => one.date < day <= one.cut_by)
}

pub Sale is Json

// Reads a sale from JSON. An unknown field is refused, since a misspelled one could hide a survey.
pub fn Sale.from_json(source: [u8]) -> Sale fails json.Error { json.decode_strict<Sale>(source) }

// Each name stands for one grade, one stand, one lot or one stock.
pub spec fn Sale.is_unambiguous(self) -> Bool {
  @grades.all_distinct(grade => grade)
    and @contract.stands.all_distinct(stand => stand.name)
    and @contract.stands.all(stand => stand.has_distinct_lots())
    and @register.all_distinct(stand => stand.name)
    and @register.all(stand => stand.has_distinct_stock())
}

pub spec fn SoldStand.has_distinct_lots(self) -> Bool {
  @lots.all_distinct(lot => (lot.species, lot.grade))
}

pub spec fn Stand.has_distinct_stock(self) -> Bool {
  @stock.all_distinct(stock => (stock.species, stock.grade))
}

pub spec fn Sale.surveys_of(self, stand: Str) -> List<Survey> {
  @surveys.filter(survey => survey.stand == stand)
}

// The stand has a survey on the first of these days or later, and before the second.
pub spec fn Sale.was_surveyed(self, stand: Str, from: Date, until: Date) -> Bool {
  any survey in @surveys_of(stand) { from <= survey.date < until }
}

pub spec fn Sale.harvests_in(self, stand: Str) -> List<Harvest> {
  @harvests.filter(harvest => harvest.stand == stand)
}

// A grade that isn't on the scale ranks below all that are.
pub spec fn Sale.rank(self, grade: Str) -> Int {
  @grades.find_where(name => name == grade) else @grades.size
}

// The litres of a lot that a survey of its stand finds at this grade or a worse one.
internal spec fn Sale.surveyed_from(self, survey: Survey, lot: WoodName, rank: Rank) -> Int {
  found =
    survey.damage.filter(damage => damage.species == lot.species and damage.grade == lot.grade)
  @damaged_from(found, rank)
}

pub spec fn Sale.damaged_from(self, found: [Damage], rank: Rank) -> Int {
  found.sum(damage => if @rank(damage.now) >= rank { damage.volume.units } else { 0 })
}

// The litres of a lot that these loads from its stand record as cut at this grade or a worse one.
internal spec fn Sale.loaded_from(self, loads: [Harvest], lot: WoodName, rank: Rank) -> Int {
  loads.sum(load => if @is_cut_from(load, lot, rank) { load.volume.units } else { 0 })
}

internal spec fn Sale.is_cut_from(self, load: Harvest, lot: WoodName, rank: Rank) -> Bool {
  load.species == lot.species
    and load.grade == lot.grade
    and load.cut_as is some(grade)
    and @rank(grade) >= rank
}

// The survey is of the lot, and no later one is.
internal spec fn Sale.is_latest(self, survey: Survey, lot: WoodName) -> Bool {
  survey.is_of(lot) and every other in @surveys_of(survey.stand) {
    if other.is_of(lot) { other.date <= survey.date }
  }
}

// A single survey finds at least this many litres of the lot at this grade or a worse one.
internal spec fn Sale.has_surveyed(self, litres: Int, lot: WoodName, rank: Rank) -> Bool {
  litres <= 0 or @surveys_of(lot.stand).any(survey => litres <= @surveyed_from(survey, lot, rank))
}

// A harvest record says that wood of the lot was cut at this grade on this day.
internal spec fn Sale.has_load(self, lot: WoodName, day: Date, rank: Int) -> Bool {
  any load in @harvests_in(lot.stand) {
    load.is_of(lot, day) and load.cut_as is some(grade) and @rank(grade) == rank
  }
}

internal fn Sale.rank_of(self, grade: Str) -> Rank {
  claim result == @rank(grade) and result < @grades.size and @grades[result] == grade

  @grades.find_where(name => name == grade) else panic("a valid sale has every grade on its scale")
}

pub fn Sale.salvage_price(self, species: Str, grade: Str) -> Price? {
  @salvage_prices.first_where(listed => listed.species == species and listed.grade == grade)?.price
}

// No species has a higher salvage price for a worse grade than for a better one.
pub spec fn Sale.has_falling_prices(self) -> Bool {
  every better in @salvage_prices { @salvage_prices.all(worse => not @rises(better, worse)) }
}

pub spec fn Sale.rises(self, better: SalvagePrice, worse: SalvagePrice) -> Bool {
  worse.species == better.species
    and @rank(worse.grade) > @rank(better.grade)
    and worse.price > better.price
}

// The price is at least the agreed one, or the salvage price of a grade that the lot's wood could
// have passed through on its way down to this rank.
internal spec fn Sale.pays_for_salvage(
  self,
  price: Price,
  agreed: Price,
  lot: WoodName,
  rank: Int,
) -> Bool {
  price >= agreed or any listed in @salvage_prices {
    listed.species == lot.species
      and @rank(lot.grade) < @rank(listed.grade) <= rank
      and price >= listed.price
  }
}

// The wood has kept the lot's grade, or the price is at most the salvage price of its new one.
internal spec fn Sale.is_marked_down(self, price: Price, lot: WoodName, rank: Int) -> Bool {
  rank == @rank(lot.grade) or any listed in @salvage_prices {
    listed.species == lot.species and @rank(listed.grade) == rank and price <= listed.price
  }
}

// Every lot with the name of its stand.
pub spec fn lots_in(stands: [SoldStand]) -> List<(Text, Lot)> {
  stands.flat_map(stand => stand.lots.map(lot => (stand.name, lot)))
}

// The number of the last day for clearing damage that is found on this one.
pub spec fn Contract.salvage_ends(self, found: Date) -> Int {
  max(found.day_number(), @signed.day_number()) + @salvage_days
}

pub const last_date = Date { year: 9999, month: 12, day: 31 }

// A salvage period that outlasts the calendar ends on its last day.
pub fn Contract.salvage_deadline(self, start: Date) -> Date {
  start.plus_days(@salvage_days) else last_date
}
