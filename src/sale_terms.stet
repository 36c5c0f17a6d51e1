// The terms in which claims speak of a sale's records. None of this code runs.
part of sale

// A grade that isn't on the scale ranks below all that are.
pub spec fn Sale.rank(self, grade: Str) -> Int {
  @grades.find_where(name => name == grade) else @grades.size
}

// Every lot with the name of its stand.
pub spec fn lots_in(stands: [SoldStand]) -> List<(Text, Lot)> {
  stands.flat_map(stand => stand.lots.map(lot => (stand.name, lot)))
}

// Each name stands for one grade, one stand, one lot or one stock.
pub spec fn Sale.is_unambiguous(self) -> Bool {
  @grades.all_distinct(grade => grade)
    and @contract.stands.all_distinct(stand => stand.name)
    and @contract.stands.all(stand => stand.has_distinct_lots())
    and @register.all_distinct(stand => stand.name)
    and @register.all(stand => stand.has_distinct_stock())
}

pub spec fn SoldStand.has_distinct_lots(self) -> Bool {
  @lots.all_distinct(lot => (lot.species, lot.grade))
}

pub spec fn Stand.has_distinct_stock(self) -> Bool {
  @stock.all_distinct(stock => (stock.species, stock.grade))
}

// The clause names no day before the signing.
pub spec fn Contract.passes_risk_once_signed(self) -> Bool {
  if @risk_passes is :on(date) { @signed <= date }
}

pub spec fn Survey.looks_back(self) -> Bool {
  if @infested_since is some(since) { since <= @date }
}

// No species has a higher salvage price for a worse grade than for a better one.
pub spec fn Sale.has_falling_prices(self) -> Bool {
  every better in @salvage_prices { @salvage_prices.all(worse => not @rises(better, worse)) }
}

pub spec fn Sale.rises(self, better: SalvagePrice, worse: SalvagePrice) -> Bool {
  worse.species == better.species
    and @rank(worse.grade) > @rank(better.grade)
    and worse.price > better.price
}

pub spec fn Sale.surveys_of(self, stand: Str) -> List<Survey> {
  @surveys.filter(survey => survey.stand == stand)
}

// The stand has a survey on the first of these days or later, and before the second.
pub spec fn Sale.was_surveyed(self, stand: Str, from: Date, until: Date) -> Bool {
  any survey in @surveys_of(stand) { from <= survey.date < until }
}

// The survey is of the lot, and no later one is.
internal spec fn Sale.is_latest(self, survey: Survey, lot: WoodName) -> Bool {
  survey.is_of(lot) and every other in @surveys_of(survey.stand) {
    if other.is_of(lot) { other.date <= survey.date }
  }
}

// The litres of a lot that a survey of its stand finds at this grade or a worse one.
internal spec fn Sale.surveyed_from(self, survey: Survey, lot: WoodName, rank: Rank) -> Int {
  found =
    survey.damage.filter(damage => damage.species == lot.species and damage.grade == lot.grade)
  @damaged_from(found, rank)
}

pub spec fn Sale.damaged_from(self, found: [Damage], rank: Rank) -> Int {
  found.sum(damage => if @rank(damage.now) >= rank { damage.volume.units } else { 0 })
}

// A single survey finds at least this many litres of the lot at this grade or a worse one.
internal spec fn Sale.has_surveyed(self, litres: Int, lot: WoodName, rank: Rank) -> Bool {
  litres <= 0 or @surveys_of(lot.stand).any(survey => litres <= @surveyed_from(survey, lot, rank))
}

pub spec fn Sale.harvests_in(self, stand: Str) -> List<Harvest> {
  @harvests.filter(harvest => harvest.stand == stand)
}

// The litres that one stand's harvest records take from a lot on one day.
pub spec fn recorded_on(harvests: [Harvest], lot: WoodName, day: Date) -> Int {
  harvests.sum(harvest => harvest.litres_on(lot, day))
}

internal spec fn Harvest.litres_on(self, lot: WoodName, day: Date) -> Int {
  if @is_of(lot, day) { @volume.units } else { 0 }
}

spec fn Harvest.is_of(self, lot: WoodName, day: Date) -> Bool {
  @species == lot.species and @grade == lot.grade and @date == day
}

// The litres of a lot that these loads from its stand record as cut at this grade or a worse one.
internal spec fn Sale.loaded_from(self, loads: [Harvest], lot: WoodName, rank: Rank) -> Int {
  loads.sum(load => if @is_cut_from(load, lot, rank) { load.volume.units } else { 0 })
}

internal spec fn Sale.is_cut_from(self, load: Harvest, lot: WoodName, rank: Rank) -> Bool {
  load.species == lot.species
    and load.grade == lot.grade
    and load.cut_as is some(grade)
    and @rank(grade) >= rank
}

// A harvest record says that wood of the lot was cut at this grade on this day.
internal spec fn Sale.has_load(self, lot: WoodName, day: Date, rank: Int) -> Bool {
  any load in @harvests_in(lot.stand) {
    load.is_of(lot, day) and load.cut_as is some(grade) and @rank(grade) == rank
  }
}

internal spec fn Acceptance.is_from(self, stock: WoodName) -> Bool {
  @stand == stock.stand and @species == stock.species and @cut_as == stock.grade
}

internal spec fn Acceptance.is_for(self, lot: WoodName) -> Bool {
  @replaces == lot.stand and @species == lot.species and @grade == lot.grade
}

// The litres that were accepted from a stock.
internal spec fn Sale.accepted_from(self, stock: WoodName) -> Int {
  @acceptances.sum(one => if one.is_from(stock) { one.volume.units } else { 0 })
}

// The litres that were accepted for a lot.
internal spec fn Sale.accepted_for(self, lot: WoodName) -> Int {
  @acceptances.sum(one => if one.is_for(lot) { one.volume.units } else { 0 })
}

internal spec fn Sale.is_declined(self, lot: WoodName, stand: Str) -> Bool {
  @has_declined((lot.stand, lot.species, lot.grade), stand)
}

// Other projects' claims can call this, and can't name a WoodName, so it takes the three parts.
pub spec fn Sale.has_declined(self, lot: (Text, Text, Text), stand: Str) -> Bool {
  any decline in @declines {
    (decline.replaces, decline.species, decline.grade) == lot and decline.stand == stand
  }
}

// The number of the last day for clearing damage that is found on this one.
pub spec fn Contract.salvage_ends(self, found: Date) -> Int {
  max(found.day_number(), @signed.day_number()) + @salvage_days
}

pub spec fn Sale.extensions_of(self, stand: Str) -> List<Extension> {
  @extensions.filter(one => one.stand == stand)
}

// Of a stand's extensions, the one with the latest `cut_by` counts.
pub spec fn Sale.extended_to(self, stand: Str) -> Date? {
  @extensions_of(stand).map(one => one.cut_by).max()
}

// That morning, an extension had been agreed for the stand, and hadn't run out.
pub spec fn Sale.is_extended(self, stand: Str, day: Date) -> Bool {
  @extensions_of(stand).any(one => one.date < day <= one.cut_by)
}

// The price is at least the agreed one, or the salvage price of a grade that the lot's wood could
// have passed through on its way down to this rank.
internal spec fn Sale.pays_for_salvage(
  self,
  price: Price,
  agreed: Price,
  lot: WoodName,
  rank: Int,
) -> Bool {
  price >= agreed or any listed in @salvage_prices {
    listed.species == lot.species
      and @rank(lot.grade) < @rank(listed.grade) <= rank
      and price >= listed.price
  }
}

// The wood has kept the lot's grade, or the price is at most the salvage price of its new one.
internal spec fn Sale.is_marked_down(self, price: Price, lot: WoodName, rank: Int) -> Bool {
  rank == @rank(lot.grade) or any listed in @salvage_prices {
    listed.species == lot.species and @rank(listed.grade) == rank and price <= listed.price
  }
}
