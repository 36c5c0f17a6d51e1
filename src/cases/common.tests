// What the owner's cases share: the sale of 1 February, its records, and a revision's lines as
// text. Unless a case says otherwise, a record is of North's spruce A.
import time { Date }
import ../helpers { acceptance, on, spruce_sale, spruce_stand }
import ../sale { Acceptance, Damage, Harvest, Sale, Survey }
import ../timber { revise }
import ../units { CubicMetres, Volume }

// As `spruce_sale`, but signed on 1 February, due on 31 December and revised on 1 October.
pub fn north(surveys: [Survey] = [], harvests: [Harvest] = []) -> Sale {
  var sale = Sale { ..spruce_sale(surveys, harvests), as_of: on(1, 10) }
  sale.contract.signed = on(1, 2)
  sale.contract.stands[0].cut_by = on(31, 12)
  sale
}

// As `north`, but revised on 20 August, and with 200 of A available in Ridge.
pub fn with_ridge(surveys: [Survey], harvests: [Harvest] = []) -> Sale {
  Sale { ..north(surveys, harvests), as_of: on(20, 8), register: [spruce_stand("Ridge", "A", 200)] }
}

// As `with_ridge`, once a survey on 10 June has found 120 of B. They are due on 10 July.
pub fn attacked(later: [Survey] = [], harvests: [Harvest] = []) -> Sale {
  with_ridge([finds(on(10, 6), [(120, "B")])] + later, harvests)
}

pub fn finds(
  date: Date,
  found: [(Volume, Str)],
  since: Date? = none,
  stand: Str = "North",
  grade: Str = "A",
) -> Survey {
  damage = found.map(((volume, now)) => Damage { species: "spruce", grade, now, volume })
  Survey { stand, date, infested_since: since, damage }
}

pub fn clean(date: Date) -> Survey { Survey { stand: "North", date } }

pub fn cuts(
  date: Date,
  volume: Volume,
  cut_as: Text? = none,
  stand: Str = "North",
  grade: Str = "A",
) -> Harvest {
  Harvest { stand, date, species: "spruce", grade, cut_as, volume }
}

// Ridge's A, accepted for North on 1 July.
pub fn accepts(volume: Volume, cut_by: Date = on(31, 12)) -> Acceptance {
  Acceptance { ..acceptance(0, volume), date: on(1, 7), stand: "Ridge", cut_by }
}

pub fn refusal(sale: Sale) -> Text {
  _ = revise(sale) catch problem { return "{problem.subject}: {problem.reason.name}" }
  "passes"
}

fn short(volume: CubicMetres) -> Text { volume.text().without_trailing_zeros() }

// With a stand, this lists only the losses there.
pub fn losses(sale: Sale, stand: Text? = none) -> List<Text> {
  revise(sale).losses.filter(loss => stand is none or loss.stand == stand).map(loss => {
    fall = "{short(loss.volume)} {loss.from}>{loss.to} at {loss.value_lost}"
    "{fall} {loss.happened} {loss.ground.name}"
  })
}

pub fn cutting_list(sale: Sale) -> List<Text> {
  revise(sale).cutting_list.map(cut => {
    wood = "{short(cut.volume)} {cut.grade} as {cut.cut_as} at {cut.price}"
    "{cut.cut_by} {cut.stand} {cut.kind.name} {wood}"
  })
}

pub fn deadlines(sale: Sale) -> List<Text> {
  revise(sale).salvage_deadlines.map(due => {
    status = if due.is_overdue { "overdue" } else { "open" }
    "{due.cut_by} {due.stand} {short(due.volume)} {status}"
  })
}

pub fn offers(sale: Sale) -> List<Text> {
  revise(sale).substitutes.map(one => "{short(one.volume)} {one.stand} for {one.replaces}")
}

pub fn shortfalls(sale: Sale) -> List<Text> {
  revise(sale).shortfalls.map(one => "{short(one.volume)} for {one.stand}")
}
