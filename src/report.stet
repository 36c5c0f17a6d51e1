// Lays a revision out as plain text, for people to read.
import unicode { Align }
import ./substitutes { Shortfall }
import ./timber { PriceChange, Revision }
import ./units { CubicMetres, Money }

type Rows = List<List<Text>>

// These columns hold numbers, and are aligned right.
const numeric: List<Text> = ["m3", "price/m3", "lost/m3"]

pub fn render(revision: Revision) -> Text {
  losses: Rows = revision.losses.map(loss => [
    "{loss.found}",
    loss.stand,
    "{loss.species} {loss.grade}",
    "{loss.from} to {loss.to}",
    volume(loss.volume),
    money(loss.value_lost),
    "{loss.borne_by}, {loss.ground.explanation}",
  ])

  harvested: Rows = revision.harvested.map(cut => [
    "{cut.date}",
    cut.stand,
    "{cut.species} {cut.grade}",
    cut.cut_as,
    volume(cut.volume),
    money(cut.price),
  ])

  offers: Rows = revision.substitutes.map(offer => [
    offer.replaces,
    "{offer.species} {offer.grade}",
    offer.stand,
    offer.cut_as,
    volume(offer.volume),
  ])

  cuts: Rows = revision.cutting_list.map(cut => [
    "{cut.cut_by}",
    cut.stand,
    cut.kind.name,
    "{cut.species} {cut.grade}",
    cut.cut_as,
    volume(cut.volume),
    money(cut.price),
  ])

  deadlines: Rows = revision.salvage_deadlines.map(due => [
    "{due.cut_by}",
    due.stand,
    volume(due.volume),
    if due.is_overdue { "overdue" } else { "open" },
  ])

  surpluses = if revision.surpluses.is_empty() {
    ""
  } else {
    lots_section("Surpluses", revision.surpluses)
  }

  "Revision as of {revision.as_of}\n"
    + section("Losses", ["found", "stand", "lot", "grade", "m3", "lost/m3", "borne by"], losses)
    + section("Already cut", ["date", "stand", "lot", "cut as", "m3", "price/m3"], harvested)
    + section("Substitutes", ["for", "lot", "from", "grade", "m3"], offers)
    + lots_section("Without a substitute", revision.shortfalls)
    + surpluses
    + section("Cutting list", ["cut by", "stand", "kind", "lot", "cut as", "m3", "price/m3"], cuts)
    + section("Salvage deadlines", ["cut by", "stand", "m3", "status"], deadlines)
    + price_section(revision.price)
}

fn volume(amount: CubicMetres) -> Text { amount.text().with_commas() }
fn money(amount: Money) -> Text { amount.text().with_commas() }

fn section(title: Str, headings: List<Text>, rows: Rows) -> Text {
  if rows.is_empty() { return "\n{title}: none\n" }

  alignments = headings.map(heading => if numeric.has(heading) { Align.right } else { Align.left })
  "\n{title}\n" + unicode.format_table([headings] + rows, alignments)
}

fn lots_section(title: Str, lots: [Shortfall]) -> Text {
  rows: Rows = lots.map(lot => [lot.stand, "{lot.species} {lot.grade}", volume(lot.volume)])
  section(title, ["stand", "lot", "m3"], rows)
}

fn price_section(price: PriceChange) -> Text {
  sign = if price.change > 0 { "+" } else { "" }
  var rows: Rows = [
    ["agreed", money(price.agreed)],
    ["seller's losses", money(-price.reduction)],
    ["substitutes", money(price.substitutes)],
    ["revised", money(price.revised)],
    ["change", sign + money(price.change)],
  ]

  if price.accepted > 0 { rows.insert(1, ["accepted", money(price.accepted)]) }

  "\nPrice\n" + unicode.format_table(rows, [:left, :right])
}
