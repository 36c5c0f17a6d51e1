import ./helpers { day, harvest, spruce_sale, survey }
import ./problem { Problem }
import ./purchases
import ./sale { Damage, Lot }
import ./units { Price }
import ./validation

fn lots_of(sale: Sale) -> List<LotHistory> {
  validation.validate(sale)
  stand = purchases.contracted_site(sale.contract.stands[0])
  surveys = sale.surveys.filter(record => record.stand == stand.name)
  replay(sale, stand, surveys, sale.harvests.filter(record => record.stand == stand.name), [])
}

fn losses(sale: Sale) -> List<Text> {
  lots_of(sale)
    .flat_map(lot => lot.losses)
    .map(loss => "{loss.volume.to_int(:down)} {loss.from}>{loss.to} {loss.ground.name}")
}

fn prices_when_cut(sale: Sale) -> List<Price> {
  lots_of(sale)[0].ledger.felled.map(cut => cut.parcel.price)
}

// North also has 50 cubic metres of spruce B at 80.
fn sale_of_two_grades(surveys: [Survey], harvests: [Harvest]) -> Sale {
  var sale = spruce_sale(surveys, harvests)
  sale.contract.stands[0].lots.push(Lot { species: "spruce", grade: "B", volume: 50, price: 80 })
  sale
}

test "a repeated survey adds only what is new" {
  sale = spruce_sale([
    survey(50, [("B", 100)]),
    survey(50, [("B", 100)]),
    survey(55, [("B", 80)]),
    survey(60, [("B", 70), ("C", 40)]),
  ])
  expect losses(sale)
    == ["80 A>B before_risk_passed", "40 B>C before_risk_passed", "30 A>B before_risk_passed"]
}

test "wood cut before the infestation keeps its price, however it was graded" {
  found = Survey { ..survey(50, [("C", 100)]), infested_since: day(40) }
  sale = spruce_sale([found], [harvest(39, 100, "C"), harvest(40, 100, "B")])
  expect prices_when_cut(sale) == [100, 70]
  expect prices_when_cut(spruce_sale([], [harvest(39, 100, "C")])) == [100]
}

test "salvaged wood isn't downgraded again, and new damage after it counts" {
  same_day = spruce_sale([survey(50, [("B", 100)])], [harvest(50, 100, "B")])
  expect losses(same_day) == ["100 A>B before_risk_passed"]

  spread = Sale { ..same_day, surveys: same_day.surveys + [survey(120, [("B", 30)])] }
  expect losses(spread) == ["100 A>B before_risk_passed", "30 A>B before_risk_passed"]
}

test "decay and spread are the buyer's from the day after the salvage deadline" {
  first = survey(50, [("B", 100)])
  expect losses(spruce_sale([first, survey(80, [("C", 120)])]))[1..]
    == ["100 B>C before_risk_passed", "20 A>C before_risk_passed"]
  expect losses(spruce_sale([first, survey(81, [("C", 120)])]))[1..]
    == ["100 B>C missed_deadline", "20 A>C missed_deadline"]
  expect prices_when_cut(spruce_sale([first], [harvest(81, 100, "C")])) == [70]
}

test "cut overdue wood counts against the buyer until any survey of the stand, however late" {
  first = survey(50, [("B", 100)])
  loads = [harvest(81, 100, "B"), harvest(90, 1, "C"), harvest(190, 2, "C"), harvest(191, 3, "C")]
  closing = each(survey(190, []), Survey { ..survey(190, []), infested_since: day(45) })
  expect losses(spruce_sale([first, closing], loads))[1..]
    == ["1 A>C missed_deadline", "2 A>C missed_deadline", "3 A>C before_risk_passed"]
  expect losses(spruce_sale([first], loads)).last() == "3 A>C missed_deadline"
}

test "wood that is cut on its deadline leaves the next survey to the clause" {
  sale = spruce_sale([survey(50, [("B", 100)]), survey(81, [("B", 20)])], [harvest(80, 100, "B")])
  expect losses(sale) == ["100 A>B before_risk_passed", "20 A>B before_risk_passed"]
}

test "damage after the contract's own deadline is the buyer's" {
  expect losses(spruce_sale([survey(201, [("B", 100)])])) == ["100 A>B missed_deadline"]
}

test "overdue wood makes the buyer answer for the stand's other lots" {
  other = Damage { species: "spruce", grade: "B", now: "C", volume: 5 }
  surveys = [survey(50, [("B", 100)]), Survey { ..survey(81, []), damage: [other] }]
  sale = sale_of_two_grades(surveys, [])
  expect losses(sale) == ["100 A>B before_risk_passed", "5 B>C missed_deadline"]
}

test "an attack from before the risk passed is the seller's, and its decay if the survey says so" {
  first = Survey { ..survey(50, [("B", 100)]), infested_since: day(5) }
  var sale = spruce_sale([first, survey(60, [("C", 100)])])
  sale.contract.risk_passes = :at_signing
  expect losses(sale) == ["100 A>B before_risk_passed", "100 B>C after_risk_passed"]

  sale.surveys[1].infested_since = day(5)
  expect losses(sale) == ["100 A>B before_risk_passed", "100 B>C before_risk_passed"]

  sale.surveys[1].date = day(81)
  expect losses(sale) == ["100 A>B before_risk_passed", "100 B>C missed_deadline"]
}

test "a load's loss is backdated by a survey of the same day, and of no other" {
  visits = [survey(50, [("B", 100)]), Survey { ..survey(60, []), infested_since: day(55) }]
  lot = lots_of(spruce_sale(visits, [harvest(60, 10, "C"), harvest(61, 10, "C")]))[0]
  expect lot.losses.map(loss => loss.happened) == [day(50), day(55), day(61)]
}

test "salvage runs from the signing at the earliest, and to the contract's deadline at the latest" {
  var sale = spruce_sale([survey(0, [("B", 10)]), survey(190, [("B", 20)])])
  expect lots_of(sale)[0].ledger.standing.map(parcel => parcel.due) == [day(40), day(200), day(200)]

  sale.contract.salvage_days = Int.max_value()
  expect lots_of(sale)[0].ledger.standing.all(parcel => parcel.due == day(200))
}

test "records that need more wood than is standing are refused" {
  expect lots_of(
    spruce_sale([survey(50, [("B", 101), ("C", 100)])], [harvest(20, 100)])
  ) fails Problem { reason: :more_than_stands, .. }
  expect lots_of(spruce_sale([], [harvest(20, 300.001)])) fails Problem { reason: :overcut, .. }
  expect lots_of(spruce_sale([survey(50, [("B", 100)])], [harvest(60, 201)])) fails Problem {
    reason: :overcut,
    ..,
  }
}

test "a loss needs a salvage price" {
  expect lots_of(Sale {
    ..spruce_sale([survey(50, [("C", 0), ("B", 1)])]),
    salvage_prices: [],
  }) fails Problem { subject: "spruce B", reason: :no_salvage_price }
}

test "a harvest is taken from the lot of its own grade alone" {
  sale = sale_of_two_grades([], [harvest(20, 30), Harvest { ..harvest(20, 5), grade: "B" }])
  expect lots_of(sale).map(lot => lot.ledger.standing_from(0)) == [270, 45]
}

test "a load that is graded better than it was contracted counts as contracted" {
  better = Harvest { ..harvest(60, 20, "A"), grade: "B" }
  lot = lots_of(sale_of_two_grades([survey(50, [("B", 100)])], [better]))[1]
  expect lot.ledger.felled.map(cut => (cut.parcel.volume, cut.parcel.rank, cut.parcel.price))
    == [(20, 1, 80)]
  expect lot.losses.is_empty()
}

test "the first loss happened when the attack began, and a later one when it was found" {
  first = Survey { ..survey(50, [("B", 100)]), infested_since: day(40) }
  lot = lots_of(spruce_sale([first, survey(60, [("B", 120)])]))[0]
  expect lot.losses.map(loss => (loss.happened, loss.found))
    == [(day(40), day(50)), (day(60), day(60))]
}

test "of one day's loads, a worse one doesn't use up the wood that a better one names" {
  sale = spruce_sale([survey(50, [("B", 100)])], [harvest(60, 40, "C"), harvest(60, 100, "B")])
  expect losses(sale) == ["100 A>B before_risk_passed", "40 A>C before_risk_passed"]
}

test "a correction adds the loads of the earlier survey's day, and not those of the later" {
  surveys = [survey(50, [("B", 100)]), survey(60, [("B", 10)])]
  loads = [harvest(50, 20, "B"), harvest(55, 5), harvest(55, 30, "C"), harvest(60, 10, "B")]
  expect losses(spruce_sale(surveys, loads))
    == ["60 A>B before_risk_passed", "30 B>C before_risk_passed"]
}

test "a line of volume 0 corrects its lot, and a survey that only dates an attack doesn't" {
  first = survey(50, [("C", 100)])
  expect losses(spruce_sale([first, survey(60, [("B", 0)])])).is_empty()
  expect losses(spruce_sale([first, Survey { ..survey(60, []), infested_since: day(45) }]))
    == ["100 A>C before_risk_passed"]
}

test "on one day the larger finding counts, at each grade" {
  later = [survey(60, []), survey(60, [("B", 70)]), survey(60, [("C", 30)])]
  expect losses(spruce_sale([survey(50, [("C", 100)])] + later))
    == ["30 A>C before_risk_passed", "40 A>B before_risk_passed"]
}

test "a survey that is corrected to nothing still dates the attack and its first damage" {
  first = Survey { ..survey(50, [("B", 100)]), infested_since: day(40) }
  sale = spruce_sale([first, survey(55, []), survey(60, [("B", 20)])], [harvest(45, 10, "B")])
  expect lots_of(sale)[0].losses.map(loss => (loss.volume, loss.happened))
    == [(10, day(40)), (20, day(60))]
}

test "a survey of more wood than is standing is refused, even if a later one corrects it" {
  sale = spruce_sale([survey(each(5, 50), [("B", 301)]), survey(each(8, 60), [])])
  expect lots_of(sale) fails Problem { reason: :more_than_stands, .. }
}

test "a clean survey ends an attack on the day of signing, and not on the day after" {
  clean = each(10, 11)
  sale = spruce_sale(
    [survey(5, [("B", 100)]), survey(clean, []), survey(50, [("B", 20)])],
    [harvest(20, 10, "B")],
  )
  expect prices_when_cut(sale) == [if clean == 10 { 100 } else { 70 }]
}

test "after an old attack has ended, the next damage is the first" {
  fresh = Survey { ..survey(30, []), infested_since: day(25) }
  sale = spruce_sale([survey(5, [("B", 100)]), survey(8, []), fresh, survey(50, [("B", 20)])])
  expect lots_of(sale)[0].losses.map(loss => (loss.volume, loss.happened)) == [(20, day(25))]
}

test "an old attack goes on if any survey of the clean one's day isn't clean" {
  sale = spruce_sale([survey(5, [("B", 100)]), survey(8, []), survey(8, [("B", 60)])])
  expect lots_of(sale)[0].losses.map(loss => (loss.volume, loss.happened, loss.found))
    == [(60, day(5), day(5))]

  other = each(survey(8, [("B", 0)]), Survey { ..survey(8, []), infested_since: day(7) })
  loaded = spruce_sale([survey(5, [("B", 100)]), survey(8, []), other], [harvest(20, 10, "B")])
  expect prices_when_cut(loaded) == [70]
}
