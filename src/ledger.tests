import ./helpers { bought, day }

// 300 cubic metres of the best grade at 100, to be cut by day 200.
fn sound_lot() -> Ledger { Ledger.new(0, [bought(300, 100, 200)]) }

fn to(rank: Rank, salvage_price: Price, due: Int, borne_by: Party = :seller) -> Downgrade {
  ground: Ground = if borne_by == :seller { :before_risk_passed } else { :after_risk_passed }
  Downgrade { rank, salvage_price, due: day(due), happened: day(20), ground }
}

fn sellers_drop(from: Rank, volume: Volume, value_lost: Price) -> Drop {
  Drop { purchase: 0, from, volume, value_lost, ground: :before_risk_passed }
}

test "only the increase over what's known is downgraded" {
  var ledger = sound_lot()
  expect ledger.observe(100, to(1, 70, 40)) == [sellers_drop(0, 100, 30)]
  expect ledger.observe(100, to(1, 70, 50)).is_empty()
  expect ledger.observe(60, to(1, 70, 50)).is_empty()
  expect ledger.observe(120, to(1, 70, 60)) == [sellers_drop(0, 20, 30)]
  expect ledger.standing.map(parcel => parcel.due) == [day(40), day(60), day(200)]
}

test "damaged wood decays before sound wood does, and keeps its deadline" {
  var ledger = sound_lot()
  _ = ledger.observe(100, to(1, 70, 40))
  expect ledger.observe(130, to(2, 30, 60)) == [sellers_drop(1, 100, 40), sellers_drop(0, 30, 70)]
  expect ledger.standing.map(parcel => parcel.due) == [day(40), day(60), day(200)]
}

test "the seller pays for a later loss, but not for the buyer's earlier one" {
  var ledger = sound_lot()
  _ = ledger.observe(300, to(1, 70, 40, :buyer))
  _ = ledger.observe(300, to(2, 30, 40, :seller))
  expect ledger.standing
    == [Parcel { purchase: 0, volume: 300, rank: 2, worth: 30, price: 60, due: day(40) }]
}

test "a salvage price above the agreed one doesn't raise the price" {
  var ledger = sound_lot()
  expect ledger.observe(300, to(1, 120, 40)) == [sellers_drop(0, 300, 0)]
  expect ledger.standing[0].price == 100
}

test "a harvest takes the wood that is due first, and its price is then settled" {
  var ledger = sound_lot()
  _ = ledger.observe(100, to(1, 70, 40))
  _ = ledger.observe(150, to(1, 70, 60))
  ledger.fell(120, 1, day(30))
  expect ledger.standing[0]
    == Parcel { purchase: 0, volume: 30, rank: 1, worth: 70, price: 70, due: day(60) }

  _ = ledger.observe(180, to(2, 30, 70))
  expect ledger.felled.map(cut => cut.parcel.price) == [70, 70]
}

test "purchases are hit in their order, and each keeps its own price and deadline" {
  var ledger = Ledger.new(0, [bought(50, 80, 30), bought(120, 100, 200)])
  ledger.fell(10, 0, day(5))
  expect ledger.observe(60, to(1, 70, 40)).map(drop => (drop.volume, drop.value_lost))
    == [(40, 10), (20, 30)]
  expect ledger.standing.map(parcel => (parcel.volume, parcel.price, parcel.due))
    == [(40, 70, day(30)), (20, 70, day(40)), (100, 100, day(200))]
}

test "accepted wood stands from its date, in its place among the sound wood" {
  var ledger = Ledger.new(0, [
    Purchase { ..bought(50, 80, 200), accepted: day(30) },
    Purchase { ..bought(120, 100, 200), accepted: day(10) },
  ])
  ledger.admit(day(10))
  expect ledger.standing_from(0) == 120

  _ = ledger.observe(20, to(1, 70, 40))
  ledger.admit(day(30))
  expect ledger.standing.map(parcel => (parcel.purchase, parcel.volume))
    == [(1, 20), (0, 50), (1, 100)]
}

test "the seller bears a loss from before the wood was accepted, unless a deadline was missed" {
  ground = each(Ground.after_risk_passed, Ground.missed_deadline)
  var ledger =
    Ledger.new(0, [20, 21].map(on => Purchase { ..bought(5, 100, 200), accepted: day(on) }))
  for on in [20, 21] { ledger.admit(day(on)) }
  _ = ledger.observe(10, Downgrade { ..to(1, 70, 40), ground })
  expect ledger.standing.map(parcel => parcel.price)
    == [100, if ground == :missed_deadline { 100 } else { 70 }]
}
