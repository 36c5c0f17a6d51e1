import ./helpers { bought, day }

// 300 cubic metres of the best grade at 100, to be cut by day 200.
fn sound_lot() -> Ledger { Ledger.new(0, [bought(300, 100, 200)]) }

fn to(rank: Rank, salvage_price: Price, due: Int, borne_by: Party = :seller) -> Downgrade {
  Downgrade { rank, salvage_price, due: day(due), borne_by }
}

test "only the increase over what's known is downgraded" {
  var ledger = sound_lot()
  expect ledger.observe(100, to(1, 70, 40))
    == [Drop { purchase: 0, from: 0, volume: 100, value_lost: 30 }]
  expect ledger.observe(100, to(1, 70, 50)).is_empty()
  expect ledger.observe(60, to(1, 70, 50)).is_empty()
  expect ledger.observe(120, to(1, 70, 60))
    == [Drop { purchase: 0, from: 0, volume: 20, value_lost: 30 }]
  expect ledger.standing.map(parcel => parcel.due) == [day(40), day(60), day(200)]
}

test "damaged wood decays before sound wood does, and keeps its deadline" {
  var ledger = sound_lot()
  _ = ledger.observe(100, to(1, 70, 40))
  expect ledger.observe(130, to(2, 30, 60)) == [
    Drop { purchase: 0, from: 1, volume: 100, value_lost: 40 },
    Drop { purchase: 0, from: 0, volume: 30, value_lost: 70 },
  ]
  expect ledger.standing.map(parcel => parcel.due) == [day(40), day(60), day(200)]
}

test "the seller pays for a later loss, but not for the buyer's earlier one" {
  var ledger = sound_lot()
  _ = ledger.observe(300, to(1, 70, 40, :buyer))
  _ = ledger.observe(300, to(2, 30, 40, :seller))
  expect ledger.standing
    == [Parcel { purchase: 0, volume: 300, rank: 2, worth: 30, price: 60, due: day(40) }]
}

test "a salvage price above the agreed one doesn't raise the price" {
  var ledger = sound_lot()
  expect ledger.observe(300, to(1, 120, 40))
    == [Drop { purchase: 0, from: 0, volume: 300, value_lost: 0 }]
  expect ledger.standing[0].price == 100
}

test "a harvest takes the wood that is due first, and its price is then settled" {
  var ledger = sound_lot()
  _ = ledger.observe(100, to(1, 70, 40))
  _ = ledger.observe(150, to(1, 70, 60))
  ledger.fell(120, 1, day(30))
  expect ledger.standing[0]
    == Parcel { purchase: 0, volume: 30, rank: 1, worth: 70, price: 70, due: day(60) }

  _ = ledger.observe(180, to(2, 30, 70))
  expect ledger.felled.map(cut => cut.parcel.price) == [70, 70]
}

test "purchases are hit in their order, and each keeps its own price and deadline" {
  var ledger = Ledger.new(0, [bought(50, 80, 30), bought(120, 100, 200)])
  ledger.fell(10, 0, day(5))
  expect ledger.observe(60, to(1, 70, 40)).map(drop => (drop.volume, drop.value_lost))
    == [(40, 10), (20, 30)]
  expect ledger.standing.map(parcel => (parcel.volume, parcel.price, parcel.due))
    == [(40, 70, day(30)), (20, 70, day(40)), (100, 100, day(200))]
}
