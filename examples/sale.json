{
  "as_of": "2026-09-01",
  "grades": ["A", "B", "C"],
  "contract": {
    "signed": "2026-02-01",
    "risk_passes": "at_felling",
    "salvage_days": 30,
    "stands": [
      {"name": "North", "cut_by": "2026-12-31", "lots": [
        {"species": "spruce", "grade": "A", "volume": 400, "price": 110},
        {"species": "pine", "grade": "B", "volume": 150, "price": 75}]},
      {"name": "Brook", "cut_by": "2026-12-31", "lots": [
        {"species": "spruce", "grade": "B", "volume": 200, "price": 90}]}
    ]
  },
  "salvage_prices": [
    {"species": "spruce", "grade": "B", "price": 72},
    {"species": "spruce", "grade": "C", "price": 38}
  ],
  "register": [
    {"name": "Owl Wood", "status": "protected",
     "stock": [{"species": "spruce", "grade": "A", "volume": 900}]},
    {"name": "Mill Side", "status": "sold",
     "stock": [{"species": "spruce", "grade": "B", "volume": 300}]},
    {"name": "Ridge", "status": "available",
     "stock": [{"species": "spruce", "grade": "A", "volume": 150}]}
  ],
  "surveys": [
    {"stand": "North", "date": "2026-06-10", "infested_since": "2026-05-15",
     "damage": [{"species": "spruce", "grade": "A", "now": "B", "volume": 120}]},
    {"stand": "North", "date": "2026-06-24",
     "damage": [{"species": "spruce", "grade": "A", "now": "B", "volume": 120}]},
    {"stand": "North", "date": "2026-08-20",
     "damage": [{"species": "spruce", "grade": "A", "now": "C", "volume": 40}]},
    {"stand": "Brook", "date": "2026-08-20",
     "damage": [{"species": "spruce", "grade": "B", "now": "C", "volume": 50}]}
  ],
  "harvests": [
    {"stand": "North", "date": "2026-03-12", "species": "spruce", "grade": "A", "volume": 100},
    {"stand": "North", "date": "2026-07-02", "species": "spruce", "grade": "A", "cut_as": "B",
     "volume": 80}
  ]
}
