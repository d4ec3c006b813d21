{
  "policy": "Harbour Street Books",
  "start": "2026-01-01",
  "terms": [
    {"id": 1, "category": "cash", "rule": "exclusion"},
    {"id": 2, "category": "fixtures", "rule": {"wear": {"yearly": 8, "at_most": 60}}},
    {"id": 3, "category": "equipment", "rule": {"wear": {"yearly": 15, "at_most": 75}}},
    {"id": 4, "rule": {"deductible": {"amount": 2500, "per": "incident"}}},
    {"id": 5, "rule": {"coinsurance": 10}},
    {"id": 6, "category": "stock", "rule": {"ceiling": {"amount": 30000, "per": "year"}}},
    {"id": 7, "name": "Overall limit", "rule": {"ceiling": {"amount": 50000, "per": "year"}}}
  ],
  "claims": [
    {"number": 1, "title": "Wet stockroom", "date": "2026-02-09", "incident": "Burst pipe", "items": [
      {"name": "Boxed paperbacks", "category": "stock", "loss": 14000, "age": 0},
      {"name": "Steel shelving", "category": "fixtures", "loss": 1800, "age": 3}
    ]},
    {"number": 2, "title": "Window and till", "date": "2026-05-23", "incident": "Break-in", "items": [
      {"name": "Shop window", "category": "building", "loss": 2400, "age": 0},
      {"name": "Cash in the till", "category": "cash", "loss": 850, "age": 0},
      {"name": "Laptop", "category": "equipment", "loss": 1200, "age": 2}
    ]},
    {"number": 3, "title": "Flooded cellar", "date": "2026-09-14", "incident": "River flood", "items": [
      {"name": "Dehumidifier", "category": "equipment", "loss": 900, "age": 1},
      {"name": "Packing bench", "category": "fixtures", "loss": 1100, "age": 5}
    ]},
    {"number": 4, "title": "Flooded shop floor", "date": "2026-09-15", "incident": "River flood", "items": [
      {"name": "New books", "category": "stock", "loss": 31500, "age": 0},
      {"name": "Second-hand books", "category": "stock", "loss": 6249.5, "age": 0},
      {"name": "Oak bookcases", "category": "fixtures", "loss": 12400, "age": 6},
      {"name": "Tills and scanners", "category": "equipment", "loss": 4300, "age": 3},
      {"name": "Floorboards", "category": "building", "loss": 7800, "age": 0},
      {"name": "Cash float", "category": "cash", "loss": 420, "age": 0}
    ]},
    {"number": 5, "title": "Mould in the maps", "date": "2026-10-02", "incident": "River flood", "items": [
      {"name": "Maps and prints", "category": "stock", "loss": 3100, "age": 0},
      {"name": "Map chest", "category": "fixtures", "loss": 950, "age": 2}
    ]}
  ],
  "last_term_id": 7,
  "last_claim_number": 5
}
