{
  "policy": "Shop",
  "start": "2026-01-01",
  "terms": [
    {
      "id": 1,
      "category": "all",
      "rule": {
        "deductible": {
          "amount": 2500.00,
          "per": "incident"
        }
      }
    }
  ],
  "claims": [
    {
      "number": 1,
      "title": "Roof",
      "date": "2026-03-01",
      "incident": "Storm",
      "items": [
        {
          "name": "Books",
          "category": "stock",
          "loss": 4000.00,
          "age": 0
        }
      ]
    }
  ],
  "last_term_id": 1,
  "last_claim_number": 1,
  "entries": [
    {
      "number": 1,
      "kind": "payout",
      "date": "2026-04-01",
      "amount": 4000.00,
      "basis": {
        "loss": 4000.00,
        "reductions": [
          {
            "term": {
              "id": 1,
              "category": "all",
              "rule": {
                "deductible": {
                  "amount": 2500.00,
                  "per": "incident"
                }
              }
            },
            "removed": 0.00,
            "earlier_uses": []
          }
        ]
      }
    }
  ]
}
