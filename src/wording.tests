import ./year

fn explained(c: Size, t: Size) -> Text { explain(year.example(), c, t) }

test "terms are named for what they do, unless the policy names them" {
  expect year.example().year.terms.map(term => title(term)) == [
    "Exclusion of cash",
    "Wear on fixtures",
    "Wear on equipment",
    "Deductible",
    "Coinsurance",
    "Ceiling for stock",
    "Overall limit",
  ]
}

test "a deductible's step says which of the incident's claims bore it" {
  expect explained(2, 3).contains("No earlier claim for River flood bore any of that.")
  expect explained(3, 3)
    == "The policyholder bears the first 2,500.00 per incident. "
      + "Claim 3 for River flood already bore 1,425.00, which leaves 1,075.00. "
      + "Of the 54,362.50 that comes to this term, it removes 1,075.00."
  expect explained(4, 3).contains("(claim 3: 1,425.00; claim 4: 1,075.00), which leaves nothing.")
}

test "a ceiling's step says which claim used it up" {
  expect explained(3, 5).contains("Claim 1 already used 10,550.29, which leaves 19,449.71.")
}

expect explained(0, 0) == "The policy pays nothing for cash. This claim has no such item."
