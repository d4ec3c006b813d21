import ./samples { ceiling, claim_for, deductible, item, term }

fn payments(terms: [Term], claims: [Claim]) -> List<Money> {
  replay(terms, claims).map(settled => settled.payment())
}

fn three_floods_and_a_theft() -> List<Claim> {
  [
    claim_for(1, "Flood", [item("stock", 400)]),
    claim_for(2, "Theft", [item("stock", 1500)]),
    claim_for(3, "flood ", [item("stock", 2000)]),
    claim_for(4, "FLOOD", [item("stock", 700), item("fixtures", 100)]),
  ]
}

test "an incident's claims bear its deductible once between them" {
  policy = [term(1, deductible(1000, :incident))]
  expect payments(policy, three_floods_and_a_theft()) == [0, 500, 1400, 800]
  expect replay(policy, three_floods_and_a_theft()).map(settled => settled.steps[0].used_before)
    == [0, 0, 400, 1000]
}

test "a deductible per claim is taken from each claim, and one per year just once" {
  expect payments([term(1, deductible(1000, :claim))], three_floods_and_a_theft())
    == [0, 500, 1000, 0]
  expect payments([term(1, deductible(1000, :year))], three_floods_and_a_theft())
    == [0, 900, 2000, 800]
}

test "a shared ceiling runs out, but only for its category" {
  expect payments([term(1, ceiling(3000, :year), "stock")], three_floods_and_a_theft())
    == [400, 1500, 1100, 100]
  expect payments([term(1, ceiling(2500, :incident))], three_floods_and_a_theft())
    == [400, 1500, 2000, 100]
}

test "a ceiling is used up at its own step, whatever a later term takes" {
  policy = [term(1, ceiling(1900, :year)), term(2, :coinsurance(50))]
  expect payments(policy, three_floods_and_a_theft()) == [200, 750, 0, 0]
}

test "two terms that are alike are counted apart" {
  policy = [term(1, deductible(300, :incident)), term(2, deductible(300, :incident))]
  expect payments(policy, three_floods_and_a_theft()) == [0, 900, 1800, 800]
}

expect payments([term(1, ceiling(0, :year))], three_floods_and_a_theft()) == [0, 0, 0, 0]
expect payments([term(1, :exclusion)], []).is_empty()

// What's paid for two claims that name these incidents, under a deductible per incident.
fn paid_for(first: Str, second: Str) -> List<Money> {
  payments(
    [term(1, deductible(2500, :incident))],
    [
      claim_for(1, first, [item("stock", 4000)], "2026-06-01"),
      claim_for(2, second, [item("stock", 3000)], "2026-06-02"),
    ],
  )
}

test "punctuation doesn't make a second incident" {
  (first, second) = each(
    ("St Jude's storm", "St Jude’s storm"),
    ("St Jude's storm", "St. Jude’s storm"),
    ("St Jude's storm", "st judes storm"),
    ("Break-in", "Break in"),
    ("Break-in", "Break–in"),
  )
  expect paid_for(first, second) == [1500, 3000]
}

test "names whose words differ are still two incidents, and so are two that have none" {
  (first, second) = each(("Unit 1-12", "Unit 11-2"), ("Break-in", "Breakin"), ("-", "..."))
  expect paid_for(first, second) == [1500, 500]
}
