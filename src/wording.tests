import ./model { WideClaim, WideTerm }
import ./money { Percent }
import ./year

fn explained(c: Size, t: Size) -> Text { explain(year.example(), c, t) }

test "terms are named for what they do, unless the policy names them" {
  expect year.example().year.terms.map(term => title(term)) == [
    "Exclusion of cash",
    "Wear on fixtures",
    "Wear on equipment",
    "Deductible",
    "Coinsurance",
    "Ceiling for stock",
    "Overall limit",
  ]
}

test "a deductible's step says which of the incident's claims bore it" {
  expect explained(2, 3).contains("No earlier claim for River flood bore any of that.")
  expect explained(3, 3)
    == "The policyholder bears the first 2,500.00 per incident. "
      + "Claim 3 for River flood already bore 1,425.00, which leaves 1,075.00. "
      + "Of the 54,362.50 that comes to this term, it removes 1,075.00."
  expect explained(4, 3).contains("(claim 3: 1,425.00; claim 4: 1,075.00), which leaves nothing.")
}

test "a ceiling's step says which claim used it up" {
  expect explained(3, 5).contains("Claim 1 already used 10,550.29, which leaves 19,449.71.")
}

expect explained(0, 0) == "The policy pays nothing for cash. This claim has no such item."

// The amount that a step's explanation gives after these words.
fn amount_after(said: Str, words: Str) -> Money {
  (_, some(rest)) = said.cut_text(words) else panic("it doesn't say {words}: {said}")
  word = rest.cut(' ').0.trim_suffix(".").trim_suffix(",")
  if word == "nothing" { 0 } else { money.read_amount(word) else panic("{word} isn't an amount") }
}

test "coinsurance is said to remove its percentage of the total that's said to come to it" (
  earlier: List<WideTerm>,
  stated: WideTerm,
  percent: Percent,
  filed: List<WideClaim>,
) {
  policy = earlier + [WideTerm { ..stated, rule: :coinsurance(percent) }]
  books = Books.of(model.wide_year(policy, filed))
  for c in 0..filed.size {
    said = explain(books, c, earlier.size)
    if said.ends_with("This claim has no such item.") { continue }
    (total, removed) = (amount_after(said, "Of the ").units, amount_after(said, "removes ").units)
    expect removed * 10_000 <= total * percent.units < (removed + 1) * 10_000
  }
}
