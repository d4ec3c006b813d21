import ./claims { Claim, Item }
import ./example
import ./model { SmallClaim, SmallTerm, WideClaim, WideTerm }
import ./money { Percent }
import ./samples { ceiling, claim_for, day, deductible, item, term }
import ./terms { Per }

fn explained(c: Size, t: Size) -> Text { explain(example.flooded_shop(), c, t) }

test "terms are named for what they do, unless the policy names them" {
  expect example.flooded_shop().year.terms.map(term => title(term)) == [
    "Exclusion of cash",
    "Wear on fixtures",
    "Wear on equipment",
    "Deductible",
    "Coinsurance",
    "Ceiling for stock",
    "Overall limit",
  ]
}

test "a deductible's step says which of the incident's claims bore it" {
  expect explained(2, 3).contains("No earlier claim for River flood bore any of that.")
  expect explained(3, 3)
    == "The policyholder bears the first 2,500.00 per incident. "
      + "Claim 3 for River flood already bore 1,425.00, which leaves 1,075.00. "
      + "Of the 54,362.50 that comes to this term, it removes 1,075.00."
  expect explained(4, 3).contains("(claim 3: 1,425.00; claim 4: 1,075.00), which leaves nothing.")
}

test "a ceiling's step says which claim used it up" {
  expect explained(3, 5).contains("Claim 1 already used 10,550.29, which leaves 19,449.71.")
}

expect explained(0, 0) == "The policy pays nothing for cash. This claim has no such item."

// The amount that a step's explanation gives after these words.
fn amount_after(said: Str, words: Str) -> Money {
  (_, some(rest)) = said.cut_text(words) else panic("it doesn't say {words}: {said}")
  word = rest.cut(' ').0.trim_suffix(".").trim_suffix(",")
  if word == "nothing" { 0 } else { money.read_amount(word) else panic("{word} isn't an amount") }
}

test "coinsurance is said to remove its percentage of the total that's said to come to it" (
  earlier: List<WideTerm>,
  stated: WideTerm,
  percent: Percent,
  filed: List<WideClaim>,
) {
  policy = earlier + [WideTerm { ..stated, rule: :coinsurance(percent) }]
  books = Books.of(model.wide_year(policy, filed))
  for c in 0..filed.size {
    said = explain(books, c, earlier.size)
    if said.ends_with("This claim has no such item.") { continue }
    (total, removed) = (amount_after(said, "Of the ").units, amount_after(said, "removes ").units)
    expect removed * 10_000 <= total * percent.units < (removed + 1) * 10_000
  }
}

// A year whose ceiling for that category is stated before its deductible.
fn ceiling_first(category: Str, fire: [Item]) -> Books {
  var shop = Books.blank(day("2026-06-01")).year
  shop.put_term(term(1, ceiling(10_000, :year), category))
  shop.put_term(term(2, deductible(2500, :incident)))
  shop.put_claim(claim_for(1, "Fire", fire, "2026-03-01"))
  shop.put_claim(claim_for(2, "Theft", [item("stock", 6000)], "2026-04-01"))
  Books.of(shop)
}

test "a ceiling's step says that not all that was used of it is payable" {
  expect explain(ceiling_first("", [item("stock", 10_000)]), 1, 0).contains(
    "Claim 1 already used 10,000.00, which leaves nothing. "
      + "Later terms took 2,500.00 of what was used, so only 7,500.00 of it is payable."
  )
}

test "a ceiling's step counts only what later terms took from the items under it" {
  books = ceiling_first("stock", [item("stock", 9000), item("building", 1000)])
  expect books.settled.map(settled => settled.payment()) == [7500, 0]
  expect explain(books, 1, 0)
    == "The policy pays at most 10,000.00 per year for stock. "
      + "Claim 1 already used 9,000.00, which leaves 1,000.00. "
      + "Later terms took 2,250.00 of what was used, so only 6,750.00 of it is payable. "
      + "Of the 6,000.00 that comes to this term, it removes 5,000.00."
}

expect not explained(each(0..5), each(0..7)).contains("Later terms")

// By the model, the cents that the claims before position c used of the shared ceiling at position
// t, and the cents that they were paid in the end for the items under it.
fn used_and_paid(policy: [Term], filed: [Claim], c: Size, t: Size, per: Per) -> (Int, Int) {
  var used = 0, paid = 0
  for e, by_term in model.model_cuts(policy, filed[..c]) {
    if per == :incident and filed[e].incident.text != filed[c].incident.text { continue }
    for i, lost in filed[e].items {
      if terms.saved_category(policy[t]) is some(only) and only.text != lost.category.text {
        continue
      }

      used += lost.loss.units - by_term[..t + 1].sum(cuts => cuts[i])
      paid += lost.loss.units - by_term.sum(cuts => cuts[i])
    }
  }

  (used, paid)
}

test "a step says what is payable of a ceiling's use just when that's less, and no other step does" (
  policy: List<SmallTerm>,
  filed: List<SmallClaim>,
) {
  books = Books.of(model.real_year(policy, filed))
  (stated, in_order) = (books.year.terms, books.year.claims)
  for c in 0..in_order.size {
    for t in 0..stated.size {
      said = explain(books, c, t)
      (used, paid) = match stated[t].rule {
        :ceiling(most) if most.per is :incident | :year =>
          used_and_paid(stated, in_order, c, t, most.per)
        else => (0, 0)
      }

      if paid < used and not said.ends_with("This claim has no such item.") {
        expect said.contains(
          ". Later terms took {money.text(Money.units(used - paid))} of what was used, "
            + "so only {money.text(Money.units(paid))} of it is payable. Of the "
        )
      } else {
        expect not said.contains("Later terms")
      }
    }
  }
}
