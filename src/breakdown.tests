import ./model { SmallClaim, SmallItem, SmallTerm }
import ./samples { ceiling, named, term }
import ./year { Year }

fn after_revising(revise: fn(edit Year)) -> Breakdown {
  var revised = year.example().year
  revise(edit revised)
  between(year.example(), Books.of(revised) catch _ { panic("it's valid") })
}

fn Breakdown.says(self, text: Str) -> Bool {
  @lines.any(line => line is :reason(said) | :heading(said) and said == text)
}

test "a later claim's reason names the earlier claim that now uses more of the ceiling" {
  found = after_revising((edit shop) => shop.claims[0].items[0].loss = 16_000)
  expect found.changed_payments == [1, 4]
  expect found.says("Earlier claims now use 12,327.22 of it, not 10,550.29 (claim 1: +1,776.93).")
}

test "taking a claim out of an incident moves the deductible to the next one" {
  found = after_revising((edit shop) => shop.claims[2].incident = named("Leak"))
  expect found.changed_payments == [4]
  expect found.says("Earlier claims now use 0.00 of it, not 1,425.00 (claim 3: -1,425.00).")
}

test "a change to the terms is given as the reason" {
  expect after_revising((edit shop) => shop.terms[4].rule = :coinsurance(20))
    .says("The term used to be: The policyholder bears 10% of what's left.")
  expect after_revising((edit shop) => shop.terms.truncate(4)).says("The term was deleted.")
  expect after_revising((edit shop) => shop.put_term(term(8, ceiling(1, :claim))))
    .says("The term is new.")
}

expect after_revising((edit shop) => shop.claims.truncate(4))
  .says("Claim 5: Mould in the maps (deleted)")

expect after_revising((edit shop) => shop.claims[0].items[1].age = 4).says(
  "It now applies to Steel shelving (1,800.00 at 4 years), not Steel shelving (1,800.00 at 3 years)."
)

test "an item that's added or deleted is named, even if another is just like it" {
  expect after_revising((edit shop) => shop.claims[0].items.push(shop.claims[0].items[1]))
    .says("It now applies to Steel shelving (1,800.00 at 3 years).")
  expect after_revising((edit shop) => shop.claims[0].items.truncate(1))
    .says("It no longer applies to Steel shelving (1,800.00 at 3 years).")
}

test "a cent that's moved from one item to another doesn't change the coinsurance" {
  found = after_revising((edit shop) => {
    shop.claims[4].items[0].loss -= 0.01
    shop.claims[4].items[1].loss += 0.01
  })

  expect not found.lines.any(line => line is :figures("Coinsurance", _))
}

expect after_revising((edit shop) => shop.claims[0].title = named("Damp")).lines.is_empty()

fn books_of(policy: [SmallTerm], filed: [SmallClaim]) -> Books {
  Books.of(model.real_year(policy, filed))
}

test "the figures that are shown add up to each change in payment" (
  old_policy: List<SmallTerm>,
  old_claims: List<SmallClaim>,
  new_policy: List<SmallTerm>,
  new_claims: List<SmallClaim>,
) {
  found = between(books_of(old_policy, old_claims), books_of(new_policy, new_claims))
  var of_claim = Money(0), of_year = Money(0)
  for line in found.lines {
    match line {
      :heading(_) => of_claim = 0
      :figures(_, amounts) => of_claim += amounts.rise()
      :reason(text) => expect not text.is_empty()
      :total(_, amounts) => {
        expect amounts.rise() == of_claim
        of_year += of_claim
      }
    }
  }

  expect of_year == found.year_payment.rise()
}

test "wear that rises as the loss falls is put down to the item's age" {
  found = after_revising((edit shop) => {
    (shop.claims[0].items[1].loss, shop.claims[0].items[1].age) = (1700, 7)
  })

  expect found.says(
    "It now applies to Steel shelving (1,700.00 at 7 years), not Steel shelving (1,800.00 at 3 years)."
  )
}

test "a claim that leaves its incident is told so, and not just that others use less" {
  expect after_revising((edit shop) => shop.claims[4].incident = named("Damp")).says(
    "The claim's incident is now Damp, not River flood. "
      + "Earlier claims now use 0.00 of it, not 2,500.00 (claim 3: -1,425.00; claim 4: -1,075.00)."
  )
}

// The reasons that are given for one claim, in the order of its terms.
fn Breakdown.reasons_for(self, number: Int) -> List<Text> {
  var reasons = List<Text>(), is_in_claim = false
  for line in @lines {
    if line is :heading(text) { is_in_claim = text.starts_with("Claim {number}:") }
    if is_in_claim and line is :reason(text) { reasons.push(text) }
  }

  reasons
}

// The two revisions come to the same total, with the same losses at other ages, or split otherwise.
test "revisions that change a reduction differently are never given the same reason" (
  stated: SmallTerm,
  filed: SmallClaim,
  first: SmallItem,
  second: SmallItem,
) {
  before = books_of([stated], [filed])
  one = books_of([stated], [SmallClaim { ..filed, items: [first, second] }])
  var revised = one.year
  edit items = revised.claims[0].items
  if each(true, false) {
    (items[0].age, items[1].age) = (items[1].age, items[0].age)
  } else {
    (items[0].loss, items[1].loss) = (items[0].loss + items[1].loss, 0)
  }

  other = Books.of(revised)
  if one.payment() != other.payment() {
    expect between(before, one).reasons_for(1) != between(before, other).reasons_for(1)
  }
}

test "when only a claim's date or incident is revised, its first reason names the new one" (
  policy: List<SmallTerm>,
  others: List<SmallClaim>,
  filed: SmallClaim,
  elsewhere: SmallClaim,
) {
  before = books_of(policy, [filed] + others)
  after = books_of(policy, [SmallClaim { ..elsewhere, items: filed.items }] + others)
  moved = after.year.claim(1)
  if between(before, after).reasons_for(1).first() is some(first) {
    expect first.contains("now {moved.date}") or first.contains("now {moved.incident}")
  }
}
