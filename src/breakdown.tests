import ./example
import ./model { SmallClaim, SmallItem, SmallTerm }
import ./samples { ceiling, named, term }
import ./settlement { Settlement }
import ./year { Year }

fn after_revising(revise: fn(edit Year)) -> Breakdown {
  var revised = example.flooded_shop().year
  revise(edit revised)
  between(example.flooded_shop(), Books.of(revised) catch _ { panic("it's valid") })
}

fn Breakdown.says(self, text: Str) -> Bool {
  @lines.any(line => line is :reason(said) and said == text)
}

test "a later claim's reason names the earlier claim that now uses more of the ceiling" {
  found = after_revising((edit shop) => shop.claims[0].items[0].loss = 16_000)
  expect found.changed_payments == [1, 4]
  expect found.says("Earlier claims now use 12,327.22 of it, not 10,550.29 (claim 1: +1,776.93).")
}

test "taking a claim out of an incident moves the deductible to the next one" {
  found = after_revising((edit shop) => shop.claims[2].incident = named("Leak"))
  expect found.changed_payments == [4]
  expect found.says("Earlier claims now use 0.00 of it, not 1,425.00 (claim 3: -1,425.00).")
}

test "a change to the terms is given as the reason" {
  expect after_revising((edit shop) => shop.terms[4].rule = :coinsurance(20))
    .says("The term used to be: The policyholder bears 10% of what's left.")
  expect after_revising((edit shop) => shop.terms.truncate(4)).says("The term was deleted.")
  expect after_revising((edit shop) => shop.put_term(term(8, ceiling(1, :claim))))
    .says("The term is new.")
}

expect after_revising((edit shop) => shop.claims.truncate(4)).lines
  .has(:heading(5, "Mould in the maps (deleted)"))

expect after_revising((edit shop) => shop.claims[0].items[1].age = 4).says(
  "It now applies to Steel shelving (1,800.00 at 4 years), not Steel shelving (1,800.00 at 3 years)."
)

test "an item that's added or deleted is named, even if another is just like it" {
  expect after_revising((edit shop) => shop.claims[0].items.push(shop.claims[0].items[1]))
    .says("It now applies to Steel shelving (1,800.00 at 3 years).")
  expect after_revising((edit shop) => shop.claims[0].items.truncate(1))
    .says("It no longer applies to Steel shelving (1,800.00 at 3 years).")
}

test "a cent that's moved from one item to another doesn't change the coinsurance" {
  found = after_revising((edit shop) => {
    shop.claims[4].items[0].loss -= 0.01
    shop.claims[4].items[1].loss += 0.01
  })

  expect not found.lines.any(line => line is :figures("Coinsurance", _))
}

expect after_revising((edit shop) => shop.claims[0].title = named("Damp")).lines.is_empty()

fn books_of(policy: [SmallTerm], filed: [SmallClaim]) -> Books {
  Books.of(model.real_year(policy, filed))
}

test "the figures that are shown add up to each change in payment" (
  old_policy: List<SmallTerm>,
  old_claims: List<SmallClaim>,
  new_policy: List<SmallTerm>,
  new_claims: List<SmallClaim>,
) {
  found = between(books_of(old_policy, old_claims), books_of(new_policy, new_claims))
  var of_claim = Money(0), of_year = Money(0)
  for line in found.lines {
    match line {
      :heading(_, _) => of_claim = 0
      :figures(_, amounts) => of_claim += amounts.rise()
      :reason(text) => expect not text.is_empty()
      :total(_, amounts) => {
        expect amounts.rise() == of_claim
        of_year += of_claim
      }
      :balance(_) => panic("these years have no entries")
    }
  }

  expect of_year == found.year_payment.rise()
}

test "wear that rises as the loss falls is put down to the item's age" {
  found = after_revising((edit shop) => {
    (shop.claims[0].items[1].loss, shop.claims[0].items[1].age) = (1700, 7)
  })

  expect found.says(
    "It now applies to Steel shelving (1,700.00 at 7 years), not Steel shelving (1,800.00 at 3 years)."
  )
}

test "a claim that leaves its incident is told so, and not just that others use less" {
  expect after_revising((edit shop) => shop.claims[4].incident = named("Damp")).says(
    "The claim's incident is now Damp, not River flood. "
      + "Earlier claims now use 0.00 of it, not 2,500.00 (claim 3: -1,425.00; claim 4: -1,075.00)."
  )
}

// The reasons that are given for one claim, in the order of its terms.
fn Breakdown.reasons_for(self, number: Int) -> List<Text> {
  var reasons = List<Text>(), is_in_claim = false
  for line in @lines {
    if line is :heading(shown, _) { is_in_claim = shown == number }
    if is_in_claim and line is :reason(text) { reasons.push(text) }
  }

  reasons
}

// The two revisions come to the same total, with the same losses at other ages, or split otherwise.
test "revisions that change a reduction differently are never given the same reason" (
  stated: SmallTerm,
  filed: SmallClaim,
  first: SmallItem,
  second: SmallItem,
) {
  before = books_of([stated], [filed])
  one = books_of([stated], [SmallClaim { ..filed, items: [first, second] }])
  var revised = one.year
  edit items = revised.claims[0].items
  if each(true, false) {
    (items[0].age, items[1].age) = (items[1].age, items[0].age)
  } else {
    (items[0].loss, items[1].loss) = (items[0].loss + items[1].loss, 0)
  }

  other = Books.of(revised)
  if one.payment() != other.payment() {
    expect between(before, one).reasons_for(1) != between(before, other).reasons_for(1)
  }
}

test "when only a claim's date or incident is revised, its first reason names the new one" (
  policy: List<SmallTerm>,
  others: List<SmallClaim>,
  filed: SmallClaim,
  elsewhere: SmallClaim,
) {
  before = books_of(policy, [filed] + others)
  after = books_of(policy, [SmallClaim { ..elsewhere, items: filed.items }] + others)
  moved = after.year.claim(1)
  if between(before, after).reasons_for(1).first() is some(first) {
    expect first.contains("now {moved.date}") or first.contains("now {moved.incident}")
  }
}

// A year in which only the claims that are kept remain. Each title says which year it's from, and
// each item which claim it's in.
fn labeled_books(policy: [SmallTerm], filed: [(SmallClaim, Bool)], label: Str) -> Books {
  var entered = model.real_year(policy, filed.map(each => each.0))
  entered.claims.retain(each => filed[each.number - 1].1)
  for edit each in entered.claims {
    each.title = named("{label} {each.number}")
    for edit lost in each.items { lost.name = named("Lot {each.number}") }
  }

  Books.of(entered)
}

fn Books.find(self, number: Int) -> Settlement? {
  @settled.first_where(settled => settled.claim.number == number)
}

// Whatever the reason says of a claim is true of this one, which has a step at t in both years.
fn expect_own_reason(said: Str, was: Settlement, now: Settlement, t: Size) {
  (old_step, new_step, filed) = (was.steps[t], now.steps[t], now.claim)
  (came, comes) = (money.text(old_step.reached.sum()), money.text(new_step.reached.sum()))
  (used, uses) = (money.text(old_step.used_before), money.text(new_step.used_before))
  expect said.count("Earlier claims") == said.count("now use {uses} of it, not {used} (")
  expect said.contains("Earlier claims") == (used != uses)
  expect said.count("comes to it") == said.count("{comes} now comes to it, not {came}.")
  expect said.count("date is") == said.count("now {filed.date}, not {was.claim.date}.")
  expect said.count("incident is") == said.count("now {filed.incident}, not {was.claim.incident}.")
  expect said.count("Lot ") == said.count("Lot {filed.number} (")
}

test "under a claim's heading are all its own changes, and nothing of another claim's" (
  old_policy: List<SmallTerm>,
  old_claims: List<(SmallClaim, Bool)>,
  new_policy: List<SmallTerm>,
  new_claims: List<(SmallClaim, Bool)>,
) {
  policy = if each(true, false) { old_policy } else { new_policy }
  before = labeled_books(old_policy, old_claims, "Old")
  after = labeled_books(policy, new_claims, "New")
  var lines = between(before, after).lines.reversed()
  while lines.pop() is some(first) {
    :heading(number, title) = first else panic("a line isn't under any heading")
    (was, now) = (before.find(number), after.find(number))
    suffix = if was is none { " (new)" } else { "" }
    expect title == if now is none { "Old {number} (deleted)" } else { "New {number}{suffix}" }

    loss = Pair { before: was?.claim.loss() else 0, after: now?.claim.loss() else 0 }
    if loss.before != loss.after { expect lines.pop() == :figures("Claimed loss", loss) }
    for t in 0..max(was?.steps.size else 0, now?.steps.size else 0) {
      (old_step, new_step) = (was?.steps.get(t), now?.steps.get(t))
      cut = Pair { before: -(old_step?.removed() else 0), after: -(new_step?.removed() else 0) }
      if cut.before == cut.after { continue }
      step = (new_step else old_step) else panic("one of them removed something")
      expect lines.pop() == :figures(wording.title(step.term), cut)
      if was is some(old_claim) and now is some(new_claim) {
        some(:reason(said)) = lines.pop() else panic("a changed reduction has no reason")
        if old_step is not none and new_step is not none {
          expect_own_reason(said, old_claim, new_claim, t)
        }
      }
    }

    payment = Pair { before: was?.payment() else 0, after: now?.payment() else 0 }
    expect lines.pop() == :total("Payment", payment)
  }
}
