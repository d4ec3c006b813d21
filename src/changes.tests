import ./claims { Claim }
import ./model { SmallClaim, SmallTerm }
import ./replay { replay }
import ./samples { ceiling, claim_for, deductible, item, term }

fn policy() -> List<Term> {
  [term(1, deductible(100, :incident)), term(2, ceiling(1000, :year))]
}

fn pipe(loss: money.Amount) -> Claim { claim_for(1, "pipe", [item("stock", loss)]) }

fn flood() -> Claim { claim_for(2, "flood", [item("stock", 900)]) }

// Each change as its claim's number, the rise in its payment, and the rise in each term's
// reduction.
fn outline(found: [Change]) -> List<(Int, Money, List<(Int, Money)>)> {
  found.map(
    change => (
      change.number,
      change.payment.rise(),
      change.shifts.map(shift => (shift.term.id, shift.removed.rise())),
    )
  )
}

fn after_revising(filed: [Claim], stated: [Term] = policy()) -> List<Change> {
  compare(replay(policy(), [pipe(500), flood()]), replay(stated, filed))
}

test "a larger earlier claim leaves less of a ceiling for a later one" {
  expect outline(after_revising([pipe(800), flood()])) == [(1, 300, []), (2, -300, [(2, 300)])]
}

test "a deleted claim gives its part of the ceiling back" {
  expect outline(after_revising([flood()])) == [(2, 200, [(2, -200)]), (1, -400, [(1, -100)])]
}

test "a claim is listed if its reasons change, even though its payment doesn't" {
  expect outline(after_revising([pipe(500), claim_for(2, "flood", [item("stock", 950)])]))
    == [(2, 0, [(2, 50)])]
}

test "a deleted term is named" {
  expect outline(after_revising([pipe(500), flood()], policy()[..1])) == [(2, 200, [(2, -200)])]
}

expect after_revising([pipe(500), flood()]).is_empty()

test "the changes account for the whole year, term by term" (
  old_policy: List<SmallTerm>,
  old_claims: List<SmallClaim>,
  new_policy: List<SmallTerm>,
  new_claims: List<SmallClaim>,
) {
  before = replay(model.real_terms(old_policy), model.real_claims(old_claims))
  after = replay(model.real_terms(new_policy).reversed(), model.real_claims(new_claims).reversed())
  found = compare(before, after)
  expect found.sum(change => change.payment.rise())
    == after.sum(settled => settled.payment()) - before.sum(settled => settled.payment())
  for id in 1..=max(old_policy.size, new_policy.size) {
    shifts = found.flat_map(change => change.shifts.filter(shift => shift.term.id == id))
    expect shifts.sum(shift => shift.removed.rise())
      == removed_by(after, id) - removed_by(before, id)
  }
}

fn removed_by(year: [Settlement], id: Int) -> Money {
  year.sum(settled => settled.steps.filter(step => step.term.id == id).sum(step => step.removed()))
}
