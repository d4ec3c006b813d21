// Compares two replays of a year. Claims are matched by their numbers, and terms by their ids.
import ./money { Money }
import ./settlement { Settlement, Step }
import ./terms { Term }

// An amount before and after a revision. It's 0 where the claim or the term doesn't exist.
pub data Pair { before: Money, after: Money }

pub fn Pair.rise(self) -> Money { @after - @before }

// What one term removes from a claim.
pub data Shift { term: Term, removed: Pair }

// `shifts` has only the terms whose reduction has changed.
pub type Change {
  pub readonly number: Int,
  pub readonly loss: Pair,
  pub readonly shifts: List<Shift>,
  pub readonly payment: Pair,
}
  // The change in the payment is explained to the cent.
  claim @payment.after - @payment.before
    == @loss.after - @loss.before - @shifts.sum(shift => shift.removed.after - shift.removed.before)

// Returns a change for each claim whose loss or reductions differ, in the order of the new replay,
// and then for the claims that were deleted.
pub fn compare(before: [Settlement], after: [Settlement]) -> List<Change> {
  // No changed payment is left out, even if its claim is new or has gone.
  claim every now in after {
    was = payment_of(before, now.claim.number)
    was == now.paid.sum() or is_listed(result, now.claim.number, was, now.paid.sum())
  }

  claim every was in before {
    after.any(now => now.claim.number == was.claim.number)
      or was.paid.sum() == 0
      or is_listed(result, was.claim.number, was.paid.sum(), 0)
  }

  var found = List<Change>()
  for now in after {
    was = before.first_where(each => each.claim.number == now.claim.number)
    if change_between(now.claim.number, was, now) is some(change) { found.push(change) }
  }

  for was in before {
    if after.any(now => now.claim.number == was.claim.number) { continue }
    if change_between(was.claim.number, was, none) is some(change) { found.push(change) }
  }

  found
}

spec fn payment_of(year: [Settlement], number: Int) -> Money {
  if year.first_where(each => each.claim.number == number) is some(settled) {
    settled.paid.sum()
  } else {
    0
  }
}

spec fn is_listed(changes: [Change], number: Int, before: Money, after: Money) -> Bool {
  any change in changes {
    change.number == number and change.payment.before == before and change.payment.after == after
  }
}

fn change_between(number: Int, was: read Settlement?, now: read Settlement?) -> Change? {
  loss = Pair { before: was?.claim.loss() else 0, after: now?.claim.loss() else 0 }
  payment = Pair { before: was?.payment() else 0, after: now?.payment() else 0 }
  shifts = shifts_between(steps_of(was), steps_of(now))
  if loss.rise() == 0 and shifts.is_empty() { return none }
  Change { number, loss, shifts, payment }
}

fn steps_of(settled: read Settlement?) -> [Step] {
  if settled is some(each) { each.steps } else { [] }
}

fn shifts_between(before: [Step], after: [Step]) -> List<Shift> {
  claim result.sum(shift => shift.removed.after - shift.removed.before)
    == after.sum(step => step.cuts.sum()) - before.sum(step => step.cuts.sum())

  var shifts =
    after.map(step => Shift { term: step.term, removed: Pair { before: 0, after: step.removed() } })
  for step in before {
    match shifts.find_where(shift => shift.term.id == step.term.id) {
      some(at) => shifts[at].removed.before += step.removed()
      none =>
        shifts.push(Shift { term: step.term, removed: Pair { before: step.removed(), after: 0 } })
    }
  }

  shifts.filter(shift => shift.removed.before != shift.removed.after)
}
