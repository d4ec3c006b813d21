// Compares two replays of a year, or a claim with the figures that its payout kept. Claims are
// matched by their numbers, and terms by their ids.
import ./basis { Basis }
import ./money { Money }
import ./settlement { Settlement, Step }
import ./terms { Term }

// An amount before and after a revision. It's 0 where the claim or the term doesn't exist.
pub data Pair { before: Money, after: Money }

pub fn Pair.rise(self) -> Money { @after - @before }

// What one term removes from a claim.
pub data Shift { term: Term, removed: Pair }

// `shifts` has only the terms whose reduction has changed.
pub type Change {
  pub readonly number: Int,
  pub readonly loss: Pair,
  pub readonly shifts: List<Shift>,
  pub readonly payment: Pair,
}
  // The change in the payment is explained to the cent.
  claim @payment.after - @payment.before
    == @loss.after - @loss.before - @shifts.sum(shift => shift.removed.after - shift.removed.before)
  // Something has changed, and each reduction that's named has, and is named once.
  claim @loss.before != @loss.after or not @shifts.is_empty()
  claim every shift in @shifts { shift.removed.before != shift.removed.after }
  claim @shifts.all_distinct(shift => shift.term.id)

// Returns a change for each claim whose loss or reductions differ, in the order of the new replay,
// and then for the claims that were deleted.
pub fn compare(before: [Settlement], after: [Settlement]) -> List<Change> {
  proved require can_be_matched(before) and can_be_matched(after)

  // No changed payment is left out, even if its claim is new or has gone.
  claim every now in after {
    was = payment_of(before, now.claim.number)
    was == now.paid.sum() or is_listed(result, now.claim.number, was, now.paid.sum())
  }

  claim every was in before {
    after.any(now => now.claim.number == was.claim.number)
      or was.paid.sum() == 0
      or is_listed(result, was.claim.number, was.paid.sum(), 0)
  }

  // Nor is a claim whose loss or reductions have changed.
  claim every now in after { is_covered(result, before, after, now.claim.number) }
  claim every was in before { is_covered(result, before, after, was.claim.number) }

  // No claim is listed twice, and every figure is that claim's own in the two replays.
  claim result.all_distinct(change => change.number)
  claim are_true(result, before, after)

  var found = List<Change>()
  for done, now in after {
    invariant are_true(found, before, after) and found.all_distinct(change => change.number)
    invariant every change in found {
      after[..done].any(each => each.claim.number == change.number)
    }

    // The prover can find this, but only by a long search.
    invariant every each in after[..done] { is_covered(found, before, after, each.claim.number) }

    prove with_number(after, now.claim.number) == now
    was = before.first_where(each => each.claim.number == now.claim.number)
    if change_between(now.claim.number, was, now) is some(change) { found.push(change) }
  }

  for done, was in before {
    invariant are_true(found, before, after) and found.all_distinct(change => change.number)
    invariant every change in found {
      after.any(each => each.claim.number == change.number)
        or before[..done].any(each => each.claim.number == change.number)
    }

    if after.any(now => now.claim.number == was.claim.number) { continue }
    if change_between(was.claim.number, was, none) is some(change) { found.push(change) }
  }

  found
}

// No two claims have one number, and no two terms one id.
pub spec fn can_be_matched(year: [Settlement]) -> Bool {
  year.all_distinct(settled => settled.claim.number)
    and every settled in year { settled.steps.all_distinct(step => step.term.id) }
}

pub spec fn with_number(year: [Settlement], number: Int) -> Settlement? {
  year.first_where(each => each.claim.number == number)
}

pub spec fn payment_of(year: [Settlement], number: Int) -> Money {
  paid_on(with_number(year, number))
}

spec fn paid_on(settled: Settlement?) -> Money {
  if settled is some(each) { each.paid.sum() } else { 0 }
}

pub spec fn lost_on(settled: Settlement?) -> Money {
  if settled is some(each) { each.claim.items.sum(item => item.loss) } else { 0 }
}

pub spec fn removed_on(settled: Settlement?, id: Int) -> Money {
  if settled is some(each) { removed_in(each.steps, id) } else { 0 }
}

spec fn removed_in(steps: [Step], id: Int) -> Money {
  if steps.first_where(step => step.term.id == id) is some(step) { step.cuts.sum() } else { 0 }
}

// The figures are those of these two settlements, and each term that differs is among the shifts.
pub spec fn Change.is_between(self, was: Settlement?, now: Settlement?) -> Bool {
  opaque
  @loss.before == lost_on(was)
    and @loss.after == lost_on(now)
    and @payment.before == paid_on(was)
    and @payment.after == paid_on(now)
    and (every shift in @shifts {
      shift.removed.before == removed_on(was, shift.term.id)
        and shift.removed.after == removed_on(now, shift.term.id)
    })
    and every id: Int {
      removed_on(was, id) == removed_on(now, id) or @shifts.any(shift => shift.term.id == id)
    }
}

spec fn are_true(changes: [Change], before: [Settlement], after: [Settlement]) -> Bool {
  every change in changes {
    change.is_between(with_number(before, change.number), with_number(after, change.number))
  }
}

spec fn are_alike(was: Settlement?, now: Settlement?) -> Bool {
  opaque
  lost_on(was) == lost_on(now) and every id: Int { removed_on(was, id) == removed_on(now, id) }
}

spec fn is_covered(
  changes: [Change],
  before: [Settlement],
  after: [Settlement],
  number: Int,
) -> Bool {
  are_alike(with_number(before, number), with_number(after, number))
    or changes.any(change => change.number == number)
}

spec fn is_listed(changes: [Change], number: Int, before: Money, after: Money) -> Bool {
  any change in changes {
    change.number == number and change.payment.before == before and change.payment.after == after
  }
}

fn change_between(number: Int, was: read Settlement?, now: read Settlement?) -> Change? {
  proved require steps_of(was).all_distinct(step => step.term.id)
  proved require steps_of(now).all_distinct(step => step.term.id)
  claim if result is some(change) { change.number == number and change.is_between(was, now) }
  claim if result is none { are_alike(was, now) and paid_on(was) == paid_on(now) }

  loss = Pair { before: was?.claim.loss() else 0, after: now?.claim.loss() else 0 }
  payment = Pair { before: was?.payment() else 0, after: now?.payment() else 0 }
  shifts = shifts_between(removals_in(steps_of(was)), removals_in(steps_of(now)))
  if loss.rise() == 0 and shifts.is_empty() { return none }
  Change { number, loss, shifts, payment }
}

fn steps_of(settled: read Settlement?) -> [Step] {
  if settled is some(each) { each.steps } else { [] }
}

// Compares the figures that a payout kept with its claim's now. Returns none if they're the same.
pub fn since(was: Basis, now: Settlement) -> Change? {
  proved require was.reductions.all_distinct(each => each.term.id)
  proved require now.steps.all_distinct(step => step.term.id)

  // The figures are the payout's and the claim's own.
  spec paid_then = was.loss - was.reductions.sum(each => each.removed)
  claim if result is some(change) {
    change.number == now.claim.number
      and change.loss.before == was.loss
      and change.loss.after == lost_on(now)
      and change.payment.before == paid_then
      and change.payment.after == now.paid.sum()
      and every shift in change.shifts {
        shift.removed.before == removed_then(was, shift.term.id)
          and shift.removed.after == removed_on(now, shift.term.id)
      }
  }

  claim if result is none { was.loss == lost_on(now) and paid_then == now.paid.sum() }

  // It names just the terms whose reductions differ.
  claim every id: Int {
    (result is some(change) and change.shifts.any(shift => shift.term.id == id))
      == (removed_then(was, id) != removed_on(now, id))
  }

  loss = Pair { before: was.loss, after: now.claim.loss() }
  payment = Pair { before: was.payment(), after: now.payment() }
  kept = was.reductions.map(each => Removal { term: each.term, amount: each.removed })
  shifts = shifts_between(kept, removals_in(now.steps))
  if loss.rise() == 0 and shifts.is_empty() { return none }
  Change { number: now.claim.number, loss, shifts, payment }
}

spec fn removed_then(was: Basis, id: Int) -> Money {
  if was.reductions.first_where(each => each.term.id == id) is some(found) {
    found.removed
  } else {
    0
  }
}

// All that one term removed from a claim.
data Removal { term: read Term, amount: Money }

fn removals_in(steps: [Step]) -> List<Removal> {
  claim every id: Int { removed_among(result, id) == removed_in(steps, id) }
  claim result.sum(each => each.amount) == steps.sum(step => step.cuts.sum())

  steps.map(step => Removal { term: step.term, amount: step.removed() })
}

spec fn removed_among(removals: [Removal], id: Int) -> Money {
  if removals.first_where(each => each.term.id == id) is some(found) { found.amount } else { 0 }
}

// A term that's in both is given as it is after.
fn shifts_between(before: [Removal], after: [Removal]) -> List<Shift> {
  proved require before.all_distinct(each => each.term.id)
  proved require after.all_distinct(each => each.term.id)
  claim result.all_distinct(shift => shift.term.id)
  claim every shift in result {
    shift.removed.before == removed_among(before, shift.term.id)
      and shift.removed.after == removed_among(after, shift.term.id)
      and shift.removed.before != shift.removed.after
  }

  claim every id: Int {
    removed_among(before, id) == removed_among(after, id)
      or result.any(shift => shift.term.id == id)
  }

  claim result.sum(shift => shift.removed.after - shift.removed.before)
    == after.sum(each => each.amount) - before.sum(each => each.amount)

  var shifts =
    after.map(now => Shift { term: now.term, removed: Pair { before: 0, after: now.amount } })
  for done, was in before {
    invariant shifts.all_distinct(shift => shift.term.id)
    invariant every shift in shifts {
      shift.removed.before == removed_among(before[..done], shift.term.id)
        and shift.removed.after == removed_among(after, shift.term.id)
    }

    invariant every each in after { shifts.any(shift => shift.term.id == each.term.id) }
    invariant every each in before[..done] { shifts.any(shift => shift.term.id == each.term.id) }

    match shifts.find_where(shift => shift.term.id == was.term.id) {
      some(at) => shifts[at].removed.before += was.amount
      none => shifts.push(Shift { term: was.term, removed: Pair { before: was.amount, after: 0 } })
    }
  }

  shifts.filter(shift => shift.removed.before != shift.removed.after)
}
