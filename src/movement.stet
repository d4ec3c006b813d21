// Why a claim's balance has moved: what differs between its last payout's basis and its figures
// now.
import ./basis { Basis, Reduction, Use }
import ./breakdown { Line }
import ./changes { Pair, Shift }
import ./figures
import ./ledger { Entry }
import ./money { Money }
import ./settlement { Settlement, Step }
import ./wording
import ./year { Books }

// `shifts` has only the terms whose reduction has changed.
data Movement { loss: Pair, shifts: List<Shift>, payment: Pair }

fn last_payout(entries: [Entry], number: Int) -> read Entry? {
  entries.last_where(entry => entry.kind == :payout and entry.number == number)
}

fn between(was: Basis, now: Settlement) -> Movement {
  proved require was.reductions.all_distinct(each => each.term.id)
  proved require now.steps.all_distinct(step => step.term.id)

  // The change in the payment is explained to the cent.
  claim result.payment.after - result.payment.before
    == result.loss.after
      - result.loss.before
      - result.shifts.sum(shift => shift.removed.after - shift.removed.before)

  // The figures are the payout's and the claim's own.
  claim result.loss.before == was.loss and result.loss.after == changes.lost_on(now)
  claim result.payment.before == was.loss - was.reductions.sum(each => each.removed)
  claim result.payment.after == now.paid.sum()
  claim every shift in result.shifts {
    shift.removed.before == removed_then(was, shift.term.id)
      and shift.removed.after == changes.removed_on(now, shift.term.id)
  }

  // It names just the terms whose reductions differ, each once.
  claim result.shifts.all_distinct(shift => shift.term.id)
  claim every id: Int {
    result.shifts.any(shift => shift.term.id == id)
      == (removed_then(was, id) != changes.removed_on(now, id))
  }

  // Only the totals are compared, so each reduction stands as a step with one cut.
  steps = was.reductions.map(each => {
    Step { term: each.term, reached: [], cuts: [each.removed], used_before: 0 }
  })

  Movement {
    loss: Pair { before: was.loss, after: now.claim.loss() },
    shifts: changes.shifts_between(steps, now.steps),
    payment: Pair { before: was.payment(), after: now.payment() },
  }
}

spec fn removed_then(was: Basis, id: Int) -> Money {
  if was.reductions.first_where(each => each.term.id == id) is some(found) {
    found.removed
  } else {
    0
  }
}

// What has changed for the claim at position c since its last payout, unless it has had none. The
// list is empty if nothing differs.
pub fn lines(books: Books, c: Size) -> List<Line>? {
  spec latest = books.year.entries.last_where(entry => {
    entry.kind == :payout and entry.number == books.settled[c].claim.number
  })

  // It goes by the claim's last payout, whatever entries have followed.
  claim (result is none) == (latest is none)
  claim if result is some(shown) and latest?.basis is some(was) {
    then = was.loss - was.reductions.sum(each => each.removed)
    shown.sum(line => line.contribution()) == books.settled[c].paid.sum() - then
      and if shown.last() is some(line) {
        line.is_total_of(then, books.settled[c].paid.sum())
      } else {
        true
      }
  }

  payout = try last_payout(books.year.entries, books.settled[c].claim.number)
  was = payout.basis else panic("a payout has a basis")
  moved = between(was.value, books.settled[c])
  var shown = List<Line>()
  if moved.loss.rise() != 0 { shown.push(:figures("Claimed loss", moved.loss)) }
  for done, shift in moved.shifts {
    invariant shown.sum(line => line.contribution())
      == moved.loss.after
        - moved.loss.before
        - moved.shifts[..done].sum(each => each.removed.after - each.removed.before)

    shown.push(breakdown.reduction_line(shift))
    why = reason(
      was.reductions.first_where(each => each.term.id == shift.term.id),
      books,
      c,
      shift.term.id,
    )
    if not why.is_empty() { shown.push(:reason(why)) }
  }

  if not shown.is_empty() { shown.push(:total("Payment", moved.payment)) }
  shown
}

// How the term with that id has changed, and the earlier claims' use of it.
fn reason(was: read Reduction?, books: Books, c: Size, id: Int) -> Text {
  now = books.year.terms.find_where(term => term.id == id)
  var sentences = List<Text>()
  match (was, now) {
    (none, _) => sentences.push("The term is new.")
    (_, none) => sentences.push("The term was deleted.")
    (some(then), some(t)) => if not then.term.says_the_same_as(books.year.terms[t]) {
      sentences.push("The term used to be: {wording.statement(then.term)}")
    }
  }

  old_uses: [Use] = if was is some(then) { then.earlier_uses } else { [] }
  new_uses = if now is some(t) { figures.earlier_uses(books, c, t) } else { List<Use>() }
  causes = figures.rises_in_use(old_uses, new_uses).map((number, rise) => {
    "claim {number} uses {money.text(rise.abs())} {if rise > 0 { "more" } else { "less" }} of it"
  })

  // A claim that has been redated may use as much as it did, but no longer ahead of this one.
  if not causes.is_empty() { sentences.push("Ahead of this claim, {causes.join("; ")}.") }
  sentences.join(" ")
}
