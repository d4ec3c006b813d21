// Puts the differences between two replays into words and figures.
import ./basis { Use }
import ./books { Books }
import ./changes { Change, Pair }
import ./claims { Claim }
import ./figures
import ./ledger
import ./money { Money }
import ./terms { Allowance, Rule }
import ./wording

// In a line of figures, `amounts` are what it adds to the payment, so a reduction's are negative.
pub type Line =
  | heading(number: Int, title: Text)
  | figures(label: Text, amounts: Pair)
  | reason(Text)
  | total(label: Text, amounts: Pair)
  | balance(Money)

pub spec fn Line.is_total_of(self, before: Money, after: Money) -> Bool {
  self is :total(_, amounts) and amounts.before == before and amounts.after == after
}

pub spec fn Line.contribution(self) -> Money {
  if self is :figures(_, amounts) { amounts.after - amounts.before } else { 0 }
}

// Any amounts are the change's loss, its payment or one of its reductions.
pub spec fn Line.is_row_of(self, change: Change) -> Bool {
  match self {
    :figures(_, amounts) => amounts == change.loss or any shift in change.shifts {
      amounts.before == -shift.removed.before and amounts.after == -shift.removed.after
    }
    :reason(_) => true
    :total(_, amounts) => amounts == change.payment
    :heading(_, _) | :balance(_) => false
  }
}

// A heading has that claim's number and title, and any amounts are its own in the two years.
spec fn Line.is_of(self, number: Int, before: Books, after: Books) -> Bool {
  was = changes.with_number(before.settled, number)
  now = changes.with_number(after.settled, number)
  match self {
    :heading(shown, title) => shown == number and match (was, now) {
      (some(_), some(kept)) => title == kept.claim.title.text
      (none, some(added)) => title == added.claim.title.text + " (new)"
      (some(deleted), none) => title == deleted.claim.title.text + " (deleted)"
      (none, none) => false
    }
    :figures(_, amounts) => amounts.before == changes.lost_on(was)
        and amounts.after == changes.lost_on(now)
      or any id: Int {
        amounts.before == -changes.removed_on(was, id)
          and amounts.after == -changes.removed_on(now, id)
      }
    :reason(_) => true
    :total(_, _) => @is_total_of(
      changes.payment_of(before.settled, number),
      changes.payment_of(after.settled, number),
    )
    :balance(amount) => ledger.has_entries(after.year.entries, number)
      and amount
        == changes.payment_of(after.settled, number)
          - ledger.paid_out_on(after.year.entries, number)
  }
}

// Every line has a heading at or above it, and is of the claim that the nearest one names.
spec fn are_under_own_claims(lines: [Line], before: Books, after: Books) -> Bool {
  every at in 0..lines.size {
    lines[..at + 1].last_where(line => line is :heading(_, _)) is some(:heading(number, _))
      and lines[at].is_of(number, before, after)
  }
}

spec fn are_all_of(lines: [Line], number: Int, before: Books, after: Books) -> Bool {
  lines.size > 0 and every at, line in lines {
    (line is :heading(_, _)) == (at == 0) and line.is_of(number, before, after)
  }
}

proof fn one_more_claim(lines: [Line], own: [Line], number: Int, before: Books, after: Books) {
  require are_under_own_claims(lines, before, after) and are_all_of(own, number, before, after)
  claim are_under_own_claims(lines + own, before, after)

  prove own[0] is :heading(shown, _) and shown == number
}

pub data Breakdown {
  // The numbers of the claims whose payments have changed.
  changed_payments: List<Int>,
  lines: List<Line>,
  year_payment: Pair,
}

pub fn between(before: Books, after: Books) -> Breakdown {
  // The payments that are counted as changed are just those that have.
  claim result.changed_payments.all_distinct(number => number)
  claim every number: Int {
    result.changed_payments.has(number)
      == (changes.payment_of(before.settled, number) != changes.payment_of(after.settled, number))
  }

  // Each of them has a line with what it was and what it is now.
  claim every number in result.changed_payments {
    any line in result.lines {
      line.is_total_of(
        changes.payment_of(before.settled, number),
        changes.payment_of(after.settled, number),
      )
    }
  }

  // Every figure is under the number and title of the claim that it belongs to.
  claim are_under_own_claims(result.lines, before, after)

  claim result.year_payment.before == before.settled.sum(settled => settled.paid.sum())
  claim result.year_payment.after == after.settled.sum(settled => settled.paid.sum())

  found = changes.compare(before.settled, after.settled)
  prove every change in found {
    change.payment.before == changes.payment_of(before.settled, change.number)
      and change.payment.after == changes.payment_of(after.settled, change.number)
  }

  prove every number: Int {
    changes.payment_of(before.settled, number) == changes.payment_of(after.settled, number)
      or any change in found { change.number == number }
  }

  var lines = List<Line>()
  for done, change in found {
    invariant are_under_own_claims(lines, before, after)
    invariant every each in found[..done] {
      any line in lines { line.is_total_of(each.payment.before, each.payment.after) }
    }

    own = lines_of(change, before, after)
    proof one_more_claim(lines, own, change.number, before, after)
    lines.append(own)
  }

  Breakdown {
    changed_payments: found
      .filter(change => change.payment.rise() != 0)
      .map(change => change.number),
    lines,
    year_payment: Pair { before: before.payment(), after: after.payment() },
  }
}

fn lines_of(change: Change, before: Books, after: Books) -> List<Line> {
  proved require change.is_between(
    changes.with_number(before.settled, change.number),
    changes.with_number(after.settled, change.number),
  )

  // The lines are all this claim's, under its one heading.
  claim are_all_of(result, change.number, before, after)

  // The lines end with the payment, and then the balance if the claim has entries. The figures
  // above add up to the change in the payment.
  spec has_balance = ledger.has_entries(after.year.entries, change.number)
  claim result.get(result.size - if has_balance { 2 } else { 1 }) is some(line)
    and line.is_total_of(change.payment.before, change.payment.after)
  claim (result.last() is some(:balance(_))) == has_balance
  claim result.sum(line => line.contribution()) == change.payment.after - change.payment.before

  was = before.settled.find_where(settled => settled.claim.number == change.number)
  now = after.settled.find_where(settled => settled.claim.number == change.number)
  title = match (was, now) {
    (some(_), some(c)) => "{after.settled[c].claim.title}"
    (none, some(c)) => "{after.settled[c].claim.title} (new)"
    (some(c), none) => "{before.settled[c].claim.title} (deleted)"
    (none, none) => panic("a changed claim is in one of the replays")
  }

  var lines: List<Line> = [:heading(change.number, title)]
  lines.append(rows(change, id => match (was, now) {
    (some(old_c), some(new_c)) => reason(id, before, old_c, after, new_c)
    else => ""  // The heading says that the claim is new or deleted.
  }))

  if ledger.has_entries(after.year.entries, change.number) {
    balance = Line.balance(figures.account(after, after.position(change.number)).balance)
    lines.push(balance)
  }

  lines
}

// The rows of a change, as screens 4 and 5 both show them: the loss if it differs, each reduction
// that does, and the payment. `reason_for` gives the reason for a term's id, or "" for none.
pub fn rows(change: Change, reason_for: fn(Int) -> Text) -> List<Line> {
  claim every line in result { line.is_row_of(change) }
  claim result.last() is some(line)
    and line.is_total_of(change.payment.before, change.payment.after)
  claim result.sum(line => line.contribution()) == change.payment.after - change.payment.before

  var lines = List<Line>()
  if change.loss.rise() != 0 { lines.push(:figures("Claimed loss", change.loss)) }
  for done, shift in change.shifts {
    invariant lines.sum(line => line.contribution())
      == change.loss.after
        - change.loss.before
        - change.shifts[..done].sum(each => each.removed.after - each.removed.before)

    amounts = Pair { before: -shift.removed.before, after: -shift.removed.after }
    lines.push(:figures(wording.title(shift.term), amounts))
    why = reason_for(shift.term.id)
    if not why.is_empty() { lines.push(:reason(why)) }
  }

  lines.push(:total("Payment", change.payment))
  lines
}

// Why a term removes a different amount from the claim that was at position old_c, and is at new_c.
fn reason(id: Int, before: Books, old_c: Size, after: Books, new_c: Size) -> Text {
  var reasons = List<Text>()
  if wording.term_change(before.year.term(id), after.year.term(id)) is some(sentence) {
    reasons.push(sentence)
  }

  // There's no more to say of a term that's new or deleted.
  (some(old_t), some(new_t)) =
    (before.year.term_position(id), after.year.term_position(id)) else return reasons.join(" ")

  (was, now) = (before.settled[old_c].steps[old_t], after.settled[new_c].steps[new_t])
  (old_claim, new_claim) = (before.settled[old_c].claim, after.settled[new_c].claim)
  rule = now.term.rule
  if was.used_before != now.used_before {
    // The others may be as they were, and this claim have moved among them.
    if old_claim.date != new_claim.date {
      reasons.push("The claim's date is now {new_claim.date}, not {old_claim.date}.")
    }

    if rule.shared()?.per == :incident and not old_claim.incident.matches(new_claim.incident) {
      reasons.push("The claim's incident is now {new_claim.incident}, not {old_claim.incident}.")
    }

    causes = changed_uses(
      figures.earlier_uses(before, old_c, old_t),
      figures.earlier_uses(after, new_c, new_t),
    )
    reasons.push(
      "Earlier claims now use {money.text(now.used_before)} of it, not {money.text(was.used_before)} ({causes})."
    )
  }

  if goes_by_item(rule) {
    old_items = items_reaching(rule, old_claim, was.reached)
    new_items = items_reaching(rule, new_claim, now.reached)
    if changed_items(old_items, new_items) is some(sentence) { reasons.push(sentence) }
  } else if was.reached.sum() != now.reached.sum() {
    reasons.push(
      "{money.text(now.reached.sum())} now comes to it, not {money.text(was.reached.sum())}."
    )
  }

  reasons.join(" ")
}

// Names the claims that use up more or less than they did, as in "claim 1: +300.00".
fn changed_uses(before: [Use], after: [Use]) -> Text {
  rises = figures.rises_in_use(before, after)
  rises.map((number, rise) => "claim {number}: {money.signed_text(rise)}").join("; ")
}

// Whether the total that comes to a term is too little to tell what it removes.
fn goes_by_item(rule: Rule) -> Bool {
  rule is :wear(_)
    | :deductible(Allowance { per: :item, .. })
    | :ceiling(Allowance { per: :item, .. })
}

// Each item that comes to such a term, with all that the term goes by.
fn items_reaching(rule: Rule, filed: Claim, reached: [Money]) -> List<Text> {
  var described = List<Text>()
  for i, item in filed.items {
    if reached[i] == 0 { continue }
    age = if rule is :wear(_) { " at {Int(item.age).with_noun("year", "years")}" } else { "" }
    described.push("{item.name} ({money.text(reached[i])}{age})")
  }

  described
}

fn changed_items(before: [Text], after: [Text]) -> Text? {
  (gained, lost) = (without(after, before).join(" and "), without(before, after).join(" or "))
  match (gained.is_empty(), lost.is_empty()) {
    (true, true) => none
    (false, true) => "It now applies to {gained}."
    (true, false) => "It no longer applies to {lost}."
    (false, false) => "It now applies to {gained}, not {lost}."
  }
}

// Two items can be just alike, so each of `others` takes out only one.
fn without(all: [Text], others: [Text]) -> List<Text> {
  var unmatched = Map<Text, Int>(), rest = List<Text>()
  for each in others { unmatched.increment(each) }
  for each in all {
    edit count = unmatched.get_or_insert(each, 0)
    if count > 0 { count -= 1 } else { rest.push(each) }
  }

  rest
}
