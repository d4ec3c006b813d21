// The figures that the processor reads out and that a settlement doesn't store. The screens and the
// wording take them from here, where each is proved to agree with the settlements.
import ./basis { Basis, Reduction, Use }
import ./books { Books }
import ./claims { Claim, Item }
import ./ledger { Entry }
import ./money { Money }
import ./replay
import ./settlement { Settlement, Step }
import ./terms { Term }
import ./validity

// What's still to be paid after that many steps.
pub fn running_amount(settled: Settlement, count: Size) -> Money {
  require count <= settled.steps.size

  // It starts at the loss, falls by what each step removes, and ends at the payment.
  claim result
    == settled.claim.items.sum(item => item.loss)
      - settled.steps[..count].sum(step => step.cuts.sum())
  claim if count == settled.steps.size { result == settled.paid.sum() }
  claim 0 <= settled.paid.sum() <= result <= settled.claim.items.sum(item => item.loss)

  // It's what those steps have left of the items.
  claim result == total_left(settled.steps[..count], settled.claim.items)

  proof items_add_up(settled.steps[..count], settled.claim.items)
  settled.claim.loss() - settled.steps[..count].sum(step => step.removed())
}

// What's left of a shared deductible or ceiling before a claim's step, and after it.
pub data Room { before: Money, after: Money }

// The room for the claim at position c under the term at position t, unless claims don't share it.
pub fn room(books: Books, c: Size, t: Size) -> Room? {
  require c < books.settled.size and t < books.year.terms.size

  spec term = books.year.terms[t]
  spec incident = books.settled[c].claim.incident.match_key()
  claim (result is none) == (term.rule.shared() is none)
  claim if result is some(left) and term.rule is :deductible(allowance) | :ceiling(allowance) {
    left.before == allowance.amount - replay.used_in(books.settled[..c], term, t, incident)
      and left.after == allowance.amount - replay.used_in(books.settled[..c + 1], term, t, incident)
  }

  // The claim takes all that it can of the room, and never more.
  claim if result is some(left) {
    left.before - left.after == min(books.settled[c].steps[t].reached.sum(), left.before)
      and 0 <= left.after <= left.before
  }

  step = books.settled[c].steps[t]
  allowance = try step.term.rule.shared()
  before = allowance.amount - step.used_before
  Room { before, after: before - step.used() }
}

// The claims before position c that used up some of what it can draw on under the term at position
// t.
pub fn earlier_uses(books: Books, c: Size, t: Size) -> List<Use> {
  require c < books.settled.size and t < books.year.terms.size

  // The claims that are named add up to what was used.
  claim result.sum(use => use.amount) == books.settled[c].steps[t].used_before

  // Each is an earlier claim that shares the term, and is named once, with what it used.
  claim result.all_distinct(use => use.number)
  spec term = books.year.terms[t]
  spec incident = books.settled[c].claim.incident.match_key()
  claim every use in result { is_among(use, books.settled[..c], term, t, incident) }

  var uses = List<Use>()
  for done, earlier in books.settled[..c] {
    invariant uses.sum(use => use.amount)
      == replay.used_in(books.settled[..done], term, t, incident)
    invariant uses.all_distinct(use => use.number)
    invariant every use in uses { is_among(use, books.settled[..done], term, t, incident) }

    step = earlier.steps[t]
    if step.used() != 0 and replay.share(step.term, earlier.claim, books.settled[c].claim) {
      uses.push(Use { number: earlier.claim.number, amount: step.used() })
    }
  }

  uses
}

// What became of the part of a ceiling that earlier claims used: later terms took some, and the
// rest was paid.
pub data Outcome { taken: Money, paid: Money }

// The outcome of the claims before position c under the term at position t, if it's a ceiling that
// claims share.
pub fn earlier_outcome(books: Books, c: Size, t: Size) -> Outcome? {
  require c < books.settled.size and t < books.year.terms.size

  spec term = books.year.terms[t]
  spec incident = books.settled[c].claim.incident.match_key()
  claim (result is not none) == (term.rule is :ceiling(_) and term.rule.shared() is not none)
  claim if result is some(outcome) and term.rule is :ceiling(ceiling) {
    outcome.paid == replay.paid(books.settled[..c], term, ceiling, incident)
      and outcome.taken + outcome.paid == replay.used_in(books.settled[..c], term, t, incident)
      and outcome.taken >= 0
      and outcome.paid >= 0
  }

  step = books.settled[c].steps[t]
  if step.term.rule is not :ceiling(_) or step.term.rule.shared() is none { return none }
  var paid = Money(0)
  for done, earlier in books.settled[..c] {
    invariant if term.rule is :ceiling(ceiling) {
      paid == replay.paid(books.settled[..done], term, ceiling, incident)
    }

    invariant 0 <= paid <= replay.used_in(books.settled[..done], term, t, incident)

    prove earlier.steps[t].term == term
    if replay.share(step.term, earlier.claim, books.settled[c].claim) {
      paid += paid_under(step.term, earlier)
    }
  }

  Outcome { taken: step.used_before - paid, paid }
}

// What was finally paid for the items that the term applies to.
fn paid_under(term: Term, settled: Settlement) -> Money {
  claim result == settlement.total_for(term, settled.claim.items, settled.paid)

  var paid = Money(0)
  for i, item in settled.claim.items {
    if term.applies_to(item) { paid += settled.paid[i] }
  }

  paid
}

// How much more each claim uses up than it did, by its number, for those where that differs.
pub fn rises_in_use(before: [Use], after: [Use]) -> Map<Int, Money> {
  claim result.values().sum() == after.sum(use => use.amount) - before.sum(use => use.amount)
  claim every number: Int {
    rise = use_by(after, number) - use_by(before, number)
    if result.get(number) is some(listed) { listed == rise and rise != 0 } else { rise == 0 }
  }

  var rises = Map<Int, Money>()
  for done, use in after {
    invariant rises.values().sum() == after[..done].sum(each => each.amount)
    invariant every number: Int { (rises.get(number) else 0) == use_by(after[..done], number) }

    rises.get_or_insert(use.number, 0) += use.amount
  }

  for done, use in before {
    invariant rises.values().sum()
      == after.sum(each => each.amount) - before[..done].sum(each => each.amount)
    invariant every number: Int {
      (rises.get(number) else 0) == use_by(after, number) - use_by(before[..done], number)
    }

    rises.get_or_insert(use.number, 0) -= use.amount
  }

  rises.retain((_, rise) => rise != 0)
  rises
}

// A balance above 0 is owed, and one below it is overpaid.
pub data Account { payment: Money, paid_out: Money, balance: Money }

// The account of the claim at position c.
pub fn account(books: Books, c: Size) -> Account {
  require c < books.settled.size

  claim result.payment == books.settled[c].paid.sum()
  claim result.paid_out == ledger.paid_out_on(books.year.entries, books.settled[c].claim.number)
  claim result.paid_out >= 0 and result.paid_out + result.balance == result.payment

  payment = books.settled[c].payment()
  paid_out = ledger.paid_out(books.year.entries, books.year.claims[c].number)
    else panic("the year's entries were checked")
  Account { payment, paid_out, balance: payment - paid_out }
}

pub fn year_account(books: Books) -> Account {
  // Each figure is the sum of the claims'.
  claim result.payment == books.settled.sum(settled => settled.paid.sum())
  claim result.paid_out
    == books.year.claims.sum(filed => ledger.paid_out_on(books.year.entries, filed.number))
  claim result.paid_out == ledger.paid_out_in_year(books.year.entries)
  claim result.paid_out + result.balance == result.payment

  proof claims_add_up(books.year.entries, books.year.claims)
  (payment, paid_out) = (books.payment(), books.year.entries.sum(entry => entry.sent()))
  Account { payment, paid_out, balance: payment - paid_out }
}

// The figures that a payout on the claim at position c would keep.
pub fn basis_now(books: Books, c: Size) -> Basis {
  require c < books.settled.size

  claim is_basis_of(result, books, c)

  settled = books.settled[c]
  var reductions = List<Reduction>()
  for t, step in settled.steps {
    reductions.push(Reduction {
      term: step.term,
      removed: step.removed(),
      earlier_uses: earlier_uses(books, c, t),
    })
  }

  Basis { loss: settled.claim.loss(), reductions }
}

// The rest is only for the claims above.

spec fn is_among(use: Use, year: [Settlement], term: Term, t: Int, incident: Str) -> Bool {
  use.amount != 0 and any settled in year {
    settled.claim.number == use.number
      and use.amount == replay.used_in([settled], term, t, incident)
  }
}

pub spec fn is_basis_of(kept: Basis, books: Books, c: Int) -> Bool {
  books.settled.get(c) is some(settled)
    and kept.loss == settled.claim.items.sum(item => item.loss)
    and kept.reductions.size == settled.steps.size
    and every t, each in kept.reductions {
      each.term == settled.steps[t].term
        and each.removed == settled.steps[t].cuts.sum()
        and each.earlier_uses.sum(use => use.amount) == settled.steps[t].used_before
    }
}

spec fn use_by(uses: [Use], number: Int) -> Money {
  uses.sum(use => if use.number == number { use.amount } else { Money(0) })
}

spec fn total_left(steps: [Step], items: [Item]) -> Money {
  range_list(0, items.size).sum(i => settlement.left_after(steps, items[i], i))
}

proof fn items_add_up(steps: [Step], items: [Item]) {
  require every step in steps { step.cuts.size == items.size }
  claim total_left(steps, items)
    == items.sum(item => item.loss) - steps.sum(step => step.cuts.sum())

  if steps.last() is some(last) {
    rest = steps[..steps.size - 1]
    items_add_up(rest, items)
    prove every i in 0..items.size {
      settlement.left_after(steps, items[i], i)
        == settlement.left_after(rest, items[i], i) - last.cuts[i]
    }
  }
}

// Each entry is counted under just its own claims, and a set-off's two sides cancel.
proof fn claims_add_up(entries: [Entry], claims: [Claim]) {
  require claims.all_distinct(filed => filed.number)
  require every entry in entries { validity.is_for_claims(entry, claims) }
  claim claims.sum(filed => ledger.paid_out_on(entries, filed.number))
    == ledger.paid_out_in_year(entries)

  if entries.last() is some(last) {
    rest = entries[..entries.size - 1]
    claims_add_up(rest, claims)
  }
}
