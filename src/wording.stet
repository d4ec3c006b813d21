// Puts terms and steps into words that the processor can repeat to a policyholder.
import ./books { Books }
import ./figures
import ./ledger { Entry }
import ./money { Money }
import ./payouts { Bound, Cheque, Hold, Limit }
import ./settlement { Settlement }
import ./terms { Term }

// The name of a term's reduction, which is the policy's own if one was entered.
pub fn title(term: Term) -> Text {
  if term.name is some(name) { return name.text }
  (kind, link) = match term.rule {
    :wear(_) => ("Wear", "on")
    :deductible(_) => ("Deductible", "on")
    :ceiling(_) => ("Ceiling", "for")
    :coinsurance(_) => ("Coinsurance", "on")
    :exclusion => ("Exclusion", "of")
  }

  if term.limited_to() is some(category) { "{kind} {link} {category}" } else { kind }
}

// What a term says, in a few words.
pub fn figures(term: Term) -> Text {
  match term.rule {
    :wear(wear) =>
      "{money.percent_text(wear.yearly)} a year, up to {money.percent_text(wear.at_most)}"
    :deductible(allowance) => "first {money.text(allowance.amount)} per {allowance.per.name}"
    :ceiling(allowance) => "at most {money.text(allowance.amount)} per {allowance.per.name}"
    :coinsurance(percent) => "{money.percent_text(percent)} off"
    :exclusion => "not covered"
  }
}

// What a term says, in a sentence.
pub fn statement(term: Term) -> Text {
  of = if term.limited_to() is some(category) { " for {category}" } else { "" }
  match term.rule {
    :wear(wear) =>
      "Wear{of} takes {money.percent_text(wear.yearly)} for each year of an item's age, "
        + "up to {money.percent_text(wear.at_most)}."
    :deductible(_) => "The policyholder bears the {figures(term)}{of}."
    :ceiling(_) => "The policy pays {figures(term)}{of}."
    :coinsurance(percent) =>
      "The policyholder bears {money.percent_text(percent)} of what's left{of}."
    :exclusion => "The policy pays nothing{of}."
  }
}

// How a term differs from what it was, unless it says the same.
pub fn term_change(was: read Term?, now: read Term?) -> Text? {
  old_term = was else return "The term is new."
  new_term = now else return "The term was deleted."
  if old_term.says_the_same_as(new_term) { return none }
  "The term used to be: {statement(old_term)}"
}

// Why the term at position t removed what it did from the claim at position c of the year.
pub fn explain(books: Books, c: Size, t: Size) -> Text {
  step = books.settled[c].steps[t]
  var sentences: List<Text> = [statement(step.term)]
  if not books.settled[c].claim.items.any(item => step.term.applies_to(item)) {
    return "{sentences[0]} This claim has no such item."
  }

  if figures.room(books, c, t) is some(room) {
    sentences.push(earlier_use(books, c, t, room.before))
  }

  if figures.earlier_outcome(books, c, t) is some(outcome) and outcome.taken > 0 {
    (taken, paid) = (money.text(outcome.taken), money.text(outcome.paid))
    sentences.push("Later terms took {taken} of what was used, so only {paid} of it is payable.")
  }

  removed = if step.removed() == 0 { "nothing" } else { money.text(step.removed()) }
  sentences.push(
    "Of the {money.text(step.reached.sum())} that comes to this term, it removes {removed}."
  )
  sentences.join(" ")
}

fn earlier_use(books: Books, c: Size, t: Size, room: Money) -> Text {
  settled = books.settled[c]
  step = settled.steps[t]
  among = if step.term.rule.shared()?.per == :incident {
    " for {settled.claim.incident}"
  } else {
    ""
  }

  verb = if step.term.rule is :deductible(_) { "bore" } else { "used" }
  leaves = "which leaves {if room == 0 { "nothing" } else { money.text(room) }}."
  match figures.earlier_uses(books, c, t) {
    [] => "No earlier claim{among} {verb} any of that."
    [only] => "Claim {only.number}{among} already {verb} {money.text(only.amount)}, {leaves}"
    several => {
      each = several.map(use => "claim {use.number}: {money.text(use.amount)}").join("; ")
      "Earlier claims{among} {verb} {money.text(step.used_before)} ({each}), {leaves}"
    }
  }
}

pub fn reconciliation(settled: Settlement) -> Text {
  removed = settled.steps.sum(step => step.removed())
  "{money.text(settled.payment())} payable + {money.text(removed)} removed"
    + " = {money.text(settled.claim.loss())} claimed"
}

// As in "owed 41.37".
pub fn balance(amount: Money) -> Text {
  if amount == 0 { return "settled" }
  "{if amount > 0 { "owed" } else { "overpaid" }} {money.text(amount.abs())}"
}

// As in "payout of 41.37 on claim 1".
pub fn entry(made: Entry) -> Text {
  what = "{made.kind.noun()} of {money.text(made.amount)}"
  if made.kind is :set_off(to) { return "{what} from claim {made.number} to claim {to}" }
  "{what} on claim {made.number}"
}

// As in "34,823.94 on 2 claims for River flood".
pub fn cheque(offered: Cheque) -> Text {
  count = offered.dues.size.with_noun("claim", "claims")
  "{money.text(offered.total())} on {count} for {offered.incident}"
}

// Why a cheque can't be sent.
pub fn hold(books: Books, held: Cheque, cause: Hold) -> Text {
  match cause {
    :nothing_owed => "No payout is possible, as no claim for {held.incident} is owed."
    :overpaid => overpayments(held)
    :over(allowed) => "A payout of {cheque(held)} isn't possible, as {bound(books, allowed.bound)}."
  }
}

// Names the overpaid claims that hold a cheque up, and says what to do about them.
fn overpayments(held: Cheque) -> Text {
  numbers = held.overpayments.map(each => each.number)
  total = money.text(held.overpayments.sum(each => each.amount))
  in_all = if numbers.size > 1 { " in all" } else { "" }
  "No payout is possible, as {held.incident} has {claim_list(numbers)} overpaid {total}{in_all}. "
    + "Set that off or recover it first."
}

// Gives the most that an entry can be, and why.
pub fn limit(books: Books, allowed: Limit) -> Text {
  "The most is {money.text(allowed.most)}, as {bound(books, allowed.bound)}."
}

// As in "claim 3 is settled".
pub fn bound(books: Books, cause: Bound) -> Text {
  match cause {
    :balance(number, amount) => "claim {number} is {balance(amount)}"
    :year_balance(amount) =>
      "the year is {balance(amount)}, with {claim_list(payouts.overpaid_claims(books))} overpaid"
    :paid_out(number, amount) => "claim {number} has {money.text(amount)} paid out"
  }
}

// With more than this, a form wouldn't fit on 24 rows. The screen's table has them all.
const most_claims_named = 20

fn claim_list(numbers: [Int]) -> Text {
  named = numbers.first_items(most_claims_named).map(number => "claim {number}").join(", ")
  if numbers.size > most_claims_named {
    "{named} and {numbers.size - most_claims_named} more"
  } else {
    named
  }
}
