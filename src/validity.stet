// What makes a year valid, and the check that every year passes before it's replayed.
import time { Date }
import ./claims { Claim }
import ./ledger { Entry }
import ./money { Money }
import ./year { Year }

// Why a year can't be replayed.
pub type Problem =
  | outside_year(number: Int, date: Date, start: Date)
  | too_large
  | bad_numbers
  | missing_claim(number: Int)
  | set_off_to_itself(number: Int)
  | bad_paid_out(number: Int)
  | bad_basis(number: Int)

pub fn Problem.message(self) -> Text {
  match self {
    :outside_year(number, date, start) => {
      needs = if date < start { "" } else { ", so that year needs a claim for the same incident" }
      "Claim {number}'s date, {date}, isn't in the year that starts on {start}{needs}."
    }
    :too_large => "The year's losses can't come to more than {money.text(money.max_amount)}."
    :bad_numbers => "Each claim and term needs its own number, from 1 to the last one given out."
    :missing_claim(number) => "There's an entry for claim {number}, which isn't in the year."
    :set_off_to_itself(number) => "Claim {number} has a set-off to itself."
    :bad_paid_out(number) => "Claim {number}'s entries take its paid out below 0.00, or past {money.text(money.max_amount)}."
    :bad_basis(number) =>
      "The figures that are kept with an entry of claim {number} can't be right."
  }
}

// An incident belongs to the year in which it began, and so do all its claims, however late.
spec fn takes_in(year: Year, filed: Claim) -> Bool {
  year.start <= filed.date and has_begun(year, year.claims, filed.incident.match_key())
}

spec fn has_begun(year: Year, among: [Claim], incident: Str) -> Bool {
  any first in among {
    year.has_day(first.date) and first.incident.match_key() == incident
  }
}

// Every claim belongs to the year, the losses can be added up, and no two claims or terms can be
// taken for each other. The entries are for its own claims, and can be added up too.
pub spec fn is_valid(year: Year) -> Bool {
  year.claims.all(filed => takes_in(year, filed))
    and year.claims.sum(filed => filed.items.sum(item => item.loss)) <= money.max_amount
    and are_given_out(year.claims.map(filed => filed.number), year.last_claim_number)
    and are_given_out(year.terms.map(term => term.id), year.last_term_id)
    and has_valid_entries(year)
}

pub spec fn has_valid_entries(year: Year) -> Bool {
  year.entries.all(entry => is_for_claims(entry, year.claims) and has_valid_basis(year, entry))
    and year.claims.all(filed => ledger.stays_in_range(year.entries, filed.number))
}

// The entry's claim is among these, and so is a set-off's other claim.
pub spec fn is_for_claims(entry: Entry, among: [Claim]) -> Bool {
  among.any(filed => filed.number == entry.number)
    and if entry.kind is :set_off(to) {
      to != entry.number and among.any(filed => filed.number == to)
    } else {
      true
    }
}

spec fn has_valid_basis(year: Year, entry: Entry) -> Bool {
  kept = entry.basis else return entry.kind != :payout
  entry.kind == :payout
    and kept.reductions.sum(each => each.removed) <= kept.loss
    and are_given_out(kept.reductions.map(each => each.term.id), year.last_term_id)
}

spec fn are_given_out(numbers: [Int], last: Int) -> Bool {
  0 <= last < Int.max_value()
    and numbers.all(number => 1 <= number <= last)
    and numbers.all_distinct(number => number)
}

pub fn check(year: Year) {
  claim succeeds == is_valid(year)

  var begun = Set<Text>()
  for c, filed in year.claims {
    invariant every incident: Text {
      begun.has(incident) == has_begun(year, year.claims[..c], incident)
    }

    if year.has_day(filed.date) { begun.add(filed.incident.match_key()) }
  }

  var total = Money(0)
  for c, filed in year.claims {
    invariant total == year.claims[..c].sum(each => each.items.sum(item => item.loss))
    invariant total <= money.max_amount

    if filed.date < year.start or not begun.has(filed.incident.match_key()) {
      fail Problem.outside_year(filed.number, filed.date, year.start)
    }

    for item in filed.items {
      total += item.loss
      if total > money.max_amount { fail Problem.too_large }
    }
  }

  check_numbers(year.claims.map(filed => filed.number), year.last_claim_number)
  check_numbers(year.terms.map(term => term.id), year.last_term_id)
  check_entries(year)
}

fn check_entries(year: Year) {
  claim succeeds == has_valid_entries(year)

  numbers = Set.of(year.claims.map(filed => filed.number))
  for entry in year.entries {
    if not numbers.has(entry.number) { fail Problem.missing_claim(entry.number) }
    if entry.kind is :set_off(to) {
      if not numbers.has(to) { fail Problem.missing_claim(to) }
      if to == entry.number { fail Problem.set_off_to_itself(to) }
    }

    check_basis(year, entry)
  }

  for filed in year.claims {
    if ledger.paid_out(year.entries, filed.number) is none {
      fail Problem.bad_paid_out(filed.number)
    }
  }
}

fn check_basis(year: Year, entry: Entry) {
  claim succeeds == has_valid_basis(year, entry)

  wrong = Problem.bad_basis(entry.number)
  if (entry.basis is not none) != (entry.kind == :payout) { fail wrong }
  kept = entry.basis else return
  if not kept.adds_up() { fail wrong }
  check_numbers(kept.reductions.map(each => each.term.id), year.last_term_id) catch _ { fail wrong }
}

fn check_numbers(numbers: [Int], last: Int) {
  claim succeeds == are_given_out(numbers, last)

  has_next = 0 <= last < Int.max_value()
  are_in_range = numbers.all(number => 1 <= number <= last)
  if not (has_next and are_in_range and Set.of(numbers).size == numbers.size) {
    fail Problem.bad_numbers
  }
}
