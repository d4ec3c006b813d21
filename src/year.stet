// One policy's year as it's entered and saved, and the books that are worked out from it.
import json { Json }
import time { Date }
import ./changes
import ./claims { Claim }
import ./ledger { Entry }
import ./money { Money }
import ./name { Name }
import ./replay
import ./settlement { Settlement }
import ./terms { Term }

// The two counters keep a number from being given out again after its claim or term is deleted.
// The entries are in the order that they were made.
pub data Year {
  policy: Name,
  start: Date,
  terms: List<Term> = [],
  claims: List<Claim> = [],
  last_term_id: Int = 0,
  last_claim_number: Int = 0,
  entries: List<Entry> = [],
}

pub Year is Json { is_saved = true }

pub fn Year.to_json(self) -> Text { json.pretty(json.encode(self)) + "\n" }

pub fn Year.has_day(self, date: Date) -> Bool {
  @start <= date
    and (date.year - 1, date.month, date.day) < (Int(@start.year), @start.month, @start.day)
}

pub fn Year.claim(self, number: Int) -> read Claim {
  @claims.first_where(filed => filed.number == number) else panic("that claim is in the year")
}

// A term may have been deleted since its id was noted.
pub fn Year.term(self, id: Int) -> read Term? { @terms.first_where(term => term.id == id) }

pub fn Year.term_position(self, id: Int) -> Size? { @terms.find_where(term => term.id == id) }

// Replaces the claim that has this one's number, or else adds it.
pub fn Year.put_claim(edit self, take filed: Claim) {
  claim @claims.has(old filed)
  claim every each in old @claims { each.number == (old filed).number or @claims.has(each) }
  claim @terms == old @terms and @entries == old @entries

  @last_claim_number = max(@last_claim_number, filed.number)
  match @claims.find_where(each => each.number == filed.number) {
    some(at) => @claims[at] = filed
    none => @claims.push(filed)
  }
}

// Replaces the term that has this one's id, or else adds it at the end.
pub fn Year.put_term(edit self, take term: Term) {
  claim @terms.has(old term)
  claim every each in old @terms { each.id == (old term).id or @terms.has(each) }
  claim @claims == old @claims and @entries == old @entries

  @last_term_id = max(@last_term_id, term.id)
  match @terms.find_where(each => each.id == term.id) {
    some(at) => @terms[at] = term
    none => @terms.push(term)
  }
}

// Why a year can't be replayed.
pub type Problem =
  | outside_year(number: Int, date: Date, start: Date)
  | too_large
  | bad_numbers
  | missing_claim(number: Int)
  | set_off_to_itself(number: Int)
  | bad_paid_out(number: Int)
  | bad_basis(number: Int)

pub fn Problem.message(self) -> Text {
  match self {
    :outside_year(number, date, start) => {
      needs = if date < start { "" } else { ", so that year needs a claim for the same incident" }
      "Claim {number}'s date, {date}, isn't in the year that starts on {start}{needs}."
    }
    :too_large => "The year's losses can't come to more than {money.text(money.max_amount)}."
    :bad_numbers => "Each claim and term needs its own number, from 1 to the last one given out."
    :missing_claim(number) => "There's an entry for claim {number}, which isn't in the year."
    :set_off_to_itself(number) => "Claim {number} has a set-off to itself."
    :bad_paid_out(number) => "Claim {number}'s entries take its paid out below 0.00, or past {money.text(money.max_amount)}."
    :bad_basis(number) =>
      "The figures that are kept with an entry of claim {number} can't be right."
  }
}

// An incident belongs to the year in which it began, and so do all its claims, however late.
spec fn Year.takes_in(self, filed: Claim) -> Bool {
  @start <= filed.date and @has_begun(@claims, filed.incident.match_key())
}

spec fn Year.has_begun(self, among: [Claim], incident: Str) -> Bool {
  any first in among {
    @has_day(first.date) and first.incident.match_key() == incident
  }
}

// Every claim belongs to the year, the losses can be added up, and no two claims or terms can be
// taken for each other. The entries are for its own claims, and can be added up too.
spec fn Year.is_valid(self) -> Bool {
  @claims.all(filed => @takes_in(filed))
    and @claims.sum(filed => filed.items.sum(item => item.loss)) <= money.max_amount
    and are_given_out(@claims.map(filed => filed.number), @last_claim_number)
    and are_given_out(@terms.map(term => term.id), @last_term_id)
    and @has_valid_entries()
}

pub spec fn Year.has_valid_entries(self) -> Bool {
  @entries.all(entry => is_for_claims(entry, @claims) and @has_valid_basis(entry))
    and @claims.all(filed => ledger.stays_in_range(@entries, filed.number))
}

// The entry's claim is among these, and so is a set-off's other claim.
pub spec fn is_for_claims(entry: Entry, among: [Claim]) -> Bool {
  among.any(filed => filed.number == entry.number)
    and if entry.kind is :set_off(to) {
      to != entry.number and among.any(filed => filed.number == to)
    } else {
      true
    }
}

spec fn Year.has_valid_basis(self, entry: Entry) -> Bool {
  kept = entry.basis else return entry.kind != :payout
  entry.kind == :payout
    and kept.reductions.sum(each => each.removed) <= kept.loss
    and are_given_out(kept.reductions.map(each => each.term.id), @last_term_id)
}

spec fn are_given_out(numbers: [Int], last: Int) -> Bool {
  0 <= last < Int.max_value()
    and numbers.all(number => 1 <= number <= last)
    and numbers.all_distinct(number => number)
}

fn Year.check(self) {
  claim succeeds == @is_valid()

  var begun = Set<Text>()
  for c, filed in @claims {
    invariant every incident: Text { begun.has(incident) == @has_begun(@claims[..c], incident) }

    if @has_day(filed.date) { begun.add(filed.incident.match_key()) }
  }

  var total = Money(0)
  for c, filed in @claims {
    invariant total == @claims[..c].sum(each => each.items.sum(item => item.loss))
    invariant total <= money.max_amount

    if filed.date < @start or not begun.has(filed.incident.match_key()) {
      fail Problem.outside_year(filed.number, filed.date, @start)
    }

    for item in filed.items {
      total += item.loss
      if total > money.max_amount { fail Problem.too_large }
    }
  }

  check_numbers(@claims.map(filed => filed.number), @last_claim_number)
  check_numbers(@terms.map(term => term.id), @last_term_id)
  @check_entries()
}

fn Year.check_entries(self) {
  claim succeeds == @has_valid_entries()

  numbers = Set.of(@claims.map(filed => filed.number))
  for entry in @entries {
    if not numbers.has(entry.number) { fail Problem.missing_claim(entry.number) }
    if entry.kind is :set_off(to) {
      if not numbers.has(to) { fail Problem.missing_claim(to) }
      if to == entry.number { fail Problem.set_off_to_itself(to) }
    }

    @check_basis(entry)
  }

  for filed in @claims {
    if ledger.paid_out(@entries, filed.number) is none { fail Problem.bad_paid_out(filed.number) }
  }
}

fn Year.check_basis(self, entry: Entry) {
  claim succeeds == @has_valid_basis(entry)

  wrong = Problem.bad_basis(entry.number)
  if (entry.basis is not none) != (entry.kind == :payout) { fail wrong }
  kept = entry.basis else return
  if not kept.adds_up() { fail wrong }
  check_numbers(kept.reductions.map(each => each.term.id), @last_term_id) catch _ { fail wrong }
}

fn check_numbers(numbers: [Int], last: Int) {
  claim succeeds == are_given_out(numbers, last)

  has_next = 0 <= last < Int.max_value()
  are_in_range = numbers.all(number => 1 <= number <= last)
  if not (has_next and are_in_range and Set.of(numbers).size == numbers.size) {
    fail Problem.bad_numbers
  }
}

// A year that has been checked and replayed. Nothing can change one, so its settlements are never
// stale. `year.claims` and `settled` are both in the order of the replay.
pub type Books { pub readonly year: Year, pub readonly settled: List<Settlement> }
  // The settlements are the replay of this year's own terms and claims.
  claim @settled == replay.replay(@year.terms, @year.claims)
  claim @settled.size == @year.claims.size
  claim every c in 0..@settled.size { @settled[c].claim == @year.claims[c] }
  claim replay.is_in_sequence(@settled, @year.terms)
  // The claims are in order of date, and then of number.
  claim every later in 0..@year.claims.size {
    every earlier in 0..later { @year.claims[earlier].is_before(@year.claims[later]) }
  }

  claim @year.claims.all_distinct(filed => filed.number)
  claim @year.terms.all_distinct(term => term.id)
  // No entry is without its claim, and no claim has had less than nothing paid out.
  claim @year.has_valid_entries()

pub fn Books.of(take year: Year) -> Books {
  // Every valid year is accepted, and no other.
  claim succeeds == (old year).is_valid()

  // The books have exactly the claims that were entered, and only their order can differ.
  claim if succeeds { is_permutation(result.year.claims, (old year).claims) }
  claim if succeeds {
    result.year == Year { ..old year, claims: result.year.claims }
  }

  year.check()
  year.claims.sort_by(filed => (filed.date, filed.number))
  Books { settled: replay.replay(year.terms, year.claims), year }
}

// A claim is settled alike in any two years that have the same terms and the same earlier claims.
// So no later claim changes it, whether that's added, revised or deleted.
pub proof fn later_claims_change_nothing(one: Books, other: Books, c: Size, d: Size) {
  require one.year.terms == other.year.terms
  require c < one.year.claims.size and d < other.year.claims.size
  require one.year.claims[c] == other.year.claims[d]
  require every filed in one.year.claims {
    if filed.is_before(one.year.claims[c]) { other.year.claims.has(filed) }
  }

  require every filed in other.year.claims {
    if filed.is_before(other.year.claims[d]) { one.year.claims.has(filed) }
  }

  claim one.settled[c] == other.settled[d]

  (ours, theirs) = (one.year.claims[..c], other.year.claims[..d])
  same_members_sorted(ours, theirs, (a, b) => a.is_before(b))

  // So both years begin with the same claims, in the same order, as far as this one.
  prove c == d and one.year.claims[..c + 1] == other.year.claims[..c + 1]
  replay.start_alike(one.year.terms, one.settled, other.settled, c + 1)
}

// Two years with the same terms and claims are settled alike, whatever entries they have.
pub proof fn entries_change_no_payment(one: Books, other: Books) {
  require one.year.terms == other.year.terms and is_permutation(one.year.claims, other.year.claims)
  claim one.settled == other.settled

  same_members_sorted(one.year.claims, other.year.claims, (a, b) => a.is_before(b))
}

pub fn Books.from_json(saved: [u8]) -> Books { Books.of(json.decode_saved<Year>(saved)) }

pub fn Books.position(self, number: Int) -> Size {
  claim result < @settled.size and @year.claims[result].number == number
  claim changes.with_number(@settled, number) == @settled[result]

  @year.claims.find_where(filed => filed.number == number) else panic("that claim is in the year")
}

pub fn Books.loss(self) -> Money { @year.claims.sum(filed => filed.loss()) }

pub fn Books.payment(self) -> Money { @settled.sum(settled => settled.payment()) }

// A policy with no terms or claims, for this calendar year.
pub fn blank(today: Date) -> Books {
  policy = Name.read("New policy") else panic("that's a name")
  start = Date { ..today, month: 1, day: 1 }
  Books.of(Year { policy, start }) catch _ { panic("an empty year is valid") }
}

const flooded_shop: [u8] = embed "../examples/flooded-shop.json"

pub fn example() -> Books {
  Books.from_json(flooded_shop) catch _ { panic("the example is valid") }
}
