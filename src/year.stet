// One policy's year as it's entered and saved, and the books that are worked out from it.
import json { Json }
import time { Date }
import ./claims { Claim }
import ./money { Money }
import ./name { Name }
import ./replay
import ./settlement { Settlement }
import ./terms { Term }

// The two counters keep a number from being given out again after its claim or term is deleted.
pub data Year {
  policy: Name,
  start: Date,
  terms: List<Term> = [],
  claims: List<Claim> = [],
  last_term_id: Int = 0,
  last_claim_number: Int = 0,
}

pub Year is Json { is_saved = true }

pub fn Year.to_json(self) -> Text { json.pretty(json.encode(self)) + "\n" }

pub fn Year.has_day(self, date: Date) -> Bool {
  @start <= date
    and (date.year - 1, date.month, date.day) < (Int(@start.year), @start.month, @start.day)
}

pub fn Year.claim(self, number: Int) -> read Claim {
  @claims.first_where(filed => filed.number == number) else panic("that claim is in the year")
}

// Replaces the claim that has this one's number, or else adds it.
pub fn Year.put_claim(edit self, take filed: Claim) {
  @last_claim_number = max(@last_claim_number, filed.number)
  match @claims.find_where(each => each.number == filed.number) {
    some(at) => @claims[at] = filed
    none => @claims.push(filed)
  }
}

// Replaces the term that has this one's id, or else adds it at the end.
pub fn Year.put_term(edit self, take term: Term) {
  @last_term_id = max(@last_term_id, term.id)
  match @terms.find_where(each => each.id == term.id) {
    some(at) => @terms[at] = term
    none => @terms.push(term)
  }
}

// Why a year can't be replayed.
pub type Problem = outside_year(number: Int, date: Date, start: Date) | too_large | bad_numbers

pub fn Problem.message(self) -> Text {
  match self {
    :outside_year(number, date, start) =>
      "Claim {number}'s date, {date}, isn't in the year that starts on {start}."
    :too_large => "The year's losses can't come to more than {money.text(money.max_amount)}."
    :bad_numbers => "Each claim and term needs its own number, from 1 to the last one given out."
  }
}

fn Year.check(self) {
  var total = Money(0)
  for filed in @claims {
    if not @has_day(filed.date) { fail Problem.outside_year(filed.number, filed.date, @start) }
    for item in filed.items {
      total += item.loss
      if total > money.max_amount { fail Problem.too_large }
    }
  }

  check_numbers(@claims.map(filed => filed.number), @last_claim_number)
  check_numbers(@terms.map(term => term.id), @last_term_id)
}

fn check_numbers(numbers: [Int], last: Int) {
  has_next = 0 <= last < Int.max_value()
  are_in_range = numbers.all(number => 1 <= number <= last)
  if not (has_next and are_in_range and Set.of(numbers).size == numbers.size) {
    fail Problem.bad_numbers
  }
}

// A year that has been checked and replayed. Nothing can change one, so its settlements are never
// stale. `year.claims` and `settled` are both in the order of the replay.
pub type Books { pub readonly year: Year, pub readonly settled: List<Settlement> }

pub fn Books.of(take year: Year) -> Books {
  year.check()
  year.claims.sort_by(filed => (filed.date, filed.number))
  Books { settled: replay.replay(year.terms, year.claims), year }
}

pub fn Books.from_json(saved: [u8]) -> Books { Books.of(json.decode_saved<Year>(saved)) }

pub fn Books.loss(self) -> Money { @year.claims.sum(filed => filed.loss()) }

pub fn Books.payment(self) -> Money { @settled.sum(settled => settled.payment()) }

// A policy with no terms or claims, for this calendar year.
pub fn blank(today: Date) -> Books {
  policy = Name.read("New policy") else panic("that's a name")
  start = Date { ..today, month: 1, day: 1 }
  Books.of(Year { policy, start }) catch _ { panic("an empty year is valid") }
}

const flooded_shop: [u8] = embed "../examples/flooded-shop.json"

pub fn example() -> Books {
  Books.from_json(flooded_shop) catch _ { panic("the example is valid") }
}
