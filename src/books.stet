// The books that are worked out from a year, which are what every screen reads.
import json
import time { Date }
import ./changes
import ./money { Money }
import ./name { Name }
import ./replay
import ./settlement { Settlement }
import ./validity
import ./year { Year }

// A year that has been checked and replayed. Nothing can change one, so its settlements are never
// stale. `year.claims` and `settled` are both in the order of the replay.
pub type Books { pub readonly year: Year, pub readonly settled: List<Settlement> }
  // The settlements are the replay of this year's own terms and claims.
  claim @settled == replay.replay(@year.terms, @year.claims)
  claim @settled.size == @year.claims.size
  claim every c in 0..@settled.size { @settled[c].claim == @year.claims[c] }
  claim replay.is_in_sequence(@settled, @year.terms)
  // The claims are in order of date, and then of number.
  claim every later in 0..@year.claims.size {
    every earlier in 0..later { @year.claims[earlier].is_before(@year.claims[later]) }
  }

  claim @year.claims.all_distinct(filed => filed.number)
  claim @year.terms.all_distinct(term => term.id)
  // No entry is without its claim, and no claim has had less than nothing paid out.
  claim validity.has_valid_entries(@year)

pub fn Books.of(take year: Year) -> Books {
  // Every valid year is accepted, and no other.
  claim succeeds == validity.is_valid(old year)

  // The books have exactly the claims that were entered, and only their order can differ.
  claim if succeeds { is_permutation(result.year.claims, (old year).claims) }
  claim if succeeds {
    result.year == Year { ..old year, claims: result.year.claims }
  }

  validity.check(year)
  year.claims.sort_by(filed => (filed.date, filed.number))
  Books { settled: replay.replay(year.terms, year.claims), year }
}

// A claim is settled alike in any two years that have the same terms and the same earlier claims.
// So no later claim changes it, whether that's added, revised or deleted.
pub proof fn later_claims_change_nothing(one: Books, other: Books, c: Size, d: Size) {
  require one.year.terms == other.year.terms
  require c < one.year.claims.size and d < other.year.claims.size
  require one.year.claims[c] == other.year.claims[d]
  require every filed in one.year.claims {
    if filed.is_before(one.year.claims[c]) { other.year.claims.has(filed) }
  }

  require every filed in other.year.claims {
    if filed.is_before(other.year.claims[d]) { one.year.claims.has(filed) }
  }

  claim one.settled[c] == other.settled[d]

  (ours, theirs) = (one.year.claims[..c], other.year.claims[..d])
  same_members_sorted(ours, theirs, (a, b) => a.is_before(b))

  // So both years begin with the same claims, in the same order, as far as this one.
  prove c == d and one.year.claims[..c + 1] == other.year.claims[..c + 1]
  replay.start_alike(one.year.terms, one.settled, other.settled, c + 1)
}

// Two years with the same terms and claims are settled alike, whatever entries they have.
pub proof fn entries_change_no_payment(one: Books, other: Books) {
  require one.year.terms == other.year.terms and is_permutation(one.year.claims, other.year.claims)
  claim one.settled == other.settled

  same_members_sorted(one.year.claims, other.year.claims, (a, b) => a.is_before(b))
}

pub fn Books.from_json(saved: [u8]) -> Books { Books.of(json.decode_saved<Year>(saved)) }

pub fn Books.position(self, number: Int) -> Size {
  claim result < @settled.size and @year.claims[result].number == number
  claim changes.with_number(@settled, number) == @settled[result]

  @year.claims.find_where(filed => filed.number == number) else panic("that claim is in the year")
}

pub fn Books.loss(self) -> Money { @year.claims.sum(filed => filed.loss()) }

pub fn Books.payment(self) -> Money { @settled.sum(settled => settled.payment()) }

// A policy with no terms or claims, for this calendar year.
pub fn Books.blank(today: Date) -> Books {
  policy = Name.read("New policy") else panic("that's a name")
  start = Date { ..today, month: 1, day: 1 }
  Books.of(Year { policy, start }) catch _ { panic("an empty year is valid") }
}
