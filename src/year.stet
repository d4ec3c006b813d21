// One policy's year, as it's entered and saved.
import json { Json }
import time { Date }
import ./claims { Claim }
import ./ledger { Entry }
import ./name { Name }
import ./terms { Term }

// The two counters keep a number from being given out again after its claim or term is deleted.
// The entries are in the order that they were made.
pub data Year {
  policy: Name,
  start: Date,
  terms: List<Term> = [],
  claims: List<Claim> = [],
  last_term_id: Int = 0,
  last_claim_number: Int = 0,
  entries: List<Entry> = [],
}

pub Year is Json { is_saved = true }

pub fn Year.to_json(self) -> Text { json.pretty(json.encode(self)) + "\n" }

pub fn Year.has_day(self, date: Date) -> Bool {
  @start <= date
    and (date.year - 1, date.month, date.day) < (Int(@start.year), @start.month, @start.day)
}

pub fn Year.claim(self, number: Int) -> read Claim {
  @claims.first_where(filed => filed.number == number) else panic("that claim is in the year")
}

// A term may have been deleted since its id was noted.
pub fn Year.term(self, id: Int) -> read Term? { @terms.first_where(term => term.id == id) }

pub fn Year.term_position(self, id: Int) -> Size? { @terms.find_where(term => term.id == id) }

// Replaces the claim that has this one's number, or else adds it.
pub fn Year.put_claim(edit self, take filed: Claim) {
  claim @claims.has(old filed)
  claim every each in old @claims { each.number == (old filed).number or @claims.has(each) }
  claim @terms == old @terms and @entries == old @entries

  @last_claim_number = max(@last_claim_number, filed.number)
  match @claims.find_where(each => each.number == filed.number) {
    some(at) => @claims[at] = filed
    none => @claims.push(filed)
  }
}

// Replaces the term that has this one's id, or else adds it at the end.
pub fn Year.put_term(edit self, take term: Term) {
  claim @terms.has(old term)
  claim every each in old @terms { each.id == (old term).id or @terms.has(each) }
  claim @claims == old @claims and @entries == old @entries

  @last_term_id = max(@last_term_id, term.id)
  match @terms.find_where(each => each.id == term.id) {
    some(at) => @terms[at] = term
    none => @terms.push(term)
  }
}
