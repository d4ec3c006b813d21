// Short ways for tests to write claims and terms.
import time { Date }
import ./basis { Basis }
import ./books { Books }
import ./claims { Claim, Item }
import ./example
import ./ledger { Entry, Kind, Positive }
import ./money { Amount }
import ./name { Name }
import ./payouts
import ./terms { Allowance, Per, Rule, Term }
import ./year { Year }

pub fn named(text: Str) -> Name { Name.read(text) else panic("that's a name") }

pub fn day(text: Str) -> Date { Date.parse(text) else panic("that's a date") }

pub fn item(category: Str, loss: Amount, age: u16 = 0) -> Item {
  Item { name: named("Some {category}"), category: named(category), loss, age }
}

pub fn claim_for(number: Int, incident: Str, items: [Item], date: Str = "2026-06-01") -> Claim {
  Claim { number, title: named("Loss {number}"), date: day(date), incident: named(incident), items }
}

pub fn deductible(amount: Amount, per: Per) -> Rule { :deductible(Allowance { amount, per }) }

pub fn ceiling(amount: Amount, per: Per) -> Rule { :ceiling(Allowance { amount, per }) }

// A blank category means every item.
pub fn term(id: Int, rule: Rule, category: Str = "") -> Term {
  terms.with_saved_category(Term.new(id, none, none, rule), Name.read(category))
}

// A payout's basis is that of a claim that lost just this amount, under no terms.
pub fn entry(number: Int, kind: Kind, amount: Positive) -> Entry {
  basis = if kind == :payout { Frozen.of(Basis { loss: amount, reductions: [] }) } else { none }
  Entry { number, kind, date: day("2026-12-01"), amount, basis }
}

// The year 2026, with these claims and one term: a deductible of 2,500.00 per incident.
pub fn under_deductible(filed: [Claim]) -> Books {
  var shop = Books.blank(day("2026-01-01")).year
  shop.put_term(term(1, deductible(2500, :incident)))
  for each in filed { shop.put_claim(each) }
  Books.of(shop)
}

// The example with these entries, which needn't make a valid year.
pub fn example_with(entries: [Entry]) -> Year { Year { ..example.flooded_shop().year, entries } }

// The example, after one payout in full on each claim that pays anything.
pub fn paid_year() -> Books {
  var books = example.flooded_shop()
  in_full: List<(Int, Positive)> = [(1, 11_581.20), (2, 666), (4, 34_105.74), (5, 718.20)]
  for (number, amount) in in_full {
    books = Books.of(payouts.record(books, number, :payout, day("2026-12-01"), amount, none))
  }

  books
}

// The paid year, with claim 1's paperbacks then raised from 14,000.00.
pub fn revised_year() -> Books {
  var revised = paid_year().year
  revised.claims[0].items[0].loss = 18_000
  Books.of(revised)
}

// A year with no terms and 300 claims for Fire. Claim 1 is owed 1,000.00, and each of the others is
// overpaid 1.00.
pub fn many_overpaid() -> Year {
  var many = Books.blank(day("2026-06-01")).year
  many.put_claim(claim_for(1, "Fire", [item("stock", 1000)]))
  for number in 2..=300 {
    many.put_claim(claim_for(number, "FIRE", []))
    many.entries.push(entry(number, :payout, 1))
  }

  many
}
