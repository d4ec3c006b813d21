// Short ways for tests to write claims and terms.
import time { Date }
import ./claims { Claim, Item }
import ./ledger { Entry, Kind, Positive }
import ./money { Amount }
import ./name { Name }
import ./terms { Allowance, Per, Rule, Term }

pub fn named(text: Str) -> Name { Name.read(text) else panic("that's a name") }

pub fn day(text: Str) -> Date { Date.parse(text) else panic("that's a date") }

pub fn item(category: Str, loss: Amount, age: u16 = 0) -> Item {
  Item { name: named("Some {category}"), category: named(category), loss, age }
}

pub fn claim_for(number: Int, incident: Str, items: [Item], date: Str = "2026-06-01") -> Claim {
  Claim { number, title: named("Loss {number}"), date: day(date), incident: named(incident), items }
}

pub fn deductible(amount: Amount, per: Per) -> Rule { :deductible(Allowance { amount, per }) }

pub fn ceiling(amount: Amount, per: Per) -> Rule { :ceiling(Allowance { amount, per }) }

// A blank category means every item.
pub fn term(id: Int, rule: Rule, category: Str = "") -> Term {
  Term { id, category: Name.read(category), rule }
}

pub fn entry(number: Int, kind: Kind, amount: Positive) -> Entry {
  Entry { number, kind, date: day("2026-12-01"), amount }
}
