// The money that has really moved, as opposed to what the claims should pay.
import time { Date }
import ./basis { Basis }
import ./money { Amount, Money }
import ./name { Name }

pub type Kind =
  | payout            // money sent on a claim
  | recovery          // money returned on a claim
  | set_off(to: Int)  // moves an overpayment to the claim with that number

pub fn Kind.noun(self) -> Str {
  match self {
    :payout => "payout"
    :recovery => "recovery"
    :set_off(_) => "set-off"
  }
}

pub type Positive = Money where 0 < it <= money.max_amount

// `number` is the claim's, and for a set-off that of the claim that it's from.
pub data Entry {
  number: Int,
  kind: Kind,
  date: Date,
  amount: Positive,
  reference: Name? = none,
  // Only a payout has one. It's Frozen so that the years that undo keeps can share it.
  basis: Frozen<Basis>? = none,
}

// A set-off is under both its claims.
pub fn Entry.is_under(self, number: Int) -> Bool {
  @number == number or @kind is :set_off(to) and to == number
}

// What this adds to that claim's paid out.
pub fn Entry.adds_to(self, number: Int) -> Money {
  if not @is_under(number) { return 0 }
  if @kind is :payout or @number != number { @amount } else { -@amount }
}

pub fn has_entries(entries: [Entry], number: Int) -> Bool {
  claim result == any entry in entries { entry.number == number or entry.kind == :set_off(number) }

  entries.any(entry => entry.is_under(number))
}

// A claim's payouts and the set-offs to it, less its recoveries and the set-offs from it.
pub spec fn paid_out_on(entries: [Entry], number: Int) -> Money {
  entries.sum(entry => match entry.kind {
    :payout if entry.number == number => Money(entry.amount)
    :recovery | :set_off(_) if entry.number == number => -entry.amount
    :set_off(to) if to == number => Money(entry.amount)
    else => Money(0)
  })
}

// Any number of a claim's last entries can be deleted, so this has to hold after each of them.
pub spec fn stays_in_range(entries: [Entry], number: Int) -> Bool {
  every count in 0..entries.size + 1 {
    0 <= paid_out_on(entries[..count], number) <= money.max_amount
  }
}

// Returns none if the entries take it out of range, at any point.
pub fn paid_out(entries: [Entry], number: Int) -> Amount? {
  claim (result is not none) == stays_in_range(entries, number)
  claim if result is some(total) { total == paid_out_on(entries, number) }

  var total: Amount = 0
  for done, entry in entries {
    invariant total == paid_out_on(entries[..done], number)

    total = try Amount.of(total + entry.adds_to(number))
  }

  total
}

// The year's payouts less its recoveries. A set-off only moves money between claims.
pub spec fn paid_out_in_year(entries: [Entry]) -> Money { entries.sum(entry => entry.sent()) }

// What this adds to the year's paid out.
pub fn Entry.sent(self) -> Money {
  match @kind {
    :payout => @amount
    :recovery => -@amount
    :set_off(_) => 0
  }
}
