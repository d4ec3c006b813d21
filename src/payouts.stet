// When an entry can be made or deleted. These rules only apply at that moment, so a later revision
// can leave a claim overpaid.
import time { Date }
import ./books { Books }
import ./changes
import ./claims { Claim }
import ./figures
import ./ledger { Entry, Kind, Positive }
import ./money { Money }
import ./name { Name }
import ./year { Year }

// What sets the limit: a claim's balance, the year's, or what a claim has had paid out.
pub type Bound = balance(number: Int, Money) | year_balance(Money) | paid_out(number: Int, Money)

// No amount is possible unless `most` is above 0.
pub data Limit { most: Money, bound: Bound }

pub type Refusal = before_loss(number: Int, date: Date) | over(Limit) | held(Cheque, Hold)

// The entry to be deleted is a set-off, and its other claim has a later one.
pub data NotLast { other: Int }

// What's owed on the claim at that position in the books.
pub data Due { position: Size, amount: Positive }

// What has been paid out past its payment, on the claim with that number.
pub data Overpayment { number: Int, amount: Money }

// A cheque pays out a whole incident. `dues` has the claims that are owed, earliest first. It can't
// be sent while the incident has overpayments, and is never reduced by them.
pub data Cheque { incident: Name, dues: List<Due>, overpayments: List<Overpayment> }

pub fn Cheque.total(self) -> Money { @dues.sum(due => due.amount) }

// Why a cheque can't be sent, whatever its date.
pub type Hold = nothing_owed | overpaid | over(Limit)

// The limit on an entry of this kind, for the claim with that number.
pub fn limit(books: Books, number: Int, kind: Kind) -> Limit {
  claim result.most == most_allowed(books, number, kind)

  own = figures.account(books, books.position(number))
  match kind {
    :payout => {
      of_year = year_limit(books)
      if own.balance > 0 and of_year.most < own.balance {
        of_year
      } else {
        Limit { most: own.balance, bound: :balance(number, own.balance) }
      }
    }
    :recovery => Limit { most: own.paid_out, bound: :paid_out(number, own.paid_out) }
    :set_off(to) => {
      owed = figures.account(books, books.position(to)).balance
      if owed < -own.balance {
        Limit { most: owed, bound: :balance(to, owed) }
      } else {
        Limit { most: -own.balance, bound: :balance(number, own.balance) }
      }
    }
  }
}

// The limit on all further payouts together.
fn year_limit(books: Books) -> Limit {
  balance = figures.year_account(books).balance
  Limit { most: balance, bound: :year_balance(balance) }
}

// The numbers of the claims that are owed, earliest first.
pub fn owed_claims(books: Books) -> List<Int> { claims_where(books, balance => balance > 0) }

pub fn overpaid_claims(books: Books) -> List<Int> { claims_where(books, balance => balance < 0) }

fn claims_where(books: Books, is_wanted: fn(Money) -> Bool) -> List<Int> {
  var numbers = List<Int>()
  for c, settled in books.settled {
    if is_wanted(figures.account(books, c).balance) { numbers.push(settled.claim.number) }
  }

  numbers
}

// Returns the year with one more entry.
pub fn record(
  books: Books,
  number: Int,
  kind: Kind,
  date: Date,
  amount: Positive,
  take reference: Name?,
) -> Year {
  // It's refused just when its date or its amount is out of bounds.
  claim succeeds
    == (amount <= most_allowed(books, number, kind) and every filed in books.year.claims {
      if filed.number == number or kind == :set_off(filed.number) { filed.date <= date }
    })

  // It adds the entry that was asked for, and changes nothing else.
  claim if succeeds {
    result == Year { ..books.year, entries: result.entries }
      and result.entries.last() is some(made)
      and result.entries == books.year.entries + [made]
      and made.number == number
      and made.kind == kind
      and made.date == date
      and made.amount == amount
      and made.reference == old reference
  }

  // A payout keeps its own claim's figures.
  claim if succeeds and kind == :payout {
    result.entries.last()?.basis is some(kept)
      and figures.is_basis_of(kept.value, books, books.position(number))
  }

  // No payout takes what's paid out past what's payable, on its claim or for the year.
  claim if succeeds and kind == :payout {
    ledger.paid_out_on(result.entries, number) <= changes.payment_of(books.settled, number)
      and ledger.paid_out_in_year(result.entries)
        <= books.settled.sum(settled => settled.paid.sum())
  }

  // A set-off sends no money, and leaves neither claim on the other side of its payment.
  claim if succeeds and kind is :set_off(to) {
    ledger.paid_out_in_year(result.entries) == ledger.paid_out_in_year(books.year.entries)
      and ledger.paid_out_on(result.entries, number) >= changes.payment_of(books.settled, number)
      and ledger.paid_out_on(result.entries, to) <= changes.payment_of(books.settled, to)
  }

  // No more is returned than was sent.
  claim if succeeds { ledger.paid_out_on(result.entries, number) >= 0 }

  // Of a set-off's two claims, the later one sets the earliest date.
  own = books.position(number)
  latest = books.year.claims[if kind is :set_off(to) { max(own, books.position(to)) } else { own }]
  if date < latest.date { fail Refusal.before_loss(latest.number, latest.date) }
  allowed = limit(books, number, kind)
  if amount > allowed.most { fail Refusal.over(allowed) }

  basis = if kind == :payout { Frozen.of(figures.basis_now(books, own)) } else { none }
  var revised = books.year
  revised.entries.push(Entry { number, kind, date, amount, reference, basis })
  revised
}

// The cheque for the incident of the claim with that number, which needn't be owed itself.
pub fn cheque_for(books: Books, number: Int) -> Cheque {
  claim result.incident == books.year.claims[books.position(number)].incident

  // It has just the incident's claims that are owed, for what's owed, each once and earliest first.
  claim every due in result.dues { is_due(due, books, result.incident) }
  claim every c, filed in books.year.claims {
    if is_to_pay(filed, books, result.incident) { result.dues.any(due => due.position == c) }
  }

  claim are_in_order(result.dues)

  // Likewise for those that are overpaid.
  claim result.overpayments == overpayments_among(books.year.claims, books, result.incident)

  // This follows from the claim above, but `record_cheque`'s proof needs it in this form, to tell
  // that no claim is overpaid once the cheque isn't held.
  claim result.overpayments.is_empty()
    == every filed in books.year.claims { not is_overpaid(filed, books, result.incident) }

  incident = books.year.claims[books.position(number)].incident
  var dues = List<Due>(), overpayments = List<Overpayment>()
  for position, filed in books.year.claims {
    invariant every due in dues { due.position < position and is_due(due, books, incident) }
    invariant every c in 0..position {
      if is_to_pay(books.year.claims[c], books, incident) { dues.any(due => due.position == c) }
    }

    invariant overpayments == overpayments_among(books.year.claims[..position], books, incident)

    if not filed.incident.matches(incident) { continue }
    balance = figures.account(books, position).balance
    if balance > 0 { dues.push(Due { position, amount: balance }) }
    if balance < 0 {
      overpayments.push(Overpayment { number: filed.number, amount: -balance })
    }
  }

  Cheque { incident, dues, overpayments }
}

// The first reason that this can't be sent, if there is one. Both opening its form and recording it
// go by this.
pub fn Cheque.hold(self, books: Books) -> Hold? {
  if @dues.is_empty() { return :nothing_owed }
  if not @overpayments.is_empty() { return :overpaid }

  // Each payout could be within what the year is owed, and their total still be over it.
  allowed = year_limit(books)
  if @total() > allowed.most { :over(allowed) } else { none }
}

// Returns the year with a payout for each claim on that cheque.
pub fn record_cheque(books: Books, number: Int, date: Date, reference: Name?) -> Year {
  spec offered = cheque_for(books, number)
  spec before = books.year.entries

  // It's refused just when no claim of the incident is owed, one is overpaid, the date is too early
  // for one to be paid, or the year is owed less.
  spec is_any_owed = books.year.claims.any(filed => is_to_pay(filed, books, offered.incident))
  claim succeeds
    == (is_any_owed
      and offered.total() <= owed_for_year(books)
      and every filed in books.year.claims {
        not is_overpaid(filed, books, offered.incident)
          and if is_to_pay(filed, books, offered.incident) { filed.date <= date }
      })

  // It adds payouts that come to the cheque's total, and changes nothing else.
  claim if succeeds {
    added = result.entries[before.size..]
    result == Year { ..books.year, entries: result.entries }
      and result.entries == before + added
      and added.size == offered.dues.size
      and added.sum(entry => entry.amount) == offered.total()
  }

  // Each is an ordinary payout, which keeps its own claim's figures.
  claim if succeeds {
    every at, due in offered.dues {
      entry = result.entries[before.size + at]
      entry.number == books.year.claims[due.position].number
        and entry.kind == :payout
        and entry.date == date
        and entry.amount == due.amount
        and entry.reference == reference
        and entry.basis is some(kept)
        and figures.is_basis_of(kept.value, books, due.position)
    }
  }

  // Every claim of the incident that was owed is now settled, and no other claim gets anything.
  claim if succeeds {
    every filed in books.year.claims {
      ledger.paid_out_on(result.entries, filed.number)
        == if is_to_pay(filed, books, offered.incident) {
          changes.payment_of(books.settled, filed.number)
        } else {
          ledger.paid_out_on(before, filed.number)
        }
    }
  }

  // It doesn't take what's paid out past what's payable for the year.
  claim if succeeds {
    ledger.paid_out_in_year(result.entries) <= books.settled.sum(settled => settled.paid.sum())
  }

  // Nor past what's payable on the incident, counting the claims that it doesn't pay.
  claim if succeeds {
    own = books.year.claims.filter(
      filed => filed.incident.match_key() == offered.incident.match_key()
    )
    own.sum(filed => ledger.paid_out_on(result.entries, filed.number))
      <= own.sum(filed => changes.payment_of(books.settled, filed.number))
  }

  cheque = cheque_for(books, number)
  if cheque.hold(books) is some(hold) { fail Refusal.held(cheque, hold) }

  // The latest claim to be paid sets the earliest date.
  latest = books.year.claims[cheque.dues[cheque.dues.size - 1].position]
  if date < latest.date { fail Refusal.before_loss(latest.number, latest.date) }

  made = cheque.dues.map(due => Entry {
    number: books.year.claims[due.position].number,
    kind: :payout,
    date,
    amount: due.amount,
    reference,
    basis: Frozen.of(figures.basis_now(books, due.position)),
  })

  prove every filed in books.year.claims {
    ledger.paid_out_on(made, filed.number)
      == if is_to_pay(filed, books, cheque.incident) {
        owed_on(books, filed.number)
      } else {
        Money(0)
      }
  } by {
    paid_once(made, filed.number)
  }

  Year { ..books.year, entries: books.year.entries + made }
}

// Removes that claim's last entry and returns it, unless it has none.
pub fn delete_last(edit entries: List<Entry>, number: Int) -> Entry? {
  claim if fails or result is none { entries == old entries }
  claim (succeeds and result is none) == not ledger.has_entries(old entries, number)

  // It's refused just when a later entry is under the other claim of a set-off.
  claim if (old entries).find_last_where(entry => entry.is_under(number)) is some(at) {
    fails == any later in (old entries)[at + 1..] {
      later.is_under((old entries)[at].number)
        or (old entries)[at].kind is :set_off(to) and later.is_under(to)
    }
      and if succeeds {
        result == (old entries)[at] and entries == (old entries).without(at)
      }
  }

  at = try entries.find_last_where(entry => entry.is_under(number))
  if entries[at].kind is :set_off(to) {
    other = if to == number { entries[at].number } else { to }
    if ledger.has_entries(entries[at + 1..], other) { fail NotLast { other } }
  }

  entries.remove(at)
}

// The rest is only for the claims above.

spec fn owed_on(books: Books, number: Int) -> Money {
  changes.payment_of(books.settled, number) - ledger.paid_out_on(books.year.entries, number)
}

spec fn owed_for_year(books: Books) -> Money {
  books.settled.sum(settled => settled.paid.sum()) - ledger.paid_out_in_year(books.year.entries)
}

// It's 0 or less if no amount is allowed.
spec fn most_allowed(books: Books, number: Int, kind: Kind) -> Money {
  match kind {
    :payout if owed_on(books, number) <= 0 => owed_on(books, number)
    :payout => min(owed_on(books, number), owed_for_year(books))
    :recovery => ledger.paid_out_on(books.year.entries, number)
    :set_off(to) => min(-owed_on(books, number), owed_on(books, to))
  }
}

spec fn is_to_pay(filed: Claim, books: Books, incident: Name) -> Bool {
  filed.incident.match_key() == incident.match_key() and owed_on(books, filed.number) > 0
}

spec fn is_overpaid(filed: Claim, books: Books, incident: Name) -> Bool {
  filed.incident.match_key() == incident.match_key() and owed_on(books, filed.number) < 0
}

spec fn overpayments_among(among: [Claim], books: Books, incident: Name) -> List<Overpayment> {
  among
    .filter(filed => is_overpaid(filed, books, incident))
    .map(filed => Overpayment { number: filed.number, amount: -owed_on(books, filed.number) })
}

spec fn is_due(due: Due, books: Books, incident: Name) -> Bool {
  books.year.claims.get(due.position) is some(filed)
    and is_to_pay(filed, books, incident)
    and due.amount == owed_on(books, filed.number)
}

spec fn are_in_order(dues: [Due]) -> Bool {
  every later in 0..dues.size {
    every earlier in 0..later { dues[earlier].position < dues[later].position }
  }
}

// Of payouts on different claims, a claim gets just its own, or nothing.
proof fn paid_once(made: [Entry], number: Int) {
  require made.all(entry => entry.kind == :payout) and made.all_distinct(entry => entry.number)
  claim every entry in made {
    if entry.number == number { ledger.paid_out_on(made, number) == entry.amount }
  }

  claim made.any(entry => entry.number == number) or ledger.paid_out_on(made, number) == 0

  if not made.is_empty() { paid_once(made[..made.size - 1], number) }
}
