import ./example
import ./samples { claim_for, day, entry, example_with, item, named, paid_year, revised_year }

fn Books.after(self, number: Int, kind: Kind, amount: Positive, date: Str = "2026-12-01") -> Books {
  Books.of(record(self, number, kind, day(date), amount, none))
}

fn Books.balances(self) -> List<Money> {
  List.filled_by(@settled.size, c => figures.account(self, c).balance)
}

test "a payout is held to what's owed on its claim" {
  books = example.flooded_shop().after(1, :payout, 5000)
  expect books.after(1, :payout, 6581.20).balances()[0] == 0
  expect books.after(1, :payout, 6581.21) fails Refusal.over(Limit { most: 6581.20, .. })
}

test "a payout is held to what's owed for the year" {
  expect paid_year().balances() == [0, 0, 0, 0, 0]
  expect revised_year().balances() == [3600, 0, 0, -3558.63, 0]
  expect limit(revised_year(), 1, :payout) == Limit { most: 41.37, bound: :year_balance(41.37) }
  expect revised_year().after(1, :payout, 41.38) fails Refusal.over(_)
  expect overpaid_claims(revised_year()) == [4] and owed_claims(revised_year()) == [1]
}

test "a recovery is held to what's paid out, and not to what's overpaid" {
  expect revised_year().after(4, :recovery, 34_105.74).balances()[3] == 30_547.11
  expect revised_year().after(4, :recovery, 34_105.75) fails Refusal.over(_)
}

test "a set-off is held to what's overpaid on one claim, and owed on the other" {
  expect revised_year().after(4, :set_off(1), 3558.63).balances() == [41.37, 0, 0, 0, 0]
  expect revised_year().after(4, :set_off(1), 3558.64) fails Refusal.over(_)
  expect revised_year().after(4, :set_off(each(2, 4)), 0.01) fails Refusal.over(_)
  owing = revised_year().after(2, :recovery, 10)
  expect limit(owing, 4, :set_off(2)) == Limit { most: 10, bound: :balance(2, 10) }
}

test "an entry can be dated from its claim's day of loss on" {
  (books, kind) = (revised_year(), each(Kind.payout, Kind.recovery))
  expect books.after(1, kind, 1, each("2026-02-09", "9999-12-31")).year.entries.size == 5
  expect books.after(1, kind, 1, "2026-02-08") fails Refusal.before_loss(1, _)
}

test "a set-off can't be dated before either claim's loss" {
  books = revised_year().after(5, :recovery, 10)
  expect books.after(4, :set_off(1), 1, "2026-09-15").year.entries.size == 6
  expect books.after(4, :set_off(1), 1, "2026-09-14") fails Refusal.before_loss(4, _)
  expect books.after(4, :set_off(5), 1, "2026-10-02").year.entries.size == 6
  expect books.after(4, :set_off(5), 1, "2026-10-01") fails Refusal.before_loss(5, _)
}

test "a set-off can only be deleted if it's the last entry of both its claims" {
  (from, other) = each((4, 1), (1, 4))
  var entries: List<Entry> = [
    entry(4, :set_off(1), 5),
    entry(other, :payout, 1),
    entry(2, :payout, 1),
  ]
  expect delete_last(edit entries, from) fails NotLast { .. }
  expect delete_last(edit entries, other) == entry(other, :payout, 1)
  expect delete_last(edit entries, from) == entry(4, :set_off(1), 5)
  expect delete_last(edit entries, from) is none and entries == [entry(2, :payout, 1)]
}

test "a payout keeps its claim's figures, and what earlier claims had used" {
  kept = paid_year().year.entries[2].basis else panic("it's a payout")
  expect kept.loss == 62_669.50 and kept.payment() == 34_105.74
  expect kept.reductions.map(each => Money(each.removed))
    == [420, 5952, 1935, 1075, 5328.75, 13_853.01, 0]
  expect kept.reductions.map(each => each.earlier_uses.map(use => use.number))
    == [[], [], [], [3], [], [1], [1, 2]]
}

fn Books.after_cheque(self, number: Int, date: Str = "2026-12-01") -> Books {
  Books.of(record_cheque(self, number, day(date), none))
}

test "a cheque's payouts are just those that could be made one by one" {
  books = example.flooded_shop()
  expect cheque_for(books, 3).total() == 34_823.94
  expect books.after_cheque(each(3, 4, 5)).year
    == books.after(4, :payout, 34_105.74).after(5, :payout, 718.20).year
}

test "an incident's claims are matched by name, and paid in order of date and then of number" {
  var floods = Books.blank(day("2026-06-01")).year
  floods.put_claim(claim_for(1, "st judes-flood", [item("stock", 1)], "2027-03-01"))
  floods.put_claim(claim_for(4, "St. Jude’s flood", [item("stock", 0.01)]))
  floods.put_claim(claim_for(3, "St Judesflood", [item("stock", 3)]))
  floods.put_claim(claim_for(2, "ST JUDES FLOOD", [item("stock", 2)]))
  books = Books.of(floods)
  expect cheque_for(books, 4).incident == named("St. Jude’s flood")
  expect books.after_cheque(4, "9999-12-31").year.entries.map(made => made.number) == [2, 4, 1]
}

test "a cheque's payouts can't be dated before the loss of any claim to be paid" {
  books = example.flooded_shop()
  expect books.after_cheque(4, "2026-10-02").year.entries.size == 2
  expect books.after_cheque(4, each("2026-10-01", "2026-01-01")) fails Refusal.before_loss(5, _)
}

test "a cheque's payouts are held to what's owed for the year between them" {
  // Claims 1 and 2 are owed 12,247.20, so any more than that on claim 1 comes out of the flood's.
  just_enough = Books.of(example_with([entry(1, :payout, 12_247.20)]))
  expect just_enough.after_cheque(4).balances() == [-666, 666, 0, 0, 0]
  cent_short = Books.of(example_with([entry(1, :payout, 12_247.21)]))
  expect cent_short.after_cheque(4) fails Refusal.held(_, :over(Limit { most: 34_823.93, .. }))
}

test "a cheque is refused while one of its incident's claims is overpaid" {
  books = Books.of(example_with([entry(3, :payout, 100)]))
  expect books.after_cheque(each(3, 4, 5)) fails Refusal.held(_, :overpaid)
  expect books.after_cheque(1).balances() == [0, 666, -100, 34_105.74, 718.20]
}

test "a cheque is refused if none of its incident's claims is owed" {
  expect paid_year().after_cheque(each(1, 3, 4)) fails Refusal.held(_, :nothing_owed)
}
