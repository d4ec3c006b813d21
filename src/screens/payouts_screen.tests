// What screen 5 lists. Its forms and its changes since a payout have test files of their own.
import ../desk { Desk, after, clear, down, with_entries }
import ../samples { day, entry, named, paid_year, revised_year }
import ./payout_keys { pay_flood }

test "with no entries, each claim is owed its payment" {
  screen = after("5")
  expect screen.contains(
    "No. Claim Payment Paid out Balance "
      + "1 Wet stockroom 11,581.20 0.00 owed 11,581.20 "
      + "2 Window and till 666.00 0.00 owed 666.00 "
      + "3 Flooded cellar 0.00 0.00 settled "
      + "4 Flooded shop floor 34,105.74 0.00 owed 34,105.74 "
      + "5 Mould in the maps 718.20 0.00 owed 718.20 "
      + "The year: 47,071.14 payable, 0.00 paid out, owed 47,071.14"
  )
  expect screen.contains("There are no entries.")
}

test "a year with no claims has nothing to list" {
  var at = Desk.new(Books.blank(day("2026-06-01")))
  expect at.press("5pibsd").contains("Enter a claim first.")
}

test "the selected claim's entries are in the order made, and a set-off is under both claims" {
  var at = with_entries([
    Entry { ..entry(2, :payout, 900), reference: named("Cheque 1042") },
    Entry { ..entry(2, :set_off(1), 200), date: day("2026-07-01") },
    entry(2, :recovery, 4),
  ])
  screen = at.press("5")
  expect screen.contains("Entries of claim 1") and not screen.contains("Cheque")
  expect screen.contains("2026-07-01 Set-off from claim 2 200.00")
  expect screen.contains(
    "11,581.20 200.00 owed 11,381.20 2 Window and till 666.00 696.00 overpaid 30.00"
  )
  expect screen.contains("The year: 47,071.14 payable, 896.00 paid out, owed 46,175.14")
  expect at.press(down).contains(
    "2026-12-01 Payout Cheque 1042 900.00 "
      + "2026-07-01 Set-off to claim 1 -200.00 2026-12-01 Recovery -4.00"
  )
}

test "a long list of entries starts at its last, and scrolls back to its first" {
  var at = with_entries(List.filled_by(30, i => entry(1, :payout, money.Money(i + 1))))
  expect at.press("5").contains("Payout 29.00 2026-12-01 Payout 30.00")
  expect at.press("\t\x1b[H").contains("Payout 1.00 2026-12-01 Payout 2.00")
}

test "a long reference is shown whole" {
  reference = "Bank transfer 2026-0042-7781, as agreed with the broker on the telephone on Monday"
  var at = with_entries([Entry { ..entry(1, :payout, 5), reference: named(reference) }])
  screen = at.press("5")
  expect screen.contains("2026-12-01 Payout Bank transfer") and screen.contains("on Monday")
}

test "the largest balances are shown whole, on 80 columns" {
  var at = with_entries([entry(1, :payout, money.max_amount)])
  screen = at.press("5")
  expect screen.contains("11,581.20 999,999,999,999.99 overpaid 999,999,988,418.79")
  expect screen.contains("999,999,999,999.99 paid out, overpaid 999,999,952,928.85")
}

test "raising claim 1 in the paid year leaves it owed, and claim 4 overpaid" {
  var at = Desk.new(paid_year())
  expect at.press("5").count("settled") == 6
  screen = at.press("1\te\t\t" + clear + "18000\r5")
  expect screen.contains("1 Wet stockroom 15,181.20 11,581.20 owed 3,600.00")
  expect screen.contains("4 Flooded shop floor 30,547.11 34,105.74 overpaid 3,558.63")
  expect screen.contains("The year: 47,112.51 payable, 47,071.14 paid out, owed 41.37")
  expect at.state.books.year == revised_year().year
}

test "a claim whose items are deleted keeps its payout, and is overpaid" {
  var at = Desk.new(paid_year())
  expect at.press(down + "d").contains("Claim 2 can't be deleted.")
  expect at.press(down + "d").contains("Deleted claim 3")
  at = Desk.new(paid_year())
  screen = at.press(down + "\tddd5")
  expect screen.contains("2 Window and till 0.00 666.00 overpaid 666.00")
  expect screen.contains("47,071.14 paid out, overpaid 666.00")
  expect screen.contains("2026-12-01 Payout 666.00")
}

test "every key of screen 5 is listed on 80 columns" {
  expect after("5" + pay_flood + down + "du")
    .ends_with("p payout i incident b recovery s set-off d delete u undo r redo q quit")
}
