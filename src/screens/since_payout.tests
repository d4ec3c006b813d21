// What screen 5 says has changed since a claim's last payout.
import ../desk { Desk, clear, down, end }
import ../samples { paid_year, revised_year }
import ./payout_keys { dated, pay_rest, set_off, to_flood, to_pipe }

const pipe_changes = "Before After Change Claimed loss 15,800.00 19,800.00 +4,000.00 "
  + "Coinsurance -1,286.80 -1,686.80 -400.00 Payment 11,581.20 15,181.20 +3,600.00"

const flood_changes = "Before After Change Ceiling for stock -13,853.01 -17,411.64 -3,558.63 "
  + "Ahead of this claim, claim 1 uses 3,558.63 more of it. Payment 34,105.74 30,547.11 -3,558.63"

// Pays out the example's claim with that number in full, and revises the year from screen 1.
// Returns screens 4 and 5, which are wide enough that no reason is split.
fn both_screens(number: Int, revision: Str) -> (Text, Text) {
  var at = Desk.new(size: (160, 60))
  _ = at.press("5" + down.repeat(number - 1) + "p" + dated + "\r1" + revision)
  (at.press("4"), at.press("5"))
}

test "what has changed since each claim's payout survives quitting" {
  var at = Desk.new(revised_year()).reopened()
  expect at.press("5").contains(pipe_changes)
  expect at.press(down).contains("Nothing has changed.")
  expect at.press(down).contains("It has had no payout.")
  expect at.press(down).contains(flood_changes)
  expect at.press(down).contains("Nothing has changed.")
}

test "a payout resets a claim's changes until it's deleted, and a set-off or a recovery doesn't" {
  var at = Desk.new(revised_year())
  expect at.press(set_off).contains(flood_changes)
  expect at.press(to_pipe).contains(pipe_changes)
  expect at.press(pay_rest).contains("Nothing has changed.")
  expect at.press("d").contains(pipe_changes)
  expect at.press(to_flood + "b" + dated + "1\r").contains(flood_changes)
  expect at.state.books.year.entries.size == 6
}

test "a term that was deleted before quitting is still named" {
  var first = Desk.new(paid_year())
  _ = first.press("3" + down.repeat(4) + "d")
  var at = first.reopened()
  screen = at.press("5" + to_flood)
  expect screen.contains("34,561.94 34,105.74 owed 456.20")
  expect screen.contains("paid out, owed 1,896.80")
  expect screen.contains(
    "Ceiling for stock -13,853.01 -18,725.56 -4,872.55 "
      + "Ahead of this claim, claim 1 uses 1,172.25 more of it. "
      + "Coinsurance -5,328.75 0.00 +5,328.75 The term was deleted. "
      + "Payment 34,105.74 34,561.94 +456.20"
  )
}

test "changes that don't fit can be scrolled, and start at the top for another claim" {
  var at = Desk.new(paid_year())
  expect not at.press("3dddddd5" + to_flood).contains("Payment 34,105.74")
  expect at.press("\t\t" + end).contains("Payment 34,105.74")
  expect at.press("\t" + down).contains("Before After Change Overall limit")
}

test "screens 4 and 5 both say what a revised term used to be, and only 4 adds the balance" {
  (revised, since) = both_screens(2, "3" + down.repeat(4) + "e\t\t" + clear + "20\r")
  rows = "Coinsurance -74.00 -148.00 -74.00 "
    + "The term used to be: The policyholder bears 10% of what's left. Payment 666.00 592.00 -74.00"
  expect revised.contains("Claim 2: Window and till {rows} Balance now: overpaid 74.00")
  expect since.contains(rows) and not since.contains("Balance now")
}

test "screen 4 gives reasons for an item's new age, and screen 5 has the same rows without them" {
  (revised, since) = both_screens(1, "\t" + down + "e\t\t\t" + clear + "4\r")
  wear = "Wear on fixtures -432.00 -576.00 -144.00"
  coinsurance = "Coinsurance -1,286.80 -1,272.40 +14.40"
  payment = "Payment 11,581.20 11,451.60 -129.60"
  expect revised.contains("{wear} It now applies to Steel shelving")
  expect revised.contains("{coinsurance} 12,724.00 now comes to it, not 12,868.00. {payment}")
  expect since.contains("{wear} {coinsurance} {payment}")
}

test "screen 4 names a claim's new incident, and screen 5 only the earlier claim" {
  (revised, since) = both_screens(4, "e\t\t" + clear + "Leak\r")
  row = "Deductible -1,075.00 -2,500.00 -1,425.00"
  expect revised.contains(
    "{row} The claim's incident is now Leak, not River flood. "
      + "Earlier claims now use 0.00 of it, not 1,425.00 (claim 3: -1,425.00). Coinsurance"
  )
  expect since.contains("{row} Ahead of this claim, claim 3 uses 1,425.00 less of it. Coinsurance")
  expect revised.contains("Balance now: overpaid 391.92") and since.contains("overpaid 391.92")
}
