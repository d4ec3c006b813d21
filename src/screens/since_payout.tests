// What screen 5 says has changed since a claim's last payout.
import ../desk { Desk, down, end }
import ../samples { paid_year, revised_year }
import ./payout_keys { dated, pay_rest, set_off, to_flood, to_pipe }

const pipe_changes = "Before After Change Claimed loss 15,800.00 19,800.00 +4,000.00 "
  + "Coinsurance -1,286.80 -1,686.80 -400.00 Payment 11,581.20 15,181.20 +3,600.00"

const flood_changes = "Before After Change Ceiling for stock -13,853.01 -17,411.64 -3,558.63 "
  + "Ahead of this claim, claim 1 uses 3,558.63 more of it. Payment 34,105.74 30,547.11 -3,558.63"

test "what has changed since each claim's payout survives quitting" {
  var at = Desk.new(revised_year()).reopened()
  expect at.press("5").contains(pipe_changes)
  expect at.press(down).contains("Nothing has changed.")
  expect at.press(down).contains("It has had no payout.")
  expect at.press(down).contains(flood_changes)
  expect at.press(down).contains("Nothing has changed.")
}

test "a payout resets a claim's changes until it's deleted, and a set-off or a recovery doesn't" {
  var at = Desk.new(revised_year())
  expect at.press(set_off).contains(flood_changes)
  expect at.press(to_pipe).contains(pipe_changes)
  expect at.press(pay_rest).contains("Nothing has changed.")
  expect at.press("d").contains(pipe_changes)
  expect at.press(to_flood + "b" + dated + "1\r").contains(flood_changes)
  expect at.state.books.year.entries.size == 6
}

test "a term that was deleted before quitting is still named" {
  var first = Desk.new(paid_year())
  _ = first.press("3" + down.repeat(4) + "d")
  var at = first.reopened()
  screen = at.press("5" + to_flood)
  expect screen.contains("34,561.94 34,105.74 owed 456.20")
  expect screen.contains("paid out, owed 1,896.80")
  expect screen.contains(
    "Ceiling for stock -13,853.01 -18,725.56 -4,872.55 "
      + "Ahead of this claim, claim 1 uses 1,172.25 more of it. "
      + "Coinsurance -5,328.75 0.00 +5,328.75 The term was deleted. "
      + "Payment 34,105.74 34,561.94 +456.20"
  )
}

test "changes that don't fit can be scrolled, and start at the top for another claim" {
  var at = Desk.new(paid_year())
  expect not at.press("3dddddd5" + to_flood).contains("Payment 34,105.74")
  expect at.press("\t\t" + end).contains("Payment 34,105.74")
  expect at.press("\t" + down).contains("Before After Change Overall limit")
}
