import ../books { Books }
import ../desk { Desk, after, clear, down, end, escape, left, right, with_entries }
import ../example
import ../model { WideClaim, WideTerm }
import ../money
import ../samples { entry, item, paid_year }
import ../year { Year }

// Raises the burst pipe's loss of stock from 14,000.
const revise_pipe = "\te\t\t" + clear + "16000\r"

test "revising an earlier claim opens the breakdown of the later one" {
  screen = after(revise_pipe)
  expect screen.contains("Claim 1: Wet stockroom Claimed loss 15,800.00 17,800.00 +2,000.00")
  expect screen.contains(
    "Claim 4: Flooded shop floor Ceiling for stock -13,853.01 -15,629.94 -1,776.93"
  )
  expect screen.contains("(claim 1: +1,776.93). Payment 34,105.74 32,328.81 -1,776.93")
}

test "deleting an earlier claim opens the breakdown" {
  expect after("d").contains("Claim 1: Wet stockroom (deleted)")
}

test "a claim that's redated past another of its incident is told why it bears no deductible" {
  var at = Desk.new(size: (160, 60))
  screen = at.press(down + down + "e\t" + clear + "2026-09-16\r")
  expect screen.contains(
    "Deductible -1,425.00 0.00 +1,425.00 The claim's date is now 2026-09-16, not 2026-09-14. "
      + "Earlier claims now use 2,500.00 of it, not 0.00 (claim 4: +2,500.00). Coinsurance"
  )
  expect screen.contains("Payment 0.00 1,282.50") and screen.contains("Payment 34,105.74 33,713.82")
  expect screen.contains("The year's payments 47,071.14 47,961.72")
}

test "a revision that affects no other claim only says what it did" {
  expect after(down + "d").contains("Deleted claim 2. 1 payment changed: press 4 for why.")
  expect after("e!\r").contains("Revised claim 1. No payment changed.")
  expect after("e!\r4").contains("No payment or reduction has changed.")
}

test "adding items doesn't leave the list, so that several can be typed in a row" {
  screen = after("aAtlases\tstock\t500\r" + "aGlobes\tstock\t300\r")
  expect screen.contains("Added Globes in claim 1. 2 payments changed")
}

test "a form that changes nothing doesn't reopen the last breakdown" {
  expect after(revise_pipe + "1e\r").contains("Items of claim 1")
}

test "an undo has a breakdown too, and with its revision it comes to nothing" {
  expect after(revise_pipe + "u").contains("Payment 32,328.81 34,105.74 +1,776.93")
  expect after(revise_pipe + "u" + left + left).contains("The last 2 revisions together")
  expect after(revise_pipe + "u" + left).contains("No payment or reduction has changed.")
  expect after(revise_pipe + "u" + left + right + right).contains("Payment 32,328.81 34,105.74")
}

expect after("4").contains("Revise a claim or a term")
expect after("4" + escape).contains("Items of claim 1")

test "leaving the breakdown goes back to the item that was revised" {
  expect after(revise_pipe + "1e").contains("Revise an item of claim 1")
  expect after(revise_pipe + "1\r1e").contains("Revise an item of claim 1")
  expect after(revise_pipe + "1\t\r1e").contains("Revise claim 1")
}

expect not after(revise_pipe + "u").contains("press 4")

test "after a deletion moves the claims up, each one's figures are under its own title" {
  var at = Desk.new(size: (120, 40))
  screen = at.press("d")
  expect screen.contains(
    "Claim 4: Flooded shop floor Ceiling for stock -13,853.01 -3,302.72 +10,550.29 "
      + "Earlier claims now use 0.00 of it, not 10,550.29 (claim 1: -10,550.29). "
      + "Payment 34,105.74 44,656.03 +10,550.29 Claim 1: Wet stockroom (deleted) Claimed loss"
  )
  expect screen.contains("Coinsurance -1,286.80 0.00 +1,286.80 Payment 11,581.20 0.00 -11,581.20")
}

// Opens the breakdown of a revision from one year to the other.
fn comparing(before: Year, now: Books, size: (Int, Int)) -> Desk {
  var at = Desk.new(now, size: size)
  at.state.history.record("Revised", before)
  at.state.compare(1)
  at.state.go_to(:changes)
  at
}

type FewTerms = List<WideTerm> where it.size <= 3
type FewClaims = List<WideClaim> where it.size <= 4

test "the screen has each line of the breakdown in its place" (
  policy: FewTerms,
  old_claims: FewClaims,
  new_claims: FewClaims,
) {
  (before, now) =
    (model.wide_year(policy, old_claims), Books.of(model.wide_year(policy, new_claims)))
  rows = breakdown.between(Books.of(before), now).lines.map(each => match each {
    :heading(number, title) => "Claim {number}: {title}"
    :reason(text) => text
    :balance(_) => panic("these years have no entries")
    :figures(label, amounts) | :total(label, amounts) =>
      "{label} {money.text(amounts.before)} {money.text(amounts.after)} "
        + money.signed_text(amounts.after - amounts.before)
  })

  // A reason can name any number of items, so the screen is made tall enough for them all.
  var at = comparing(before, now, (120, 10 + rows.sum(row => row.size / 80 + 1)))
  if not rows.is_empty() {
    expect at.press("").contains("After Change {rows.join(" ")} ")
  }
}

test "a reason that's taller than the screen can be scrolled past" {
  var revised = example.flooded_shop().year
  revised.claims[4].items.append(List.filled(400, item("fixtures", 1, age: 1)))
  var at = comparing(example.flooded_shop().year, Books.of(revised), (80, 24))
  expect not at.press("").contains("Payment 718.20")
  expect at.press(end).contains("Payment 718.20 1,049.40 +331.20")
}

test "the breakdown gives the balance of a claim that has entries" {
  var at = Desk.new(paid_year())
  screen = at.press("\te\t\t" + clear + "18000\r")
  expect screen.contains("15,181.20 +3,600.00 Balance now: owed 3,600.00 Claim 4")
  expect screen.contains("30,547.11 -3,558.63 Balance now: overpaid 3,558.63")
  expect at.press("u").count("Balance now: settled") == 2
}

test "the breakdown gives no balance for a claim with no entries, and never a stale one" {
  var at = with_entries([entry(1, :payout, 1)])
  expect at.press(revise_pipe).count("Balance now") == 1
  expect at.press("5p" + clear + "2026-12-02\t" + clear + "0.20\r4" + left)
    .contains("Balance now: owed 13,380.00")
}
