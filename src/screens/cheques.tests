// Paying out a whole incident with one cheque, on screen 5.
import ../books { Books }
import ../desk { Desk, after, clear, down, escape, up, with_entries }
import ../example
import ../samples { claim_for, day, entry, item, named, revised_year, under_deductible }
import ../wording
import ./payout_keys { dated, pay_flood, set_off, to_flood, to_pipe }

const flood_payouts: List<Text> = ["payout of 34,105.74 on claim 4", "payout of 718.20 on claim 5"]

fn Desk.entries(self) -> List<Text> { @state.books.year.entries.map(made => wording.entry(made)) }

// Claim 2 is paid out, and then claim 1 is redated to after it, so that claim 2 bears the storm's
// deductible. This ends on screen 5, with claim 1 selected and claim 2 above it.
fn overpaid_storm() -> Desk {
  var at = Desk.new(under_deductible([
    claim_for(1, "Storm", [item("stock", 4000)], "2026-03-01"),
    claim_for(2, "Storm", [item("stock", 3000)], "2026-03-02"),
    claim_for(3, "Fire", [item("stock", 9000)], "2026-06-01"),
  ]))
  _ = at.press("5" + down + "p" + dated + "\r" + "1" + up + "e\t" + clear + "2026-03-03\r5")
  at
}

test "one cheque pays each of an incident's claims that's owed" {
  expect after("5" + down + down + "i").contains("This pays 34,823.94 on 2 claims for River flood.")
  var at = Desk.new()
  screen = at.press("5" + pay_flood)
  expect screen.contains("Recorded the payout of 34,823.94 on 2 claims for River flood.")
  expect screen.contains("34,823.94 paid out, owed 12,247.20")
  expect at.entries() == flood_payouts
  for made in at.state.books.year.entries {
    expect made.date == day("2026-10-20") and made.reference == named("Cheque 1050")
  }
}

test "a cheque's payouts are one revision, and then each is an ordinary payout" {
  var at = Desk.new()
  _ = at.press("5" + pay_flood)
  paid = at.state.books.year
  expect at.press("u").contains("Undid") and at.state.books.year == example.flooded_shop().year
  expect at.press("r").contains("Redid") and at.state.books.year == paid

  at = at.reopened()
  expect at.state.books.year == paid and at.entries() == flood_payouts
  expect at.press("5" + to_flood + "i")
    .contains("No payout is possible, as no claim for River flood is owed.")
  expect at.state.form is none
  expect at.press(down + "d").contains("Deleted") and at.entries() == flood_payouts[..1]
  expect at.press(up + "i").contains("This pays 718.20 on 1 claim for River flood.")
}

test "a cheque pays the rest of a claim that's partly paid, and Esc records nothing" {
  var at = Desk.new()
  _ = at.press("5" + to_flood + "p" + dated + clear + "10,000.00\r")
  expect at.press(down + "i").contains("This pays 24,823.94 on 2 claims")
  _ = at.press(escape)
  expect at.state.form is none and at.entries() == ["payout of 10,000.00 on claim 4"]
  _ = at.press("i" + dated + "\r")
  expect at.entries() == [
    "payout of 10,000.00 on claim 4",
    "payout of 24,105.74 on claim 4",
    "payout of 718.20 on claim 5",
  ]
}

test "a cheque's date is held to the claims that it pays, and to no others" {
  var at = Desk.new()
  screen = at.in_dialog("5" + to_flood + "i" + clear + "2026-10-01\t\r")
  expect screen.contains("That's before claim 5's date of loss, 2026-10-02.")
  expect screen.contains("This pays 34,823.94") and at.session.focused_name() == "entry_date"
  expect at.entries().is_empty() and at.state.history.log.is_empty()

  _ = at.press(escape)
  _ = at.press(down + "p" + dated + "\r" + up + "i" + clear + "2026-09-15\r")
  expect at.entries() == flood_payouts.reversed()
  expect at.state.books.year.entries[1].date == day("2026-09-15")
}

test "a cheque needs a real date" {
  var at = Desk.new()
  expect at.in_dialog("5i" + clear + each("", "2026-02-30") + "\r").contains("Enter a real date")
  expect at.entries().is_empty()
}

test "a cheque takes in a late claim, however it spells the incident" {
  var at = Desk.new()
  _ = at.press("nDamp carpet\t2027-01-04\triver-flood\r" + "Carpet\tfixtures\t1,000.00\t0\r")
  expect at.press("5").contains("6 Damp carpet 900.00 0.00 owed 900.00")
  expect at.press(up + up + "i").contains("This pays 35,723.94 on 3 claims for River flood.")
  expect at.press(clear + "2027-01-05\r").contains(
    "34,105.74 settled 5 Mould in the maps 718.20 718.20 settled "
      + "6 Damp carpet 900.00 900.00 settled"
  )
}

test "what has changed since a claim's last payout starts from its part of a cheque" {
  var at = Desk.new()
  _ = at.press("5" + pay_flood + "3" + down.repeat(4) + "d")
  expect at.press("5" + down).contains("Coinsurance -5,328.75 0.00")
  expect at.press(down).contains("Coinsurance -389.80 0.00")
  expect at.press("i").contains("This pays 536.00 on 2 claims")
  screen = at.press(dated + "\r")
  expect at.entries()[2..] == ["payout of 456.20 on claim 4", "payout of 79.80 on claim 5"]
  expect screen.contains("Nothing has changed.") and screen.contains("paid out, owed 13,608.00")
  expect at.press(up).contains("Nothing has changed.")
}

test "an incident that's owed more than the year can't be paid out, until that's set off" {
  var at = Desk.new(revised_year())
  expect at.press("5i").contains(
    "A payout of 3,600.00 on 1 claim for Burst pipe isn't possible, "
      + "as the year is owed 41.37, with claim 4 overpaid."
  )
  expect at.state.form is none and at.state.books.year == revised_year().year
  expect at.press(set_off + to_pipe + "i").contains("This pays 41.37 on 1 claim for Burst pipe.")
}

test "an incident with an overpaid claim gets no cheque, though the year is owed enough" {
  var at = overpaid_storm()
  expect at.press(each("", up) + "i").contains(
    "No payout is possible, as Storm has claim 2 overpaid 2,500.00. "
      + "Set that off or recover it first."
  )
  expect at.state.form is none and at.entries() == ["payout of 3,000.00 on claim 2"]
}

test "an overpaid claim holds up neither another incident's cheque nor a single payout" {
  var at = overpaid_storm()
  expect at.starting_amount("p") == "4,000.00"
  _ = at.press(escape)
  expect at.press(down + "i").contains("This pays 6,500.00 on 1 claim for Fire.")
}

test "a cheque is offered once the overpayment is set off, or recovered to the last cent" {
  var at = overpaid_storm()
  expect at.press(up + "s\t" + dated + "\r" + down + "i").contains("This pays 1,500.00 on 1 claim")
  _ = at.press(escape)
  expect at.press("u" + up + "b" + dated + clear + "2,499.99\r" + down + "i")
    .contains("Storm has claim 2 overpaid 0.01.")
  expect at.state.form is none
  expect at.press(up + "b" + dated + "\r" + down + "i").contains("This pays 4,000.00 on 1 claim")
}

test "a cheque's refusal says that none of its claims is owed, even if one is overpaid" {
  var at = with_entries([entry(1, :payout, 12_000)])
  expect at.press("5i").contains("No payout is possible, as no claim for Burst pipe is owed.")
}

// With the smaller loss, the year is owed less than the cheque too.
test "a cheque's refusal names the first 20 overpaid claims, and has all of them in its total" {
  var many = samples.many_overpaid()
  many.put_claim(claim_for(3, "Theft", []))
  many.put_claim(claim_for(301, "Theft", [item("stock", each(1, 1000))]))

  var at = Desk.new(Books.of(many))
  screen = at.press("5i")
  expect screen.contains("as Fire has claim 2, claim 4, ")
  expect screen.contains(
    "claim 22 and 278 more overpaid 298.00 in all. Set that off or recover it first."
  )
}

test "no key revises the year behind a cheque's form" {
  var at = Desk.new()
  _ = at.press("5" + pay_flood + down + down + "d")
  before = at.state.books.year
  expect at.press("i\turd1d3d" + up + up + up).contains("This pays 718.20 on 1 claim")
  expect at.state.books.year == before
}
