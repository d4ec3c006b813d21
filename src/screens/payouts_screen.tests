import ../desk { Desk, after, clear, down, end, escape, up, with_entries }
import ../samples { claim_for, day, entry, item, named, paid_year, revised_year, under_deductible }

test "with no entries, each claim is owed its payment" {
  screen = after("5")
  expect screen.contains(
    "No. Claim Payment Paid out Balance "
      + "1 Wet stockroom 11,581.20 0.00 owed 11,581.20 "
      + "2 Window and till 666.00 0.00 owed 666.00 "
      + "3 Flooded cellar 0.00 0.00 settled "
      + "4 Flooded shop floor 34,105.74 0.00 owed 34,105.74 "
      + "5 Mould in the maps 718.20 0.00 owed 718.20 "
      + "The year: 47,071.14 payable, 0.00 paid out, owed 47,071.14"
  )
  expect screen.contains("There are no entries.")
}

test "a year with no claims has nothing to list" {
  var at = Desk.new(year.blank(day("2026-06-01")))
  expect at.press("5pibsd").contains("Enter a claim first.")
}

test "the selected claim's entries are in the order made, and a set-off is under both claims" {
  var at = with_entries([
    Entry { ..entry(2, :payout, 900), reference: named("Cheque 1042") },
    Entry { ..entry(2, :set_off(1), 200), date: day("2026-07-01") },
    entry(2, :recovery, 4),
  ])
  screen = at.press("5")
  expect screen.contains("Entries of claim 1") and not screen.contains("Cheque")
  expect screen.contains("2026-07-01 Set-off from claim 2 200.00")
  expect screen.contains(
    "11,581.20 200.00 owed 11,381.20 2 Window and till 666.00 696.00 overpaid 30.00"
  )
  expect screen.contains("The year: 47,071.14 payable, 896.00 paid out, owed 46,175.14")
  expect at.press(down).contains(
    "2026-12-01 Payout Cheque 1042 900.00 "
      + "2026-07-01 Set-off to claim 1 -200.00 2026-12-01 Recovery -4.00"
  )
}

test "a long list of entries starts at its last, and scrolls back to its first" {
  var at = with_entries(List.filled_by(30, i => entry(1, :payout, money.Money(i + 1))))
  expect at.press("5").contains("Payout 29.00 2026-12-01 Payout 30.00")
  expect at.press("\t\x1b[H").contains("Payout 1.00 2026-12-01 Payout 2.00")
}

test "a long reference is shown whole" {
  reference = "Bank transfer 2026-0042-7781, as agreed with the broker on the telephone on Monday"
  var at = with_entries([Entry { ..entry(1, :payout, 5), reference: named(reference) }])
  screen = at.press("5")
  expect screen.contains("2026-12-01 Payout Bank transfer") and screen.contains("on Monday")
}

test "the largest balances are shown whole, on 80 columns" {
  var at = with_entries([entry(1, :payout, money.max_amount)])
  screen = at.press("5")
  expect screen.contains("11,581.20 999,999,999,999.99 overpaid 999,999,988,418.79")
  expect screen.contains("999,999,999,999.99 paid out, overpaid 999,999,952,928.85")
}

// Types a date into an entry's form, which leaves the cursor in its amount.
const dated = clear + "2026-12-02\t"

// As `press`, but only the columns that a dialog covers, so that nothing beside it splits a
// sentence.
fn Desk.in_dialog(edit self, keys: Str) -> Text {
  _ = @press(keys)
  var shown = ""
  for line in @frame().text().lines() {
    for char in line.pad_end(80).char_list()[4..76] { shown.push_char(char) }
    shown.add(" ")
  }

  shown.words().list().join(" ")
}

fn Desk.starting_amount(edit self, keys: Str) -> Text {
  _ = @press(keys)
  @state.form?.typed(:amount) else panic("no form opened")
}

test "if no amount is possible, the key says why and opens no form" {
  (keys, said) = each(
    (down + down + "p", "No payout is possible, as claim 3 is settled."),
    ("b", "No recovery is possible, as claim 1 has 0.00 paid out."),
    ("s", "No set-off is possible, as claim 1 isn't overpaid: it's owed 11,581.20."),
  )
  var at = Desk.new()
  expect at.press("5" + keys).contains(said) and at.state.form is none
}

test "a payout starts at what's owed, and can be undone and redone" {
  var at = Desk.new()
  expect at.starting_amount("5p") == "11,581.20"
  screen = at.press(clear + "2026-03-02\t" + clear + "5,000.00\tCheque 1042\r")
  expect screen.contains("11,581.20 5,000.00 owed 6,581.20")
  expect screen.contains("2026-03-02 Payout Cheque 1042 5,000.00")
  expect screen.contains("Recorded the payout of 5,000.00 on claim 1.")
  expect at.press("u").contains("11,581.20 0.00 owed 11,581.20")
  expect at.press("r").contains("2026-03-02 Payout Cheque 1042 5,000.00")
}

test "a refusal says why, gives the limit and changes nothing" {
  (date, amount, field, said) = each(
    (
      "2026-03-02",
      "6,581.21",
      "amount",
      "That's too much. The most is 6,581.20, as claim 1 is owed",
    ),
    ("2026-03-02", "0.00", "amount", "above 0.00, such as 1,250.00. The most is 6,581.20"),
    ("2026-03-02", "-1", "amount", "Enter an amount above 0.00"),
    ("2026-02-08", "1", "entry_date", "That's before claim 1's date of loss, 2026-02-09."),
    ("2026-02-30", "1", "entry_date", "Enter a real date"),
  )
  var at = with_entries([entry(1, :payout, 5000)])
  before = at.state.books.year
  expect at.in_dialog("5p{clear}{date}\t{clear}{amount}\t\r").contains(said)
  expect at.session.focused_name() == field
  expect at.state.books.year == before and at.state.history.log.is_empty()
}

test "raising claim 1 in the paid year leaves it owed, and claim 4 overpaid" {
  var at = Desk.new(paid_year())
  expect at.press("5").count("settled") == 6
  screen = at.press("1\te\t\t" + clear + "18000\r5")
  expect screen.contains("1 Wet stockroom 15,181.20 11,581.20 owed 3,600.00")
  expect screen.contains("4 Flooded shop floor 30,547.11 34,105.74 overpaid 3,558.63")
  expect screen.contains("The year: 47,112.51 payable, 47,071.14 paid out, owed 41.37")
  expect at.state.books.year == revised_year().year
}

test "if the year limits a payout, the form and its refusal name the overpaid claims" {
  said = "The most is 41.37, as the year is owed 41.37, with claim 4 overpaid."
  var at = Desk.new(revised_year())
  expect at.starting_amount("5p") == "41.37" and at.press("").contains(said)
  expect at.in_dialog(dated + clear + "41.38\r").contains("That's too much. {said}")
  expect at.press(clear + "41.37\rp")
    .contains("No payout is possible, as the year is settled, with claim 4 overpaid.")
}

test "the form still fits when many claims are overpaid" {
  var at = Desk.new(Books.of(samples.many_overpaid()))
  screen = at.in_dialog("5p")
  expect screen.contains("with claim 2, claim 3, ") and screen.contains("escape cancel")
  expect screen.contains("claim 21 and 279 more overpaid.")
}

test "a recovery starts at what's overpaid, and can be up to what's paid out" {
  var at = Desk.new(revised_year())
  expect at.starting_amount("5b") == ""
  _ = at.press(escape)
  expect at.starting_amount(down.repeat(3) + "b") == "3,558.63"
  screen = at.press(dated + clear + "1,000.00\r")
  expect screen.contains("30,547.11 33,105.74 overpaid 2,558.63")
  expect screen.contains("paid out, owed 1,041.37")
  expect at.starting_amount(up.repeat(3) + "p") == "1,041.37"
  _ = at.press(escape)
  expect at.in_dialog(down.repeat(3) + "b" + dated + clear + "33,105.75\r")
    .contains("The most is 33,105.74, as claim 4 has 33,105.74 paid out.")
  expect at.press(clear + "33,105.74\r").contains("30,547.11 0.00 owed 30,547.11")
}

test "a claim whose items are deleted keeps its payout, and is overpaid" {
  var at = Desk.new(paid_year())
  expect at.press(down + "d").contains("Claim 2 can't be deleted.")
  expect at.press(down + "d").contains("Deleted claim 3")
  at = Desk.new(paid_year())
  screen = at.press(down + "\tddd5")
  expect screen.contains("2 Window and till 0.00 666.00 overpaid 666.00")
  expect screen.contains("47,071.14 paid out, overpaid 666.00")
  expect screen.contains("2026-12-01 Payout 666.00")
}

// From claim 1 to claim 4, and back.
const to_flood = down + down + down
const to_pipe = up + up + up

// In the revised year, these set off all of claim 4's overpayment, and pay out the rest on claim 1.
const set_off = "5" + to_flood + "s\t" + dated + "\r"
const pay_rest = to_pipe + "p" + dated + "\r"

test "a set-off starts at the lesser balance, and only goes to a claim that's owed" {
  var at = Desk.new(revised_year())
  expect at.starting_amount("5" + to_flood + "s") == "3,558.63"
  expect at.in_dialog("").contains("To claim 1. Wet stockroom owed 3,600.00 Date")
  expect at.in_dialog("\t" + dated + clear + "3,558.64\r")
    .contains("That's too much. The most is 3,558.63, as claim 4 is overpaid 3,558.63.")
  expect at.state.books.year == revised_year().year
}

test "there's no set-off if no claim is owed" {
  var at = Desk.new(paid_year())
  expect at.press(down + "\tddd5s").contains("No set-off is possible, as no claim is owed.")
  expect at.state.form is none
}

test "the amount follows the claim that's chosen, unless it was typed" {
  var owing = revised_year().year
  owing.entries.push(entry(5, :recovery, 18.20))
  var at = Desk.new(Books.of(owing))
  expect at.starting_amount("5" + to_flood + "s" + down) == "18.20"
  expect at.in_dialog("").contains("The most is 18.20, as claim 5 is owed 18.20.")
  expect at.starting_amount(up) == "3,558.63"
  expect at.starting_amount("\t" + dated + clear + "10\t\t" + down) == "10"
  expect at.press("\r").contains("2026-12-02 Set-off to claim 5 -10.00")
}

test "a set-off settles the overpaid claim, and leaves the year's balance as it was" {
  var at = Desk.new(revised_year())
  screen = at.press(set_off)
  expect screen.contains("4 Flooded shop floor 30,547.11 30,547.11 settled")
  expect screen.contains("1 Wet stockroom 15,181.20 15,139.83 owed 41.37")
  expect screen.contains("47,071.14 paid out, owed 41.37")
  expect screen.contains("Set-off to claim 1 -3,558.63")
  paid_up = at.press(pay_rest)
  expect paid_up.contains("Set-off from claim 4 3,558.63 2026-12-02 Payout 41.37")
  expect paid_up.contains("The year: 47,112.51 payable, 47,112.51 paid out, settled")
}

test "entries are deleted from the last, and a set-off from both its claims" {
  var at = Desk.new(revised_year())
  expect at.press(set_off + pay_rest + to_flood + "d")
    .contains("The set-off can't be deleted, as claim 1 has a later entry.")
  expect at.state.books.year.entries.size == 6
  expect at.press(to_pipe + "d").contains("Deleted the payout of 41.37 on claim 1.")
  expect at.press("d").contains("Deleted the set-off of 3,558.63 from claim 4 to claim 1.")
  expect at.state.books.year == revised_year().year
  expect at.press("u").contains("Set-off from claim 4")
}

expect after("5d").contains("Claim 1 has no entry to delete.")

// As if the program were quit, and its file opened again.
fn Desk.reopened(self) -> Desk {
  Desk.new(Books.from_json(@state.books.year.to_json()) catch _ { panic("it reads back") })
}

const pipe_changes = "Before After Change Claimed loss 15,800.00 19,800.00 +4,000.00 "
  + "Coinsurance -1,286.80 -1,686.80 -400.00 Payment 11,581.20 15,181.20 +3,600.00"

const flood_changes = "Before After Change Ceiling for stock -13,853.01 -17,411.64 -3,558.63 "
  + "Ahead of this claim, claim 1 uses 3,558.63 more of it. Payment 34,105.74 30,547.11 -3,558.63"

test "what has changed since each claim's payout survives quitting" {
  var at = Desk.new(revised_year()).reopened()
  expect at.press("5").contains(pipe_changes)
  expect at.press(down).contains("Nothing has changed.")
  expect at.press(down).contains("It has had no payout.")
  expect at.press(down).contains(flood_changes)
  expect at.press(down).contains("Nothing has changed.")
}

test "a payout resets it until it's deleted, and a set-off or a recovery doesn't" {
  var at = Desk.new(revised_year())
  expect at.press(set_off).contains(flood_changes)
  expect at.press(to_pipe).contains(pipe_changes)
  expect at.press(pay_rest).contains("Nothing has changed.")
  expect at.press("d").contains(pipe_changes)
  expect at.press(to_flood + "b" + dated + "1\r").contains(flood_changes)
  expect at.state.books.year.entries.size == 6
}

test "a term that was deleted before quitting is still named" {
  var first = Desk.new(paid_year())
  _ = first.press("3" + down.repeat(4) + "d")
  var at = first.reopened()
  screen = at.press("5" + to_flood)
  expect screen.contains("34,561.94 34,105.74 owed 456.20")
  expect screen.contains("paid out, owed 1,896.80")
  expect screen.contains(
    "Ceiling for stock -13,853.01 -18,725.56 -4,872.55 "
      + "Ahead of this claim, claim 1 uses 1,172.25 more of it. "
      + "Coinsurance -5,328.75 0.00 +5,328.75 The term was deleted. "
      + "Payment 34,105.74 34,561.94 +456.20"
  )
}

// This was saved when a term for "all" applied to nothing.
const paid_in_full: [u8] = embed "paid-under-all.json"

test "a saved term for “all” applies to every item, and its payout is left as it was" {
  var at = Desk.new(Books.from_json(paid_in_full))
  screen = at.press("5")
  expect screen.contains("1,500.00 4,000.00 overpaid 2,500.00")
  expect screen.contains("Change Deductible 0.00 -2,500.00 -2,500.00 Payment 4,000.00 1,500.00")
  expect at.state.books.year.to_json().bytes == paid_in_full
}

test "changes that don't fit can be scrolled, and start at the top for another claim" {
  var at = Desk.new(paid_year())
  expect not at.press("3dddddd5" + to_flood).contains("Payment 34,105.74")
  expect at.press("\t\t" + end).contains("Payment 34,105.74")
  expect at.press("\t" + down).contains("Before After Change Overall limit")
}

// From screen 5 of the example, this pays out the flood by its settled claim 3.
const pay_flood = down + down + "i" + clear + "2026-10-20\tCheque 1050\r"

fn Desk.entries(self) -> List<Text> { @state.books.year.entries.map(made => wording.entry(made)) }

const flood_payouts: List<Text> = ["payout of 34,105.74 on claim 4", "payout of 718.20 on claim 5"]

test "one cheque pays each of an incident's claims that's owed" {
  expect after("5" + down + down + "i").contains("This pays 34,823.94 on 2 claims for River flood.")
  var at = Desk.new()
  screen = at.press("5" + pay_flood)
  expect screen.contains("Recorded the payout of 34,823.94 on 2 claims for River flood.")
  expect screen.contains("34,823.94 paid out, owed 12,247.20")
  expect at.entries() == flood_payouts
  for made in at.state.books.year.entries {
    expect made.date == day("2026-10-20") and made.reference == named("Cheque 1050")
  }
}

test "an incident's payouts are one revision, and then each is an ordinary payout" {
  var at = Desk.new()
  _ = at.press("5" + pay_flood)
  paid = at.state.books.year
  expect at.press("u").contains("Undid") and at.state.books.year == year.example().year
  expect at.press("r").contains("Redid") and at.state.books.year == paid

  at = at.reopened()
  expect at.state.books.year == paid and at.entries() == flood_payouts
  expect at.press("5" + to_flood + "i")
    .contains("No payout is possible, as no claim for River flood is owed.")
  expect at.state.form is none
  expect at.press(down + "d").contains("Deleted") and at.entries() == flood_payouts[..1]
  expect at.press(up + "i").contains("This pays 718.20 on 1 claim for River flood.")
}

test "a cheque pays the rest of a claim that's partly paid, and Esc records nothing" {
  var at = Desk.new()
  _ = at.press("5" + to_flood + "p" + dated + clear + "10,000.00\r")
  expect at.press(down + "i").contains("This pays 24,823.94 on 2 claims")
  _ = at.press(escape)
  expect at.state.form is none and at.entries() == ["payout of 10,000.00 on claim 4"]
  _ = at.press("i" + dated + "\r")
  expect at.entries() == [
    "payout of 10,000.00 on claim 4",
    "payout of 24,105.74 on claim 4",
    "payout of 718.20 on claim 5",
  ]
}

test "a cheque's date is held to the claims that it pays, and to no others" {
  var at = Desk.new()
  screen = at.in_dialog("5" + to_flood + "i" + clear + "2026-10-01\t\r")
  expect screen.contains("That's before claim 5's date of loss, 2026-10-02.")
  expect screen.contains("This pays 34,823.94") and at.session.focused_name() == "entry_date"
  expect at.entries().is_empty() and at.state.history.log.is_empty()

  _ = at.press(escape)
  _ = at.press(down + "p" + dated + "\r" + up + "i" + clear + "2026-09-15\r")
  expect at.entries() == flood_payouts.reversed()
  expect at.state.books.year.entries[1].date == day("2026-09-15")
}

test "a cheque needs a real date" {
  var at = Desk.new()
  expect at.in_dialog("5i" + clear + each("", "2026-02-30") + "\r").contains("Enter a real date")
  expect at.entries().is_empty()
}

test "a cheque takes in a late claim, however it spells the incident" {
  var at = Desk.new()
  _ = at.press("nDamp carpet\t2027-01-04\triver-flood\r" + "Carpet\tfixtures\t1,000.00\t0\r")
  expect at.press("5").contains("6 Damp carpet 900.00 0.00 owed 900.00")
  expect at.press(up + up + "i").contains("This pays 35,723.94 on 3 claims for River flood.")
  expect at.press(clear + "2027-01-05\r").contains(
    "34,105.74 settled 5 Mould in the maps 718.20 718.20 settled "
      + "6 Damp carpet 900.00 900.00 settled"
  )
}

test "what has changed since a claim's last payout starts from its part of a cheque" {
  var at = Desk.new()
  _ = at.press("5" + pay_flood + "3" + down.repeat(4) + "d")
  expect at.press("5" + down).contains("Coinsurance -5,328.75 0.00")
  expect at.press(down).contains("Coinsurance -389.80 0.00")
  expect at.press("i").contains("This pays 536.00 on 2 claims")
  screen = at.press(dated + "\r")
  expect at.entries()[2..] == ["payout of 456.20 on claim 4", "payout of 79.80 on claim 5"]
  expect screen.contains("Nothing has changed.") and screen.contains("paid out, owed 13,608.00")
  expect at.press(up).contains("Nothing has changed.")
}

test "an incident that's owed more than the year can't be paid out, until that's set off" {
  var at = Desk.new(revised_year())
  expect at.press("5i").contains(
    "A payout of 3,600.00 on 1 claim for Burst pipe isn't possible, "
      + "as the year is owed 41.37, with claim 4 overpaid."
  )
  expect at.state.form is none and at.state.books.year == revised_year().year
  expect at.press(set_off + to_pipe + "i").contains("This pays 41.37 on 1 claim for Burst pipe.")
}

// Claim 2 is paid out, and then claim 1 is redated to after it, so that claim 2 bears the storm's
// deductible. This ends on screen 5, with claim 1 selected and claim 2 above it.
fn overpaid_storm() -> Desk {
  var at = Desk.new(under_deductible([
    claim_for(1, "Storm", [item("stock", 4000)], "2026-03-01"),
    claim_for(2, "Storm", [item("stock", 3000)], "2026-03-02"),
    claim_for(3, "Fire", [item("stock", 9000)], "2026-06-01"),
  ]))
  _ = at.press("5" + down + "p" + dated + "\r" + "1" + up + "e\t" + clear + "2026-03-03\r5")
  at
}

test "an incident with an overpaid claim gets no cheque, though the year is owed enough" {
  var at = overpaid_storm()
  expect at.press(each("", up) + "i").contains(
    "No payout is possible, as Storm has claim 2 overpaid 2,500.00. "
      + "Set that off or recover it first."
  )
  expect at.state.form is none and at.entries() == ["payout of 3,000.00 on claim 2"]
}

test "an overpaid claim holds up neither another incident's cheque nor a single payout" {
  var at = overpaid_storm()
  expect at.starting_amount("p") == "4,000.00"
  _ = at.press(escape)
  expect at.press(down + "i").contains("This pays 6,500.00 on 1 claim for Fire.")
}

test "a cheque is offered once the overpayment is set off, or recovered to the last cent" {
  var at = overpaid_storm()
  expect at.press(up + "s\t" + dated + "\r" + down + "i").contains("This pays 1,500.00 on 1 claim")
  _ = at.press(escape)
  expect at.press("u" + up + "b" + dated + clear + "2,499.99\r" + down + "i")
    .contains("Storm has claim 2 overpaid 0.01.")
  expect at.state.form is none
  expect at.press(up + "b" + dated + "\r" + down + "i").contains("This pays 4,000.00 on 1 claim")
}

test "if none of an incident's claims is owed, that's the reason, even if one is overpaid" {
  var at = with_entries([entry(1, :payout, 12_000)])
  expect at.press("5i").contains("No payout is possible, as no claim for Burst pipe is owed.")
}

// With the smaller loss, the year is owed less than the cheque too.
test "the incident's first 20 overpaid claims are named, and all of them are in the total" {
  var many = samples.many_overpaid()
  many.put_claim(claim_for(3, "Theft", []))
  many.put_claim(claim_for(301, "Theft", [item("stock", each(1, 1000))]))

  var at = Desk.new(Books.of(many))
  screen = at.press("5i")
  expect screen.contains("as Fire has claim 2, claim 4, ")
  expect screen.contains(
    "claim 22 and 278 more overpaid 298.00 in all. Set that off or recover it first."
  )
}

test "no key revises the year behind a cheque's form" {
  var at = Desk.new()
  _ = at.press("5" + pay_flood + down + down + "d")
  before = at.state.books.year
  expect at.press("i\turd1d3d" + up + up + up).contains("This pays 718.20 on 1 claim")
  expect at.state.books.year == before
}

test "every key is listed on 80 columns" {
  expect after("5" + pay_flood + down + "du")
    .ends_with("p payout i incident b recovery s set-off d delete u undo r redo q quit")
}
