// Making and deleting payouts, recoveries and set-offs on screen 5.
import ../books { Books }
import ../desk { Desk, after, clear, down, escape, up, with_entries }
import ../samples { entry, paid_year, revised_year }
import ./payout_keys { dated, pay_rest, set_off, to_flood, to_pipe }

test "if no amount is possible, the key says why and opens no form" {
  (keys, said) = each(
    (down + down + "p", "No payout is possible, as claim 3 is settled."),
    ("b", "No recovery is possible, as claim 1 has 0.00 paid out."),
    ("s", "No set-off is possible, as claim 1 isn't overpaid: it's owed 11,581.20."),
  )
  var at = Desk.new()
  expect at.press("5" + keys).contains(said) and at.state.form is none
}

test "a payout starts at what's owed, and can be undone and redone" {
  var at = Desk.new()
  expect at.starting_amount("5p") == "11,581.20"
  screen = at.press(clear + "2026-03-02\t" + clear + "5,000.00\tCheque 1042\r")
  expect screen.contains("11,581.20 5,000.00 owed 6,581.20")
  expect screen.contains("2026-03-02 Payout Cheque 1042 5,000.00")
  expect screen.contains("Recorded the payout of 5,000.00 on claim 1.")
  expect at.press("u").contains("11,581.20 0.00 owed 11,581.20")
  expect at.press("r").contains("2026-03-02 Payout Cheque 1042 5,000.00")
}

test "a refusal says why, gives the limit and changes nothing" {
  (date, amount, field, said) = each(
    (
      "2026-03-02",
      "6,581.21",
      "amount",
      "That's too much. The most is 6,581.20, as claim 1 is owed",
    ),
    ("2026-03-02", "0.00", "amount", "above 0.00, such as 1,250.00. The most is 6,581.20"),
    ("2026-03-02", "-1", "amount", "Enter an amount above 0.00"),
    ("2026-02-08", "1", "entry_date", "That's before claim 1's date of loss, 2026-02-09."),
    ("2026-02-30", "1", "entry_date", "Enter a real date"),
  )
  var at = with_entries([entry(1, :payout, 5000)])
  before = at.state.books.year
  expect at.in_dialog("5p{clear}{date}\t{clear}{amount}\t\r").contains(said)
  expect at.session.focused_name() == field
  expect at.state.books.year == before and at.state.history.log.is_empty()
}

test "if the year limits a payout, the form and its refusal name the overpaid claims" {
  said = "The most is 41.37, as the year is owed 41.37, with claim 4 overpaid."
  var at = Desk.new(revised_year())
  expect at.starting_amount("5p") == "41.37" and at.press("").contains(said)
  expect at.in_dialog(dated + clear + "41.38\r").contains("That's too much. {said}")
  expect at.press(clear + "41.37\rp")
    .contains("No payout is possible, as the year is settled, with claim 4 overpaid.")
}

test "the form still fits when many claims are overpaid" {
  var at = Desk.new(Books.of(samples.many_overpaid()))
  screen = at.in_dialog("5p")
  expect screen.contains("with claim 2, claim 3, ") and screen.contains("escape cancel")
  expect screen.contains("claim 21 and 279 more overpaid.")
}

test "a recovery starts at what's overpaid, and can be up to what's paid out" {
  var at = Desk.new(revised_year())
  expect at.starting_amount("5b") == ""
  _ = at.press(escape)
  expect at.starting_amount(down.repeat(3) + "b") == "3,558.63"
  screen = at.press(dated + clear + "1,000.00\r")
  expect screen.contains("30,547.11 33,105.74 overpaid 2,558.63")
  expect screen.contains("paid out, owed 1,041.37")
  expect at.starting_amount(up.repeat(3) + "p") == "1,041.37"
  _ = at.press(escape)
  expect at.in_dialog(down.repeat(3) + "b" + dated + clear + "33,105.75\r")
    .contains("The most is 33,105.74, as claim 4 has 33,105.74 paid out.")
  expect at.press(clear + "33,105.74\r").contains("30,547.11 0.00 owed 30,547.11")
}

test "a set-off starts at the lesser balance, and only goes to a claim that's owed" {
  var at = Desk.new(revised_year())
  expect at.starting_amount("5" + to_flood + "s") == "3,558.63"
  expect at.in_dialog("").contains("To claim 1. Wet stockroom owed 3,600.00 Date")
  expect at.in_dialog("\t" + dated + clear + "3,558.64\r")
    .contains("That's too much. The most is 3,558.63, as claim 4 is overpaid 3,558.63.")
  expect at.state.books.year == revised_year().year
}

test "there's no set-off if no claim is owed" {
  var at = Desk.new(paid_year())
  expect at.press(down + "\tddd5s").contains("No set-off is possible, as no claim is owed.")
  expect at.state.form is none
}

test "the amount follows the claim that's chosen, unless it was typed" {
  var owing = revised_year().year
  owing.entries.push(entry(5, :recovery, 18.20))
  var at = Desk.new(Books.of(owing))
  expect at.starting_amount("5" + to_flood + "s" + down) == "18.20"
  expect at.in_dialog("").contains("The most is 18.20, as claim 5 is owed 18.20.")
  expect at.starting_amount(up) == "3,558.63"
  expect at.starting_amount("\t" + dated + clear + "10\t\t" + down) == "10"
  expect at.press("\r").contains("2026-12-02 Set-off to claim 5 -10.00")
}

test "a set-off settles the overpaid claim, and leaves the year's balance as it was" {
  var at = Desk.new(revised_year())
  screen = at.press(set_off)
  expect screen.contains("4 Flooded shop floor 30,547.11 30,547.11 settled")
  expect screen.contains("1 Wet stockroom 15,181.20 15,139.83 owed 41.37")
  expect screen.contains("47,071.14 paid out, owed 41.37")
  expect screen.contains("Set-off to claim 1 -3,558.63")
  paid_up = at.press(pay_rest)
  expect paid_up.contains("Set-off from claim 4 3,558.63 2026-12-02 Payout 41.37")
  expect paid_up.contains("The year: 47,112.51 payable, 47,112.51 paid out, settled")
}

test "entries are deleted from the last, and a set-off from both its claims" {
  var at = Desk.new(revised_year())
  expect at.press(set_off + pay_rest + to_flood + "d")
    .contains("The set-off can't be deleted, as claim 1 has a later entry.")
  expect at.state.books.year.entries.size == 6
  expect at.press(to_pipe + "d").contains("Deleted the payout of 41.37 on claim 1.")
  expect at.press("d").contains("Deleted the set-off of 3,558.63 from claim 4 to claim 1.")
  expect at.state.books.year == revised_year().year
  expect at.press("u").contains("Set-off from claim 4")
}

expect after("5d").contains("Claim 1 has no entry to delete.")
