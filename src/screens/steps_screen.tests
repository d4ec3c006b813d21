import ../desk { Desk, after, down, end, escape, left, right, up }
import ../model { WideClaim, WideTerm }

// Opens the flooded shop floor.
const flood = down + down + down + "\r"

test "a step's amounts are hidden until it's reached" {
  expect after(flood).contains("Claimed loss 62,669.50") and not after(flood).contains("-420.00")
  expect after(flood + " ").contains("1. Exclusion of cash -420.00 62,249.50")
  expect not after(flood + " " + up).contains("-420.00")
}

test "a step lists just the items that its term applies to" {
  screen = after(flood + "  ")
  expect screen.contains("Oak bookcases (6 years: 48%) 12,400.00 -5,952.00 6,448.00")
  expect not screen.contains("Floorboards")
}

test "the last step adds up to the loss" {
  screen = after(flood + each(end, " ".repeat(20)))
  expect screen.contains("Payment 34,105.74")
  expect screen.contains("34,105.74 payable + 28,563.76 removed = 62,669.50 claimed")
}

test "Left and Right show the same term for the neighboring claims" {
  expect after(flood + "    " + left).contains("No earlier claim for River flood")
  expect after(flood + "    " + right + right)
    .contains("Earlier claims for River flood bore 2,500.00")
  expect after("\r" + left).contains("Claim 1: Wet stockroom")
}

expect after(flood + escape).contains("Items of claim 4")

test "the bar shrinks, but shows any amount that's left" {
  expect bar(50, 25, 100, 8).map(run => run.text) == ["■■■■", "□□"]
  expect bar(0.01, 0, 100, 8)[0].text == "■" and bar(0, 0, 0, 8).is_empty()
}

// All of these fit on the screen at once.
type FewTerms = List<WideTerm> where it.size <= 5
type FewClaims = List<WideClaim> where it.size <= 4

test "every amount in the list of steps is the model's" (policy: FewTerms, filed: FewClaims) {
  entered = model.wide_year(policy, filed)
  in_order = model.model_order(entered.claims)
  var at = Desk.new(Books.of(entered), size: (120, 20))
  for c, by_term in model.model_cuts(entered.terms, in_order) {
    screen = at.press(if c == 0 { "2" + end } else { right })
    var rest = in_order[c].items.sum(item => item.loss.units)
    expect screen.contains("Claimed loss {money.text(Money.units(rest))} ")
    for t, cuts in by_term {
      rest -= cuts.sum()
      cut = if cuts.sum() == 0 { "·" } else { money.text(Money.units(-cuts.sum())) }
      title = wording.title(entered.terms[t])
      expect screen.contains("{t + 1}. {title} {cut} {money.text(Money.units(rest))} ")
    }

    expect screen.contains("Payment {money.text(Money.units(rest))} ")
  }
}
