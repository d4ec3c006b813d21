import ../desk { Desk, after, down, escape, right }

test "each claim is listed with its loss and its payment" {
  screen = after("")
  expect screen.contains("4 2026-09-15 Flooded shop floor River flood 62,669.50 34,105.74")
  expect screen.contains("The year: 88,969.50 claimed, 47,071.14 payable")
}

test "the items are those of the selected claim" {
  screen = after(down)
  expect screen.contains("Items of claim 2")
    and screen.contains("Cash in the till cash 0 850.00 0.00")
}

// This chooses claim 2's second item.
const to_cash = down + "\t" + down

test "after a look at other screens, d still deletes just the chosen item" {
  var at = Desk.new()
  _ = at.press(to_cash + each("\r" + escape, "4" + escape, "351"))
  screen = at.press("d")
  expect screen.contains("Deleted Cash in the till from claim 2.")
  expect screen.contains("Break-in 3,600.00 666.00")
}

test "if another claim was chosen meanwhile, d deletes its first item" {
  var at = Desk.new()
  _ = at.press(to_cash + "\r" + right + escape)
  expect at.press("d").contains("Deleted Dehumidifier from claim 3")
}

test "if the focus was on the claims, it stays there" {
  var at = Desk.new()
  _ = at.press(each(down, to_cash + "\t") + "\r" + escape)
  expect at.press("d").contains("Deleted claim 2.")
}
