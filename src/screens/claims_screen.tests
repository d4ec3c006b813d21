import ../desk { after, down }

test "each claim is listed with its loss and its payment" {
  screen = after("")
  expect screen.contains("4 2026-09-15 Flooded shop floor River flood 62,669.50 34,105.74")
  expect screen.contains("The year: 88,969.50 claimed, 47,071.14 payable")
}

test "the items are those of the selected claim" {
  screen = after(down)
  expect screen.contains("Items of claim 2")
    and screen.contains("Cash in the till cash 0 850.00 0.00")
}
