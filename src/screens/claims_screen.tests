import ../desk { Desk, after, down, escape, left, right, up }

// This chooses claim 2's second item.
const to_cash = down + "\t" + down

test "each claim is listed with its loss and its payment" {
  screen = after("")
  expect screen.contains("4 2026-09-15 Flooded shop floor River flood 62,669.50 34,105.74")
  expect screen.contains("The year: 88,969.50 claimed, 47,071.14 payable")
}

test "the items are those of the selected claim" {
  screen = after(down)
  expect screen.contains("Items of claim 2")
    and screen.contains("Cash in the till cash 0 850.00 0.00")
}

test "Delete acts on the claim or the item, whichever has the focus" {
  expect after(down + "d").contains("Deleted claim 2.")
  expect after(down + "\t" + down + "d").contains("Deleted Cash in the till from claim 2.")
  expect after("d1".repeat(5)).contains("There are no claims yet.")
}

test "deleting items one after another doesn't go on to their claim" {
  var at = Desk.new()
  _ = at.press(down + "\tddd")
  expect at.state.books.year.claims[1].items.is_empty()
  _ = at.press("d")
  expect at.state.books.year.claims.size == 5
}

test "a deletion that's refused says which late claim is in the way" {
  var at = Desk.new()
  _ = at.press("nDamp\t2027-01-05\tBurst pipe\r" + escape)
  expect at.press(up.repeat(5) + "d")
    .contains("Claim 1 can't be deleted. Claim 6's date, 2027-01-05, isn't in the year")
}

test "after a look at other screens, d still deletes just the chosen item" {
  var at = Desk.new()
  _ = at.press(to_cash + each("\r" + escape, "4" + escape, "351"))
  screen = at.press("d")
  expect screen.contains("Deleted Cash in the till from claim 2.")
  expect screen.contains("Break-in 3,600.00 666.00")
}

test "if another claim was chosen on another screen, d deletes its first item" {
  var at = Desk.new()
  _ = at.press(to_cash + "\r" + right + escape)
  expect at.press("d").contains("Deleted Dehumidifier from claim 3")
}

test "after a look at the steps, a focus that was on the claims is still there" {
  var at = Desk.new()
  _ = at.press(each(down, to_cash + "\t") + "\r" + escape)
  expect at.press("d").contains("Deleted claim 2.")
}

// These go between the screens and the panels, choose rows, open and close forms, and make or take
// back revisions, some of which open the breakdown or move the chosen claim to another row.
const moves: List<Text> = [
  "1",
  "2",
  "3",
  "4",
  "5",
  "\r",
  escape,
  "\t",
  up,
  down,
  left,
  right,
  "d",
  "u",
  "r",
  "e" + escape,
  "n" + escape,
]

type Choices = List<u8> where it.size <= 60

test "only Tab on screen 1 moves its focus, and the chosen item stays while its claim does" (
  begins_on_item: Bool,
  choices: Choices,
) {
  var at = Desk.new(), is_on_items = false
  opening: List<Text> = if begins_on_item { ["d", "1", "\t", down] } else { [] }
  for keys in opening + choices.map(choice => moves[choice % moves.size]) {
    before = at.state
    _ = at.press(keys)
    (some(was), some(now)) = (before.selected(), at.state.selected()) else return
    if before.screen == :claims and keys == "\t" { is_on_items = not is_on_items }
    if at.state.screen == :claims {
      expect at.session.focused_name() == if is_on_items { "items" } else { "claims" }
    }

    if before.screen == :claims and is_on_items and [up, down].has(keys) { continue }
    if now.claim == was.claim {
      expect at.state.item_row == before.item_row
    } else if at.state.books.year == before.books.year {
      expect at.state.item_row == 0
    }
  }
}
