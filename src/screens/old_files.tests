// Files that an earlier version saved.
import ../desk { Desk }
import ../year { Books }

// This was saved when a term for "all" applied to nothing.
const paid_in_full: [u8] = embed "paid-under-all.json"

test "a saved term for “all” applies to every item, and its payout is left as it was" {
  var at = Desk.new(Books.from_json(paid_in_full))
  screen = at.press("5")
  expect screen.contains("1,500.00 4,000.00 overpaid 2,500.00")
  expect screen.contains("Change Deductible 0.00 -2,500.00 -2,500.00 Payment 4,000.00 1,500.00")
  expect at.state.books.year.to_json().bytes == paid_in_full
}
