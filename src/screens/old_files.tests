// Files that an earlier version saved.
import ../books { Books }
import ../desk { Desk }

// This was saved when a term for "all" applied to nothing.
const paid_in_full: [u8] = embed "paid-under-all.json"

test "a saved term for “all” applies to every item, and its payout is left as it was" {
  var at = Desk.new(Books.from_json(paid_in_full))
  screen = at.press("5")
  expect screen.contains("1,500.00 4,000.00 overpaid 2,500.00")
  expect screen.contains("Change Deductible 0.00 -2,500.00 -2,500.00 Payment 4,000.00 1,500.00")
  expect at.state.books.year.to_json().bytes == paid_in_full
}

test "a saved “all” is blank in its term's form, and saving that unchanged isn't a revision" {
  var at = Desk.new(Books.from_json(paid_in_full))
  expect at.press("3e").contains("Category blank for every item")
  _ = at.press("\r")
  expect at.state.form is none and at.state.history.log.is_empty()
  expect at.state.books.year.to_json().bytes == paid_in_full
}

test "revising a term drops its saved “all”, but not the one in a payout's figures" {
  var at = Desk.new(Books.from_json(paid_in_full))
  expect at.press("3e\t\t\t\tExcess\r5").contains("Excess 0.00 -2,500.00 -2,500.00 Payment")
  (terms, some(rest)) = at.state.books.year.to_json().cut_text(`"claims"`) else panic("it has them")
  expect terms.contains(`"name": "Excess"`) and not terms.contains(`"category"`)
  expect rest.contains(`"category": "all"`)
}
