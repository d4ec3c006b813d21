fn shop() -> App { App.new(year.example()) }

fn App.fill_in(edit self, take opened: Form, texts: [(Field, Str)]) {
  for (field, text) in texts { opened.texts[field] = text }
  @open(opened)
  _ = @submit()
}

fn App.numbers(self) -> List<Int> { @books.settled.map(settled => settled.claim.number) }

test "a new date replays the claims in their new order, and the selection follows" {
  var state = shop()
  state.fill_in(form.for_claim(state.books.year.claim(1)), [(:date, "2026-12-01")])
  expect state.numbers() == [2, 3, 4, 5, 1] and state.claim_row == 4
  expect state.books.settled[4].paid[0] == 0  // The flood has now used up the ceiling for stock.
}

test "a revision that's refused leaves the year alone and the form open" {
  var state = shop()
  state.fill_in(form.for_item(state.books.year.claim(1), 0), [
    (:loss, each("lots", "999,999,999,999.99")),
  ])
  expect state.books.year == shop().books.year and state.history.log.is_empty()
  expect state.form is not none and not state.form_error.is_empty()
}

test "a form that changes nothing isn't a revision" {
  var state = shop()
  state.fill_in(form.for_claim(state.books.year.claim(1)), [])
  expect state.form is none and state.history.log.is_empty()
}

test "undo goes back a revision at a time, and redo forward" {
  var state = shop()
  state.delete_claim()
  state.delete_claim()
  state.undo()
  expect state.numbers() == [2, 3, 4, 5] and state.notice.starts_with("Undid “Deleted claim 2”")
  state.undo()
  state.undo()
  expect state.books.year == shop().books.year
  state.redo()
  state.redo()
  state.undo()
  expect state.numbers() == [2, 3, 4, 5]
  state.delete_item()
  expect not state.history.can_redo()
}

test "a claim's number isn't used again after an undo" {
  var state = shop()
  for _ in 0..2 {
    state.undo()
    state.fill_in(form.for_new_claim(state.books.year), [
      (:title, "Sign"),
      (:date, "2026-11-03"),
      (:incident, "Gale"),
    ])
  }

  expect state.numbers() == [1, 2, 3, 4, 5, 7]
}
