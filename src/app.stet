// The state of the interface, and what the user can do to it. This knows nothing about the
// terminal.
import ./settlement { Settlement }
import ./year { Books }

pub table Screen | title: Str | key: Char {
  claims         | "Claims"   | '1'
  steps          | "Steps"    | '2'
  policy         | "Policy"   | '3'
}

// The interface copies this for every key, so what's large in it is Frozen.
pub data App {
  books: Frozen<Books>,
  screen: Screen = :claims,
  claim_row: Size = 0,
  item_row: Size = 0,
  term_row: Size = 0,
  // How far the selected claim has been stepped: 0 is its loss, and 1 is its first term.
  stage: Size = 0,
}

pub fn App.new(take books: Books) -> App { App { books: Frozen.of(books) } }

// The selected claim, unless there are none.
pub fn App.selected(self) -> read Settlement? { @books.settled.get(@claim_row) }

pub fn App.select_claim(edit self, row: Size) {
  if row != @claim_row { (@claim_row, @item_row) = (row, 0) }
}

pub fn App.start_stepping(edit self) { (@screen, @stage) = (:steps, 0) }
