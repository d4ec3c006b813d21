// Runs the interface with no terminal, for the tests of its screens.
import extra/term_ui as ui
import extra/tui { Frame }
import ./app { App }
import ./books { Books }
import ./example
import ./ledger { Entry }
import ./samples
import ./view

pub const up = "\x1b[A"
pub const down = "\x1b[B"
pub const right = "\x1b[C"
pub const left = "\x1b[D"
pub const end = "\x1b[F"
pub const escape = "\x1b"

// Empties the field that is being typed in.
pub const clear = "\x15"

pub data Desk { state: App, session: ui.Session }

pub fn Desk.new(take books: Books = example.flooded_shop(), size: (Int, Int) = (80, 24)) -> Desk {
  Desk { state: App.new(books), session: ui.Session.new(size) }
}

pub fn with_entries(entries: [Entry]) -> Desk { Desk.new(Books.of(samples.example_with(entries))) }

pub fn Desk.frame(edit self) -> Frame {
  @session.render((edit provider) => with ui.View = edit provider { view.show(edit @state) })
}

// Returns the screen after these keys, as one line with single spaces and no side borders, so that
// a sentence can be found wherever it wraps.
pub fn Desk.press(edit self, keys: Str) -> Text {
  @session.send_keys(keys)
  @frame().text().replace("│", " ").replace("┃", " ").words().list().join(" ")
}

// The same, starting from the example.
pub fn after(keys: Str) -> Text {
  var desk = Desk.new()
  desk.press(keys)
}

// As `press`, but only the columns that a dialog covers, so that nothing beside it splits a
// sentence.
pub fn Desk.in_dialog(edit self, keys: Str) -> Text {
  _ = @press(keys)
  var shown = ""
  for line in @frame().text().lines() {
    for char in line.pad_end(80).char_list()[4..76] { shown.push_char(char) }
    shown.add(" ")
  }

  shown.words().list().join(" ")
}

// The amount in the form that is open after these keys.
pub fn Desk.starting_amount(edit self, keys: Str) -> Text {
  _ = @press(keys)
  @state.form?.typed(:amount) else panic("no form opened")
}

// As if the program were quit, and its file opened again.
pub fn Desk.reopened(self) -> Desk {
  Desk.new(Books.from_json(@state.books.year.to_json()) catch _ { panic("it reads back") })
}
