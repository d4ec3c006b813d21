import sim
import ./books { Books }
import ./desk { Desk, clear, down, end, escape, left, right, up }
import ./example
import ./samples { day }
import ./terms { Term }

// Single keys would seldom fill in a form, so some of these are whole revisions.
const moves: List<Text> = [
  "1",
  "2",
  "3",
  "4",
  "5",
  "a",
  "b",
  "d",
  "e",
  "i",
  "n",
  "p",
  "s",
  "u",
  "r",
  "[",
  "]",
  " ",
  "\t",
  "\r",
  up,
  down,
  left,
  right,
  end,
  escape,
  clear,
  "\x0e",
  "7",
  "é",
  "1nSign\t2026-01-02\triver flood\r",
  "1aAtlases\tstock\t9,000.01\t2\r",
  "1aHoard\tcash\t999,999,000,000\r",
  "1e\t" + clear + "2026-12-31\r",
  "1\te\t\t" + clear + "0\r",
  "3n" + right + "\t\t1,000\r",
  "5p" + clear + "2026-12-31\r",
  "5i" + clear + "2026-12-31\r",
  "5b" + clear + "2026-12-31\t" + clear + "7\r",
  "5s\t" + clear + "2026-12-31\r",
]

fn Desk.play(edit self, choices: [u8]) {
  for choice in choices { _ = @press(moves[choice % moves.size]) }
}

test "README.md's example runs as it's shown" {
  var at = Desk.new()
  expect at.press(down.repeat(3) + "\r" + " ".repeat(6)).contains(
    "Claim 1 already used 10,550.29, which leaves 19,449.71. "
      + "Of the 33,302.72 that comes to this term, it removes 13,853.01."
  )
  _ = at.press(escape)
  expect at.press("\x1b[Hd").contains("Payment 34,105.74 44,656.03")
  expect at.press("u").contains("Undid") and at.state.books.year == example.flooded_shop().year
}

test "any screen can be drawn at any size" (columns: u8, rows: u8) {
  var at = Desk.new(size: (Int(columns), Int(rows)))
  for keys in ["d", "1", "2" + end, "5", "3", "n"] { _ = at.press(keys) }
}

// A long search would otherwise enter thousands of terms, and run out of time.
type Choices = List<u8> where it.size <= 400
type Start = blank | example | revised

test "whatever is pressed, what's shown is what would be saved, and it can all be undone" (
  start: Start,
  choices: Choices,
) {
  first = match start {
    :blank => Books.blank(day("2026-06-01"))
    :example => example.flooded_shop()
    :revised => samples.revised_year()
  }

  var at = Desk.new(first)
  at.play(choices)
  books = at.state.books
  expect Books.from_json(books.year.to_json()).settled == books.settled

  while at.state.history.can_undo() { at.state.undo() }
  expect at.state.books.settled == first.settled and at.state.books.year.terms == first.year.terms
  expect at.state.books.year.entries == first.year.entries
}

fn with_blank_as(category: Str, term: Term) -> Term {
  terms.with_saved_category(term, terms.saved_category(term) else samples.named(category))
}

// Opens a file that has this in place of each blank category, even in the payouts' figures.
fn with_blanks_as(category: Str, books: Books) -> Books {
  var saved = books.year
  for edit term in saved.terms { term = with_blank_as(category, term) }
  for edit entry in saved.entries {
    edit kept = entry.basis else continue
    kept.edit_value(basis => {
      for edit each in basis.reductions { each.term = with_blank_as(category, each.term) }
    })
  }

  Books.from_json(saved.to_json())
}

// These reach the example's deductible in its form, among the known categories, and once it's only
// in a payout's figures.
const deductible_moves: List<Text> = [
  "",
  "3" + down + down + down + "e",
  "3" + down + down + down + "e\r",
  "3" + down + down + down + "d5",
  "a",
]

type FewChoices = List<u8> where it.size <= 40

test "whatever is pressed, a term for “all” shows just as one with a blank category does" (
  choices: FewChoices,
) {
  var blank = Desk.new(samples.revised_year())
  var spelled = Desk.new(with_blanks_as(sim.one_of(["all", "ALL", "All."]), samples.revised_year()))
  for keys in [sim.one_of(deductible_moves)] + choices.map(choice => moves[choice % moves.size]) {
    expect spelled.press(keys) == blank.press(keys)
  }
}

test "the largest amounts are shown whole, on 80 columns" {
  var at = Desk.new()
  expect at.press("aHoard\tstock\t999,999,000,000\r").contains("999,999,015,800.00")
  expect at.press("2" + " ".repeat(6)).contains("-899,999,080,350.00")
  expect at.press("3").contains("899,999,116,442.72")
  expect at.press("4").contains("15,800.00 999,999,015,800.00 +999,999,000,000.00")
}
