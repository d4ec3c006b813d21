import ../desk { Desk, after, clear, down, right }
import ../model { WideClaim, WideTerm }
import ../samples { claim_for, item, under_deductible }

test "the terms are listed in order, with what each removed in the year" {
  expect after("3").contains(
    "3 Wear on equipment equipment 15% a year, up to 75% 2,430.00 "
      + "4 Deductible all first 2,500.00 per incident 7,500.00"
  )
}

test "a shared ceiling is shown running down" {
  screen = after("3" + down.repeat(5))
  expect screen.contains("1. Wet stockroom (Burst pipe) 10,550.29 0.00 19,449.71")
  expect screen.contains("4. Flooded shop floor (River flood) 33,302.72 -13,853.01 0.00")
}

expect not after("3").contains("Room left")

test "a term is entered by choosing its kind and what it's counted over" {
  keys = "3n" + right + "\tBuilding"
  expect after(keys).contains("The year has 2 items in this category.")
  expect after(keys + "\t5000\t" + right + "\r")
    .contains("8 Ceiling for Building Building at most 5,000.00 per year 2,374.51")
}

test "moving a term changes the order in which they apply" {
  var at = Desk.new()
  expect at.press("3" + down.repeat(4) + "[").contains("Moved the term Coinsurance to step 4.")
  expect at.state.books.year.terms.map(term => term.id) == [1, 2, 3, 5, 4, 6, 7]
  expect at.state.books.settled[1].payment() == 416  // 90% of 3,240, less 2,500
  _ = at.press("[[[[[")
  expect at.state.term_row == 0 and at.state.history.log.size == 4
  _ = at.press("]".repeat(9))
  expect at.state.books.year.terms.map(term => term.id) == [1, 2, 3, 4, 6, 7, 5]
}

test "with every term deleted, every loss is paid" {
  expect after("3" + "d".repeat(8) + "1").contains("88,969.50 claimed, 88,969.50 payable")
}

test "the year can't be moved away from its claims" {
  expect after("3p\t" + clear + "2026-03-01\r")
    .contains("Claim 1's date, 2026-02-09, isn't in the year")
  expect after("3p\t" + clear + "2026-02-01\r").contains("for the year from 2026-02-01")
}

// All of these fit on the screen at once.
type FewTerms = List<WideTerm> where it.size <= 5
type FewClaims = List<WideClaim> where it.size <= 4

test "each claim's row has what came to the term, what it removed and the room after it" (
  policy: FewTerms,
  filed: FewClaims,
) {
  books = Books.of(model.wide_year(policy, filed))
  var at = Desk.new(books, size: (120, 22))
  for t in 0..policy.size {
    screen = at.press(if t == 0 { "3" } else { down })
    for c, settled in books.settled {
      (step, each) = (settled.steps[t], settled.claim)
      room = if figures.room(books, c, t) is some(left) { " {money.text(left.after)}" } else { "" }
      expect screen.contains(
        "{each.number}. {each.title} ({each.incident}) "
          + "{money.text(step.reached.sum())} {money.text(-step.cuts.sum())}{room} "
      )
    }
  }
}

test "wear and coinsurance are entered with their own fields" {
  expect after("3n" + right.repeat(2) + "\t\t12.5\t40\r")
    .contains("8 Wear all 12.5% a year, up to 40%")
  expect after("3n" + right.repeat(3) + "\t\t7.25\r").contains("8 Coinsurance all 7.25% off")
}

// A claim of 4,000.00 for stock, after that's typed as its deductible's category.
fn with_deductible_on(category: Str) -> Books {
  var at = Desk.new(under_deductible([claim_for(1, "Storm", [item("stock", 4000)])]))
  _ = at.press("3e\t{category}\r")
  expect at.state.form is none
  at.state.books.value
}

test "a term whose category is typed as “all” applies to every item" {
  books = with_deductible_on(each("all", "ALL", "All."))
  expect books.payment() == 1500 and wording.title(books.year.terms[0]) == "Deductible"
}

test "a term's category that isn't just “all” is one category" {
  expect with_deductible_on(each("all stock", "stock, fixtures")).payment() == 4000
}

test "in a term's form, “all” is hinted and saved as a blank is" {
  expect after("3n\tAll").contains("Known: cash, fixtures, equipment, stock, building")
  expect with_deductible_on("All").year == with_deductible_on("").year
}

test "an item's category can be “all”, but that isn't offered for a term" {
  var at = Desk.new(under_deductible([claim_for(1, "Storm", [item("All", 1), item("stock", 1)])]))
  (keys, known) = each(("a", "Known: All, stock"), ("3n", "Known: stock"))
  expect at.press(keys).contains(known)
}
