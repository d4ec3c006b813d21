// The policy's terms in their stated order, and what the selected one did over the year.
import extra/term_ui as ui
import extra/term_ui { TableColumn }
import ../app { App }
import ../books { Books }
import ../figures
import ../form
import ../money
import ../wording
import ./parts { Row, number_column }

pub fn show(edit state: App) {
  books = state.books
  title = "Terms in their stated order, for the year from {books.year.start}"
  ui.panel(title, height: :fill, () => term_table(edit state))
  if books.year.terms.get(state.term_row) is some(term) {
    ui.panel("{wording.title(term)}, claim by claim", height: :fill, () => {
      ui.text(wording.statement(term))
      year_of_term(books.value, state.term_row)
    })

    if ui.is_pressed(:char('e'), help: "edit") { state.open(form.for_term(term)) }
    if ui.is_pressed(:char('d'), help: "delete") { state.delete_term() }
    if ui.is_pressed(:char('['), help: "up") { state.move_term(is_earlier: true) }
    if ui.is_pressed(:char(']'), help: "down") { state.move_term(is_earlier: false) }
  }

  if ui.is_pressed(:char('n'), help: "new term") { state.open(form.for_new_term(books.year)) }
  if ui.is_pressed(:char('p'), help: "policy") { state.open(form.for_policy(books.year)) }
}

fn term_table(edit state: App) {
  books = state.books
  terms = books.year.terms
  if terms.is_empty() {
    return ui.text(
      "There are no terms yet, so every loss is paid in full. Press n to enter one.",
      style: parts.muted,
    )
  }

  columns = [
    number_column("Step"),
    TableColumn { title: "Term" },
    TableColumn { title: "Items", width: :at_most(14) },
    TableColumn { title: "Says", width: :fit },
    number_column("Removed"),
  ]
  state.term_row = ui.table_list("terms", columns, terms.size, state.term_row, (t, column) => {
    term = terms[t]
    match column {
      0 => ui.label("{t + 1}", align: :right)
      1 => ui.label(wording.title(term))
      2 => ui.label(term.limited_to()?.text else "all")
      3 => ui.label(wording.figures(term))
      else => parts.amount(books.settled.sum(settled => settled.steps[t].removed()), parts.removed)
    }
  })
}

// For a deductible or a ceiling that claims share, this also shows it running down.
fn year_of_term(books: Books, t: Size) {
  if books.settled.is_empty() { return }
  var heading = Row { label: "Claim", cells: ["Came to it", "Removed"], style: parts.muted }
  if books.year.terms[t].rule.shared() is not none { heading.cells.push("Room left") }

  var rows: List<Row> = [heading]
  for c, settled in books.settled {
    step = settled.steps[t]
    filed = settled.claim
    var cells: List<Text> = [money.text(step.reached.sum()), money.text(-step.removed())]
    if figures.room(books, c, t) is some(room) { cells.push(money.text(room.after)) }
    rows.push(Row { label: "{filed.number}. {filed.title} ({filed.incident})", cells })
  }

  width = parts.cell_width(rows)
  ui.scroll_list("uses", rows.size, i => parts.row(rows[i], width))
}
