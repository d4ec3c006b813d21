// What has been paid out on each claim and what's owed, and the selected one's entries and why its
// balance has moved.
import extra/term_ui as ui
import extra/term_ui { TableColumn }
import ../app { App }
import ../books { Books }
import ../figures
import ../ledger { Entry }
import ../money
import ../movement
import ../wording
import ./change_table
import ./parts { number_column }

pub fn show(edit state: App) {
  books = state.books
  if books.settled.is_empty() {
    return ui.panel("Payouts", height: :fill, () => {
      ui.text("Enter a claim first.", style: parts.muted)
    })
  }

  ui.with_size((_, rows) => {
    height = min(books.settled.size + 4, max(rows * 2 / 5, 9))
    ui.panel("Payouts", height: :fixed(height), () => account_table(edit state))
    number = books.year.claims[state.claim_row].number
    ui.panel("Entries of claim {number}", () => entry_list(books.value, number, rows / 7))
    since_payout(books.value, state.claim_row)
  })

  // With undo, redo and quit, these only just fit on 80 columns.
  if ui.is_pressed(:char('p'), help: "payout") { state.start_entry(:payout, Clock.now()) }
  if ui.is_pressed(:char('i'), help: "incident") { state.start_cheque(Clock.now()) }
  if ui.is_pressed(:char('b'), help: "recovery") { state.start_entry(:recovery, Clock.now()) }
  if ui.is_pressed(:char('s'), help: "set-off") { state.start_set_off(Clock.now()) }
  if ui.is_pressed(:char('d'), help: "delete") { state.delete_entry() }
}

fn account_table(edit state: App) {
  books = state.books
  columns = [
    number_column("No."),
    TableColumn { title: "Claim" },
    number_column("Payment"),
    number_column(" Paid out"),
    number_column("Balance"),
  ]
  selected = ui.table_list(
    "accounts",
    columns,
    books.settled.size,
    state.claim_row,
    (c, column) => {
      filed = books.year.claims[c]
      match column {
        0 => ui.label("{filed.number}", align: :right)
        1 => ui.label(filed.title.text)
        2 => parts.amount(books.settled[c].payment())
        3 => parts.amount(figures.account(books.value, c).paid_out)
        else => {
          balance = figures.account(books.value, c).balance
          ui.label(" " + wording.balance(balance), style: parts.by_sign(balance), align: :right)
        }
      }
    },
  )

  state.select_claim(selected)
  total = figures.year_account(books.value)
  ui.text(
    "The year: {money.text(total.payment)} payable, {money.text(total.paid_out)} paid out, "
      + wording.balance(total.balance),
    style: parts.strong,
    align: :right,
  )
}

// The last entry is the one that can be deleted, so a long list starts at its end.
fn entry_list(books: Books, number: Int, most_rows: Size) {
  own = books.year.entries.filter(entry => entry.is_under(number))
  if own.is_empty() { return ui.text("There are no entries.", style: parts.muted) }
  ui.scroll_list(
    "entries of {number}",
    own.size,
    follows_end: true,
    height: :at_most(most_rows),
    i => { entry_row(own[i], number) },
  )
}

fn entry_row(entry: Entry, number: Int) {
  kind: Text = match entry.kind {
    :payout => "Payout"
    :recovery => "Recovery"
    :set_off(to) if to == number => "Set-off from claim {entry.number}"
    :set_off(to) => "Set-off to claim {to}"
  }

  ui.row(gap: 2, () => {
    ui.label("{entry.date}")
    ui.label(kind)
    ui.text(entry.reference?.text else "", width: :fill)
    ui.label(money.text(entry.adds_to(number)))
  })
}

fn since_payout(books: Books, c: Size) {
  number = books.year.claims[c].number
  ui.panel("Since claim {number}'s last payout", height: :fill, () => {
    lines =
      movement.lines(books, c) else return ui.text("It has had no payout.", style: parts.muted)
    if lines.is_empty() { return ui.text("Nothing has changed.") }
    change_table.show("since {number}", lines)
  })
}
