// The year's claims in the order that they're replayed, and the items of the selected one.
import extra/term_ui as ui
import extra/term_ui { TableColumn }
import ../app { App }
import ../money
import ./parts { number_column }

pub fn show(edit state: App) {
  ui.panel("Claims, earliest first", height: :fill, () => claim_table(edit state))
  ui.panel(items_title(state), height: :fill, () => item_table(edit state))
  if state.selected() is not none and ui.is_pressed(:enter, help: "steps") {
    state.start_stepping()
  }
}

fn claim_table(edit state: App) {
  books = state.books
  if books.settled.is_empty() {
    return ui.text("There are no claims yet.", style: parts.muted)
  }

  columns = [
    number_column("No."),
    TableColumn { title: "Date", width: :fixed(10) },
    TableColumn { title: "Claim", width: :weighted(3) },
    TableColumn { title: "Incident", width: :weighted(2) },
    number_column("Loss"),
    number_column("Payment"),
  ]
  selected = ui.table_list(
    "claims",
    columns,
    books.settled.size,
    state.claim_row,
    (row, column) => {
      settled = books.settled[row]
      match column {
        0 => ui.label("{settled.claim.number}", align: :right)
        1 => ui.label("{settled.claim.date}")
        2 => ui.label(settled.claim.title.text)
        3 => ui.label(settled.claim.incident.text)
        4 => parts.amount(settled.claim.loss())
        else => parts.amount(settled.payment(), parts.paid)
      }
    },
  )
  state.select_claim(selected)
  totals = "The year: {money.text(books.loss())} claimed, {money.text(books.payment())} paid"
  ui.label(totals, style: parts.strong, align: :right)
}

fn items_title(state: App) -> Text {
  settled = state.selected() else return "Items"
  "Items of claim {settled.claim.number}"
}

fn item_table(edit state: App) {
  settled = state.selected() else return
  items = settled.claim.items
  if items.is_empty() {
    return ui.text("There are no items yet.", style: parts.muted)
  }

  columns = [
    TableColumn { title: "Item", width: :weighted(2) },
    TableColumn { title: "Category" },
    number_column("Age"),
    number_column("Loss"),
    number_column("Payment"),
  ]
  state.item_row = ui.table_list("items", columns, items.size, state.item_row, (row, column) => {
    item = items[row]
    match column {
      0 => ui.label(item.name.text)
      1 => ui.label(item.category.text)
      2 => ui.label("{item.age}", align: :right)
      3 => parts.amount(item.loss)
      else => parts.amount(settled.paid[row], parts.paid)
    }
  })
}
