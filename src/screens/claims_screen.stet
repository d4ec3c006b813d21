// The year's claims in the order that they're replayed, and the items of the selected one.
import extra/term_ui as ui
import extra/term_ui { TableColumn }
import ../app { App }
import ../form
import ../money
import ./parts { number_column }

// The keys to edit and delete act on the panel that has the focus.
pub fn show(edit state: App) {
  ui.panel("Claims, earliest first", height: :fill, () => claim_table(edit state))
  ui.panel(items_title(state), height: :fill, () => item_table(edit state))
  keep_focus(edit state)
  if ui.is_pressed(:char('n'), help: "new claim") {
    state.open(form.for_new_claim(state.books.year))
  }

  books = state.books
  settled = books.settled.get(state.claim_row) else return
  if ui.is_pressed(:char('a'), help: "add item") { state.open(form.for_new_item(settled.claim)) }
  if ui.is_pressed(:enter, help: "steps") { state.start_stepping() }
}

// While a form is open, neither table has the focus.
fn keep_focus(edit state: App) {
  ui.autofocus(if state.is_on_items { "items" } else { "claims" })
  if ui.has_focus("items") { state.is_on_items = true }
  if ui.has_focus("claims") { state.is_on_items = false }
}

fn claim_table(edit state: App) {
  books = state.books
  if books.settled.is_empty() {
    return ui.text("There are no claims yet. Press n to enter one.", style: parts.muted)
  }

  columns = [
    number_column("No."),
    TableColumn { title: "Date", width: :fixed(10) },
    TableColumn { title: "Claim", width: :weighted(3) },
    TableColumn { title: "Incident", width: :weighted(2) },
    number_column("Loss"),
    number_column("Payment"),
  ]
  selected = ui.table_list(
    "claims",
    columns,
    books.settled.size,
    state.claim_row,
    (row, column) => {
      settled = books.settled[row]
      match column {
        0 => ui.label("{settled.claim.number}", align: :right)
        1 => ui.label("{settled.claim.date}")
        2 => ui.label(settled.claim.title.text)
        3 => ui.label(settled.claim.incident.text)
        4 => parts.amount(settled.claim.loss())
        else => parts.amount(settled.payment(), parts.paid)
      }
    },
  )
  state.select_claim(selected)
  totals = "The year: {money.text(books.loss())} claimed, {money.text(books.payment())} payable"
  ui.label(totals, style: parts.strong, align: :right)

  if ui.is_pressed(:char('e'), help: "edit") {
    state.open(form.for_claim(books.year.claims[selected]))
  }

  if ui.is_pressed(:char('d'), help: "delete") { state.delete_claim() }
}

fn items_title(state: App) -> Text {
  settled = state.selected() else return "Items"
  "Items of claim {settled.claim.number}"
}

fn item_table(edit state: App) {
  books = state.books
  settled = books.settled.get(state.claim_row) else return
  items = settled.claim.items
  columns = [
    TableColumn { title: "Item", width: :weighted(2) },
    TableColumn { title: "Category" },
    number_column("Age"),
    number_column("Loss"),
    number_column("Payment"),
  ]

  // An empty table stays, to keep the focus. Otherwise one d too many would delete the claim.
  height: ui.Length = if items.is_empty() { :fixed(2) } else { :fill }
  state.item_row = ui.table_list(
    "items",
    columns,
    items.size,
    state.item_row,
    height: height,
    (row, column) => {
      item = items[row]
      match column {
        0 => ui.label(item.name.text)
        1 => ui.label(item.category.text)
        2 => ui.label("{item.age}", align: :right)
        3 => parts.amount(item.loss)
        else => parts.amount(settled.paid[row], parts.paid)
      }
    },
  )

  if items.is_empty() {
    return ui.text("There are no items yet. Press a to add one.", style: parts.muted)
  }

  if ui.is_pressed(:char('e'), help: "edit") {
    state.open(form.for_item(settled.claim, state.item_row))
  }

  if ui.is_pressed(:char('d'), help: "delete") { state.delete_item() }
}
