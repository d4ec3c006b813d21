// The breakdown of every payment that the last revision changed, or the last several.
import extra/term_ui as ui
import extra/tui { Style }
import ../app { App }
import ../breakdown { Breakdown, Line }
import ../changes { Pair }
import ../money { Money }
import ../wording
import ./parts { Row }

pub fn show(edit state: App) {
  count = state.history.log.size
  compared = state.compared else return ui.panel("Changes", height: :fill, () => {
    ui.text(
      "Revise a claim or a term, and every payment that changes is explained here.",
      style: parts.muted,
    )
  })

  title = if state.span == 1 {
    state.history.log[count - 1].description()
  } else {
    "The last {state.span} revisions together"
  }

  ui.panel(title, height: :fill, () => lines(compared.value))
  if ui.has_changed("compared", "{count} {state.span}") { ui.scroll_to("changes", 0) }
  if ui.is_pressed(:left, help: "more revisions") and state.span < count {
    state.compare(state.span + 1)
  }

  if ui.is_pressed(:right, help: "fewer") and state.span > 1 { state.compare(state.span - 1) }
}

fn lines(compared: Breakdown) {
  if compared.lines.is_empty() { return ui.text("No payment or reduction has changed.") }

  total = figures("The year's payments", compared.year_payment, parts.strong)
  width = cell_width(compared.lines, max(compared.year_payment.before, compared.year_payment.after))
  line_list("changes", compared.lines, width)
  ui.separator()
  outside_list(total, width)
}

// The lines scroll, under the headings of their columns.
pub fn line_list(name: Str, shown: [Line], width: Size) {
  outside_list(Row { label: "", cells: ["Before", "After", "Change"], style: parts.muted }, width)
  ui.scroll_list(name, shown.size, i => line(shown[i], width))
}

// Leaves room for the list's scroll bar, so that the columns line up.
fn outside_list(row: Row, width: Size) {
  ui.row(() => {
    ui.column(width: :fill, () => parts.row(row, width))
    ui.label(" ")
  })
}

// Any amount fits in the width of the largest one with a sign before it.
pub fn cell_width(shown: [Line], total: Money = 0) -> Size {
  var largest = total
  for each in shown {
    if each is :figures(_, amounts) | :total(_, amounts) {
      largest = max(largest, max(amounts.before.abs(), amounts.after.abs()))
    }
  }

  max(money.text(largest).size + 1, "Before".size) + 2
}

fn line(shown: Line, width: Size) {
  match shown {
    :heading(number, title) =>
      ui.label("Claim {number}: {title}", style: Style { color: :cyan, bold: true })
    :figures(label, amounts) => parts.row(figures("  {label}", amounts, parts.plain), width)
    :reason(text) => ui.column(padding: (4, 0), () => ui.text(text, style: parts.muted))
    :total(label, amounts) => {
      color = parts.by_sign(amounts.rise())
      parts.row(figures("  {label}", amounts, Style { ..color, bold: true }), width)
    }
    :balance(amount) => ui.label("  Balance now: {wording.balance(amount)}", style: parts.strong)
  }
}

fn figures(label: Str, amounts: Pair, style: Style) -> Row {
  Row {
    label,
    cells: [
      money.text(amounts.before),
      money.text(amounts.after),
      money.signed_text(amounts.rise()),
    ],
    style,
  }
}
