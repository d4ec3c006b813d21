// The table of amounts before and after, which screens 4 and 5 both show.
import extra/term_ui as ui
import extra/tui { Style }
import ../breakdown { Line }
import ../changes { Pair }
import ../money { Money }
import ../wording
import ./parts { Row }

pub fn show(name: Str, lines: [Line]) { scrolling(name, lines, column_width(lines)) }

// The same, with a total that stays in view below the lines.
pub fn show_with_total(name: Str, lines: [Line], label: Str, total: Pair) {
  width = column_width(lines, max(total.before, total.after))
  scrolling(name, lines, width)
  ui.separator()
  outside_list(figures(label, total, parts.strong), width)
}

// The lines scroll, under the headings of their columns.
fn scrolling(name: Str, shown: [Line], width: Size) {
  outside_list(Row { label: "", cells: ["Before", "After", "Change"], style: parts.muted }, width)
  ui.scroll_list(name, shown.size, i => line(shown[i], width))
}

// Leaves room for the list's scroll bar, so that the columns line up.
fn outside_list(row: Row, width: Size) {
  ui.row(() => {
    ui.column(width: :fill, () => parts.row(row, width))
    ui.label(" ")
  })
}

// Any amount fits in the width of the largest one with a sign before it.
fn column_width(shown: [Line], total: Money = 0) -> Size {
  var largest = total
  for each in shown {
    if each is :figures(_, amounts) | :total(_, amounts) {
      largest = max(largest, max(amounts.before.abs(), amounts.after.abs()))
    }
  }

  max(money.text(largest).size + 1, "Before".size) + 2
}

fn line(shown: Line, width: Size) {
  match shown {
    :heading(number, title) =>
      ui.label("Claim {number}: {title}", style: Style { color: :cyan, bold: true })
    :figures(label, amounts) => parts.row(figures("  {label}", amounts, parts.plain), width)
    :reason(text) => ui.column(padding: (4, 0), () => ui.text(text, style: parts.muted))
    :total(label, amounts) => {
      color = parts.by_sign(amounts.rise())
      parts.row(figures("  {label}", amounts, Style { ..color, bold: true }), width)
    }
    :balance(amount) => ui.label("  Balance now: {wording.balance(amount)}", style: parts.strong)
  }
}

fn figures(label: Str, amounts: Pair, style: Style) -> Row {
  Row {
    label,
    cells: [
      money.text(amounts.before),
      money.text(amounts.after),
      money.signed_text(amounts.rise()),
    ],
    style,
  }
}
