// Styles and pieces that several screens use.
import extra/term_ui as ui
import extra/tui { Style }
import ../money { Money }

pub const plain = Style {}
pub const strong = Style { bold: true }
pub const muted = Style { dim: true }
pub const hint = Style { color: :cyan }
pub const paid = Style { color: :green }
pub const removed = Style { color: :red }

pub fn by_sign(value: Money) -> Style {
  if value < 0 { removed } else if value > 0 { paid } else { plain }
}

// A column of amounts is as wide as the widest, so that no digit is cut off.
pub fn number_column(title: Str) -> ui.TableColumn {
  ui.TableColumn { title, width: :fit, align: :right }
}

pub fn amount(value: Money, style: Style = plain) {
  ui.label(" " + money.text(value), style: style, align: :right)
}

// A label with amounts beside it, for tables that are mixed with prose.
pub data Row { label: Text, cells: List<Text>, style: Style = plain }

pub fn row(content: Row, cell_width: Size) {
  ui.row(style: content.style, () => {
    ui.label(content.label, width: :fill)
    for cell in content.cells { ui.label(cell, align: :right, width: :fixed(cell_width)) }
  })
}

// The width that fits every cell of these rows, with a gap before it.
pub fn cell_width(rows: [Row]) -> Size {
  var widest: Size = 0
  for each in rows {
    for cell in each.cells { widest = max(widest, cell.size) }
  }

  widest + 2
}
