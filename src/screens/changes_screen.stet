// The breakdown of every payment that the last revision changed, or the last several.
import extra/term_ui as ui
import ../app { App }
import ../breakdown { Breakdown }
import ./change_table
import ./parts

pub fn show(edit state: App) {
  count = state.history.log.size
  compared = state.compared else return ui.panel("Changes", height: :fill, () => {
    ui.text(
      "Revise a claim or a term, and every payment that changes is explained here.",
      style: parts.muted,
    )
  })

  title = if state.span == 1 {
    state.history.log[count - 1].description()
  } else {
    "The last {state.span} revisions together"
  }

  ui.panel(title, height: :fill, () => lines(compared.value))
  if ui.has_changed("compared", "{count} {state.span}") { ui.scroll_to("changes", 0) }
  if ui.is_pressed(:left, help: "more revisions") and state.span < count {
    state.compare(state.span + 1)
  }

  if ui.is_pressed(:right, help: "fewer") and state.span > 1 { state.compare(state.span - 1) }
}

fn lines(compared: Breakdown) {
  if compared.lines.is_empty() { return ui.text("No payment or reduction has changed.") }

  change_table.show_with_total(
    "changes",
    compared.lines,
    "The year's payments",
    compared.year_payment,
  )
}
