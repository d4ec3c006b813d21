// The frame around the screens, and the keys that work on all of them.
import extra/term_ui as ui
import ./app { App }
import ./screens/claims_screen
import ./screens/parts

// This runs again after every key, so it changes the state only inside a handler.
pub fn show(edit state: App) {
  year = state.books.year
  ui.row(gap: 2, () => {
    ui.label(year.policy.text, style: parts.strong, width: :fill)
    ui.label("year from {year.start}", style: parts.muted)
  })

  claims_screen.show(edit state)
  if ui.is_pressed(:char('q'), help: "quit") { ui.quit() }
  ui.key_help()
}
