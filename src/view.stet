// The frame around the screens, and the keys that work on all of them.
import extra/term_ui as ui
import extra/tui { Style }
import ./app { App, Screen }
import ./screens/changes_screen
import ./screens/claims_screen
import ./screens/form_dialog
import ./screens/parts
import ./screens/payouts_screen
import ./screens/policy_screen
import ./screens/steps_screen

// This runs again after every key, so it changes the state only inside a handler.
pub fn show(edit state: App) {
  header(edit state)
  match state.screen {
    :claims => claims_screen.show(edit state)
    :steps => steps_screen.show(edit state)
    :policy => policy_screen.show(edit state)
    :changes => changes_screen.show(edit state)
    :payouts => payouts_screen.show(edit state)
  }

  if state.screen != :claims and ui.is_pressed(:escape) { state.go_to(:claims) }
  if state.history.can_undo() and ui.is_pressed(:char('u'), help: "undo") { state.undo() }
  if state.history.can_redo() and ui.is_pressed(:char('r'), help: "redo") { state.redo() }
  if ui.is_pressed(:char('q'), help: "quit") { ui.quit() }
  if state.unsaved is some(reason) { ui.text("Not saved: {reason}", style: warning) }
  if not state.notice.is_empty() and state.screen != :changes {
    ui.text(state.notice, style: parts.hint)
  }

  if state.form is none { ui.key_help() } else { form_dialog.show(edit state) }
}

const warning = Style { color: :red, bold: true }
const current_tab = Style { color: :cyan, bold: true, underline: true }

fn header(edit state: App) {
  // On 80 columns, the example's name and its warning only fit with the smaller gap.
  ui.row(gap: if state.is_example { 1 } else { 2 }, padding: (1, 0), () => {
    for screen in Screen.all {
      ui.row(() => {
        style = if screen == state.screen { current_tab } else { parts.plain }
        ui.label("{screen.key} {screen.title}", style: style)
        if ui.is_pressed(:char(screen.key)) or ui.is_clicked() { state.go_to(screen) }
      })
    }

    ui.label(state.books.year.policy.text, style: parts.strong, align: :right, width: :fill)
    if state.is_example { ui.label("(not saved)", style: parts.muted) }
  })
}
