// The dialog in which things are entered and revised.
import extra/term_ui as ui
import ../app { App }
import ../form { Field, Form, Kind }
import ../hints
import ../payouts
import ../terms { Per }
import ../wording
import ../year { Year }
import ./parts

const label_width = 14

pub fn show(edit state: App) {
  heading = state.form?.heading() else return
  books = state.books
  ui.dialog(heading, heading, width: :fixed(74), () => {
    var is_submitted = false
    if edit state.form is some(open) {
      for field in open.fields() {
        match field {
          :kind =>
            open.kind = Kind.all[choice(field, Kind.all.map(kind => kind.name), Int(open.kind))]
          :per => open.per = Per.all[choice(field, Per.all.map(per => per.name), Int(open.per))]
          else => if input(edit open, field, books.year) { is_submitted = true }
        }
      }
    }

    if state.form_error.is_empty() and state.form?.subject is some(:entry(number, kind)) {
      limit = payouts.limit(books.value, number, kind)
      ui.text(wording.limit(books.value, limit), style: parts.hint)
    } else {
      ui.text(state.form_error, style: parts.removed)
    }

    if ui.is_pressed(:enter) or is_submitted {
      if state.submit() is some(wrong) { ui.focus(wrong.name) }
    }

    if ui.is_pressed(:escape) { state.form = none }

    // `key_help` would leave out Enter, which the inputs handle themselves.
    ui.label("enter save  tab next  escape cancel{keys_of_field()}", style: parts.muted)
  })
}

fn keys_of_field() -> Str {
  match Field.all.first_where(field => ui.has_focus(field.name)) {
    some(:incident | :category | :applies_to) => "  ctrl-n known names"
    some(:kind | :per) => "  left/right choose"
    else => ""
  }
}

// Returns the position of the option that's now chosen.
fn choice(field: Field, options: [Str], chosen: Size) -> Size {
  var selected = chosen
  labeled(field, () => ui.tabs(field.name, options, edit selected))
  selected
}

// Returns true when Enter is pressed in it.
fn input(edit open: Form, field: Field, year: Year) -> Bool {
  var is_submitted = false
  labeled(field, () => {
    is_submitted = ui.text_input(
      field.name,
      edit open.texts.get_or_insert(field, ""),
      placeholder: field.placeholder,
    )
  })

  hint = hints.hint(year, open, field) else return is_submitted
  ui.row(() => {
    ui.label("", width: :fixed(label_width))
    ui.label(hint, style: parts.hint, width: :fill)
  })

  if ui.has_focus(field.name) and ui.is_pressed(:char('n'), mods: :ctrl) {
    if hints.next_name(year, field, open.typed(field)) is some(next) { open.texts[field] = next }
  }

  is_submitted
}

fn labeled(field: Field, control: fn()) {
  ui.row(() => {
    style = if ui.has_focus(field.name) { parts.strong } else { parts.plain }
    ui.label(field.label, style: style, width: :fixed(label_width))
    control()
  })
}
