// The dialog in which things are entered and revised.
import extra/term_ui as ui
import ../app { App }
import ../books { Books }
import ../figures
import ../form { Field, Form, TermKind }
import ../hints
import ../payouts
import ../terms { Per }
import ../wording
import ../year { Year }
import ./parts

const label_width = 14

pub fn show(edit state: App) {
  heading = state.form?.heading() else return
  books = state.books
  ui.dialog(heading, heading, width: :fixed(74), () => {
    var is_submitted = false
    if edit state.form is some(open) {
      for field in open.fields() {
        match field {
          :kind => {
            names = TermKind.all.map(kind => kind.name)
            open.term_kind = TermKind.all[choice(field, names, Int(open.term_kind))]
          }
          :per => open.per = Per.all[choice(field, Per.all.map(per => per.name), Int(open.per))]
          :to_claim => if claim_choice(edit open, books.value) { state.form_error = "" }
          else => if input(edit open, field, books.year) { is_submitted = true }
        }
      }
    }

    // This stays beside a refusal, since no field has the total.
    if state.form?.subject is some(:cheque(number)) {
      cheque = payouts.cheque_for(books.value, number)
      ui.text("This pays {wording.cheque(cheque)}.", style: parts.strong)
    }

    if state.form_error.is_empty() and state.form?.subject is some(:entry(number, kind)) {
      limit = payouts.limit(books.value, number, kind)
      ui.text(wording.limit(books.value, limit), style: parts.hint)
    } else {
      ui.text(state.form_error, style: parts.removed)
    }

    if ui.is_pressed(:enter) or is_submitted {
      if state.submit() is some(wrong) { ui.focus(wrong.name) }
    }

    if ui.is_pressed(:escape) { state.form = none }

    // `key_help` would leave out Enter, which the inputs handle themselves.
    ui.label("enter save  tab next  escape cancel{keys_of_field()}", style: parts.muted)
  })
}

fn keys_of_field() -> Str {
  match Field.all.first_where(field => ui.has_focus(field.name)) {
    some(:incident | :category | :applies_to) => "  ctrl-n known names"
    some(:kind | :per) => "  left/right choose"
    some(:to_claim) => "  up/down choose"
    else => ""
  }
}

// Returns the position of the option that's now chosen.
fn choice(field: Field, options: [Str], chosen: Size) -> Size {
  var selected = chosen
  labeled(field, () => ui.tabs(field.name, options, edit selected))
  selected
}

// Lists the claims that a set-off can go to. Returns true when another is chosen.
fn claim_choice(edit open: Form, books: Books) -> Bool {
  :entry(_, :set_off(to)) = open.subject else panic("only a set-off has this field")
  owed = payouts.owed_claims(books)
  was = owed.find(to) else panic("the year can't change while a form is open")
  var chosen = was
  labeled(:to_claim, () => {
    chosen = ui.list(Field.to_claim.name, owed.size, was, height: :at_most(5), i => {
      c = books.position(owed[i])
      ui.row(gap: 2, () => {
        ui.label("{owed[i]}. {books.year.claims[c].title}", width: :fill)
        ui.label(wording.balance(figures.account(books, c).balance))
      })
    })
  })

  if chosen != was { open.choose_claim(books, owed[chosen]) }
  chosen != was
}

// Returns true when Enter is pressed in it.
fn input(edit open: Form, field: Field, year: Year) -> Bool {
  var is_submitted = false
  labeled(field, () => {
    is_submitted = ui.text_input(
      field.name,
      edit open.texts.get_or_insert(field, ""),
      placeholder: field.placeholder,
    )
  })

  hint = hints.hint(year, open, field) else return is_submitted
  ui.row(() => {
    ui.label("", width: :fixed(label_width))
    ui.label(hint, style: parts.hint, width: :fill)
  })

  if ui.has_focus(field.name) and ui.is_pressed(:char('n'), mods: :ctrl) {
    if hints.next_name(year, field, open.typed(field)) is some(next) { open.texts[field] = next }
  }

  is_submitted
}

fn labeled(field: Field, control: fn()) {
  ui.row(() => {
    style = if ui.has_focus(field.name) { parts.strong } else { parts.plain }
    ui.label(field.label, style: style, width: :fixed(label_width))
    control()
  })
}
