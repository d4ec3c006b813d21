// Names that people type. Categories and incidents are matched by name, so a stray capital or
// space mustn't make a second incident, which would bear a second deductible.
import unicode

// Two names are the same if their keys are. The text is kept as it was typed, for showing.
pub type Name { pub readonly text: Text, pub readonly key: Text }

pub Name is Shown {
  fn text(self) -> Text { @text }
}

pub Name is FromText {
  misfit = "must be a name"

  // Returns none for a blank name, or one with a character that a terminal would act on.
  fn read(typed: Str) -> Name? {
    var spaced = ""
    for char in typed.chars {
      if not char.is_space() and char.is_unsafe_to_print() { return none }
      spaced.push_char(if char.is_space() { ' ' } else { char })
    }

    text = spaced.words().list().join(" ")
    if text.is_empty() { return none }
    Name { key: unicode.name_key(text), text }
  }
}
