// Names that people type. Categories and incidents are matched by name, so a stray capital, space
// or invisible character mustn't make a second incident, which would bear a second deductible.
import unicode

// Two names are the same if their keys are. The text is kept as it was typed, for showing.
pub type Name { pub readonly text: Text, pub readonly key: Text }

pub Name is Shown {
  fn text(self) -> Text { @text }
}

pub Name is FromText {
  misfit = "must be a name"

  // Returns none for a blank name, or one with a character that a terminal would act on.
  fn read(typed: Str) -> Name? {
    var spaced = ""
    for char in typed.chars {
      if not char.is_space() and char.is_unsafe_to_print() { return none }
      spaced.push_char(if char.is_space() { ' ' } else { char })
    }

    text = spaced.words().list().join(" ")
    if text.is_empty() { return none }
    Name { key: key_for(text), text }
  }
}

// Invisible characters come with pasted text. They stay in the text, which some scripts need.
fn key_for(text: Str) -> Text {
  var visible = ""
  for char in text.chars {
    if not unicode.is_default_ignorable(char) { visible.push_char(char) }
  }

  unicode.name_key(visible.words().list().join(" "))
}
