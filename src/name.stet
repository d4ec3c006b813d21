// Names that people type. Categories and incidents are matched by name, so a stray capital, space,
// apostrophe, hyphen or invisible character mustn't make a second incident, which would bear a
// second deductible.
import unicode

// The text is kept as it was typed, for showing and saving. `key` still has its punctuation, and
// `words` is what's left without that, if it has both.
pub type Name { pub readonly text: Text, key: Text, words: Text? }

// Two names are the same if this is.
pub fn Name.match_key(self) -> Str {
  if @words is some(words) { words } else { @key }
}

pub Name is Shown {
  fn text(self) -> Text { @text }
}

pub Name is FromText {
  misfit = "must be a name"

  // Returns none for a blank name, or one with a character that a terminal would act on.
  fn read(typed: Str) -> Name? {
    var spaced = ""
    for char in typed.chars {
      if not char.is_space() and char.is_unsafe_to_print() { return none }
      spaced.push_char(if char.is_space() { ' ' } else { char })
    }

    text = spaced.words().list().join(" ")
    if text.is_empty() { return none }
    key = key_for(text)
    Name { words: without_punctuation(key), key, text }
  }
}

// Invisible characters come with pasted text. They stay in the text, which some scripts need.
fn key_for(text: Str) -> Text {
  var visible = ""
  for char in text.chars {
    if not unicode.is_default_ignorable(char) { visible.push_char(char) }
  }

  unicode.name_key(visible.words().list().join(" "))
}

// A dash or a stop leaves a space, so that Unit 1-12 isn't taken for Unit 11-2.
fn without_punctuation(key: Str) -> Text? {
  var rest = ""
  for char in key.chars {
    if char is '\'' | '‘' | '’' | 'ʼ' { continue }
    rest.push_char(if char is '.' | ',' or is_dash(char) { ' ' } else { char })
  }

  if rest == key or rest.is_blank() { none } else { key_for(rest) }
}

// Unicode files the minus signs and the swung dash apart from its other dashes.
fn is_dash(char: Char) -> Bool {
  unicode.category(char) == :dash_punctuation or char is '−' | '⁻' | '₋' | '⁓'
}
