// Names that people type. Categories and incidents are matched by name, so a stray capital, accent,
// space, apostrophe, hyphen or invisible character mustn't make a second incident, which would bear
// a second deductible.
import unicode

// The text is kept as it was typed, for showing and saving. So `==` says whether two names were
// typed alike, and `matches` says whether they're the same name.
pub type Name { pub readonly text: Text, key: Text }

pub fn Name.matches(self, other: Name) -> Bool { @key == other.key }

// Two names match just when this is equal. It's for sets of names, and for claims.
pub fn Name.match_key(self) -> Str { @key }

pub Name is Shown {
  fn text(self) -> Text { @text }
}

pub Name is FromText {
  misfit = "must be a name"

  // Returns none for a blank name, or one with a character that a terminal would act on.
  fn read(typed: Str) -> Name? {
    var spaced = ""
    for char in typed.chars {
      if not char.is_space() and char.is_unsafe_to_print() { return none }
      spaced.push_char(if char.is_space() { ' ' } else { char })
    }

    text = spaced.words().list().join(" ")
    if text.is_empty() { return none }
    Name { key: without_accents(without_punctuation(folded(text))), text }
  }
}

// Drops capitals, extra spaces and invisible characters, which is the first step to a key. The
// invisible ones come with pasted text, and stay in a name's text, since some scripts need them.
fn folded(text: Str) -> Text {
  var visible = ""
  for char in text.chars {
    if not unicode.is_default_ignorable(char) { visible.push_char(char) }
  }

  unicode.name_key(visible.words().list().join(" "))
}

// A dash or a stop leaves a space, so that Unit 1-12 isn't taken for Unit 11-2. A name that has
// nothing else keeps its punctuation.
fn without_punctuation(key: Str) -> Text {
  var rest = ""
  for char in key.chars {
    if char is '\'' | '‘' | '’' | 'ʼ' { continue }
    rest.push_char(if char is '.' | ',' or is_dash(char) { ' ' } else { char })
  }

  // What was taken out can leave spaces together or at an end, as in "St. Jude", so fold it again.
  if rest == key or rest.is_blank() { key } else { folded(rest) }
}

// Unicode files the minus signs and the swung dash apart from its other dashes.
fn is_dash(char: Char) -> Bool {
  unicode.category(char) == :dash_punctuation or char is '−' | '⁻' | '₋' | '⁓'
}

// Drops the marks on Latin and Greek letters, and makes ı an i. In a key, İ is already an i with a
// mark, and an iota under a Greek letter is already a letter of its own.
fn without_accents(key: Str) -> Text {
  var bare = "", is_latin_or_greek = false
  for char in unicode.nfd(key).chars {
    if unicode.category(char) is :nonspacing_mark | :spacing_mark | :enclosing_mark {
      if is_latin_or_greek { continue }
    } else {
      is_latin_or_greek = unicode.is_letter(char) and unicode.script(char) is :latin | :greek
    }

    bare.push_char(if char == 'ı' { 'i' } else { char })
  }

  bare
}
