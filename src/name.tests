import sim
import unicode

fn key_of(typed: Str) -> Text? { Name.read(typed)?.match_key() }

test "case, spacing and how an accent was typed don't make another name" {
  expect key_of(each("café flood", " CAFÉ  Flood ", "cafe\u{301}\u{a0}flood")) == "cafe flood"
}

expect Name.read("  March \t Flood")?.text == "March Flood"
expect Name.read(each("", "  ", "\u{a0}", "a\x1b[2J")) is none

test "a name reads back as it's shown" (typed: Text) {
  if Name.read(typed) is some(name) { expect Name.read("{name}") == name }
}

test "no invisible character makes another name, wherever it is" {
  (before, after) = each(
    ("", "Café flood"),
    ("Ca", "fé flood"),
    ("Cafe", "\u{301} flood"),
    ("Café ", " flood"),
    ("Café flood ", ""),
  )
  for code in 0..=0x10ffff {
    hidden = Char.of(u32(code)) else continue
    if not unicode.is_default_ignorable(hidden) { continue }

    // One that would change the direction of the text is refused.
    expected = if hidden.is_unsafe_to_print() { none } else { key_of("Café flood") }
    expect key_of("{before}{hidden}{after}") == expected
  }
}

// With so few words, two names often have the same ones, or the same letters divided otherwise.
table Word | text: Str {
  a        | "a"
  b        | "b"
  ab       | "ab"
  one      | "1"
  eleven   | "11"
}

const apostrophes: List<Text> = ["", "'", "’", "‘", "ʼ"]
const gaps: List<Text> = [" ", "-", "‐", "‑", "–", "—", "−", ".", ",", ". ", " - ", ",\u{200b}-"]

// The words with some gap after each, and apostrophes and capitals here and there.
fn punctuated(words: [Word]) -> Text {
  var typed: Text = sim.one_of(["", "'", "- "])
  for word in words {
    for char in word.text.chars {
      typed.add(if Sim.below(2) == 0 { "{char}" } else { unicode.upper("{char}") })
      typed.add(sim.one_of(apostrophes))
    }

    typed.add(sim.one_of(gaps))
  }

  typed
}

test "two names match just when they have the same words, however they're punctuated" (
  first: Word,
  ours: List<Word>,
  theirs: List<Word>,
) {
  (one, other) = ([first] + ours, [first] + theirs)
  expect key_of(punctuated(one)) == one.map(word => word.text).join(" ")
  expect (key_of(punctuated(one)) == key_of(punctuated(other))) == (one == other)
}

test "a mark is ignored if it's an apostrophe, a space if it's a dash or a stop, and else counts" {
  dashes = unicode.property_ranges("Dash") else panic("that's a property")
  for code in 0..=0x10ffff {
    mark = Char.of(u32(code)) else continue
    if not unicode.is_punctuation_or_symbol(mark) { continue }
    is_gap = mark is '.' | ',' or dashes.chunks(2).any(range => range[0] <= code <= range[1])
    expect (key_of("a{mark}b") == key_of("a b")) == is_gap
    expect (key_of("a{mark}b") == key_of("ab")) == apostrophes.has("{mark}")
  }
}

test "a name that's all punctuation is matched by that, without its invisible characters" {
  expect key_of(each("- '", " -  '", "-\u{200b} '")) == "- '"
  expect key_of(each("-", "–", "'", "’", ".", "..")) != key_of("...")
  expect key_of("'") != key_of("’") and key_of("-") != key_of("–")
}

test "a name is shown with its punctuation" (first: Word, rest: List<Word>) {
  typed = punctuated([first] + rest)
  expect Name.read(typed)?.text == typed.words().list().join(" ")
}

// Each of these has some ways to write one letter, and no two are the same letter.
const letters: List<Text> = [
  "i I ı İ í Î i\u{307} I\u{307} ı\u{301}",
  "e E é É ê ệ Ệ e\u{302}\u{323}",
  "o O ö Ö ő",
  "ø Ø ǿ",
  "c C ç Ç",
  "q Q q\u{303}",
  "ß ẞ SS",
  "υ Υ ύ Ύ ΰ Ϋ ὗ",
  "ι Ι ί ΐ Ϊ",
  "σ ς Σ",
  "и И",
  "й Й и\u{306}",
  "і І",
  "ї Ї",
  "カ",
  "ガ カ\u{3099}",
  "क",
  "कु",
  "1",
  "１",
  "=",
  "≠",
]

fn spelled(picks: [Int]) -> Text {
  picks.map(pick => Text(sim.one_of(letters[pick].words().list()))).join("")
}

test "two names match just when they have the same letters, whatever their capitals and accents" (
  first: u8,
  rest: List<u8>,
) {
  picks = ([first] + rest).map(pick => Int(pick) % letters.size)
  at = Sim.below(picks.size)
  for letter in 0..letters.size {
    var other = copy picks
    other[at] = letter
    expect (key_of(spelled(picks)) == key_of(spelled(other))) == (picks == other)
  }
}

test "every character matches its capital and its small letter" {
  for code in 0..=0x10ffff {
    char = Char.of(u32(code)) else continue
    for cased in [unicode.upper("{char}"), unicode.lower("{char}")] {
      if cased != "{char}" { expect key_of("a{cased}") == key_of("a{char}") }
    }
  }
}

test "the marks that Unicode can separate from a character are ignored just if it's a Latin or Greek letter" {
  for code in 0..=0x10ffff {
    char = Char.of(u32(code)) else continue
    parts = unicode.nfd("{char}").char_list()
    if parts.size == 1 { continue }

    // In capitals, an iota under a letter is written beside it.
    bare = if parts.has('\u{345}') { "{parts[0]}ι" } else { "{parts[0]}" }
    is_accented = unicode.is_letter(char) and unicode.script(char) is :latin | :greek
    expect (key_of("{char}") == key_of(unicode.upper(bare))) == is_accented
  }
}
