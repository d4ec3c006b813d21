import unicode

fn key_of(typed: Str) -> Text? { Name.read(typed)?.key }

test "case, spacing and how an accent was typed don't make another name" {
  expect key_of(each("café flood", " CAFÉ  Flood ", "cafe\u{301}\u{a0}flood")) == "café flood"
  expect key_of("cafe flood") != key_of("café flood")
}

expect Name.read("  March \t Flood")?.text == "March Flood"
expect Name.read(each("", "  ", "\u{a0}", "a\x1b[2J")) is none

test "a name reads back as it's shown" (typed: Text) {
  if Name.read(typed) is some(name) { expect Name.read("{name}") == name }
}

test "no invisible character makes another name, wherever it is" {
  (before, after) = each(
    ("", "Café flood"),
    ("Ca", "fé flood"),
    ("Cafe", "\u{301} flood"),
    ("Café ", " flood"),
    ("Café flood ", ""),
  )
  for code in 0..=0x10ffff {
    hidden = Char.of(u32(code)) else continue
    if not unicode.is_default_ignorable(hidden) { continue }

    // One that would change the direction of the text is refused.
    expected = if hidden.is_unsafe_to_print() { none } else { key_of("Café flood") }
    expect key_of("{before}{hidden}{after}") == expected
  }
}
