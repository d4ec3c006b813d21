fn key_of(typed: Str) -> Text? { Name.read(typed)?.key }

test "case, spacing and how an accent was typed don't make another name" {
  expect key_of(each("café flood", " CAFÉ  Flood ", "cafe\u{301}\u{a0}flood")) == "café flood"
  expect key_of("cafe flood") != key_of("café flood")
}

expect Name.read("  March \t Flood")?.text == "March Flood"
expect Name.read(each("", "  ", "\u{a0}", "a\x1b[2J")) is none

test "a name reads back as it's shown" (typed: Text) {
  if Name.read(typed) is some(name) { expect Name.read("{name}") == name }
}
