import ../desk { Desk, after, clear, escape, right }
import ../example
import ../money
import ../samples { claim_for, day, item, under_deductible }
import ../terms
import ./payout_keys { dated, to_flood, to_pipe }

const next_name = "\x0e"

test "a new claim leads on to its first item" {
  screen = after("nSign\t2026-11-03\tGale\r" + "Shop sign\tbuilding\t3,000\r")
  expect screen.contains("6 2026-11-03 Sign Gale 3,000.00 450.00")
  expect screen.contains("Added Shop sign in claim 6.")
}

test "a mistake keeps the dialog open, with the cursor at the mistake" {
  var at = Desk.new()
  expect at.press("aDoor\tbuilding\t12,50\t3\r").contains("Loss: Enter an amount")
  expect at.session.focused_name() == "loss"
  expect at.press(clear + "12.50\r").contains("Door building 3 12.50")
}

test "a late date is refused, with the cursor on it, unless the incident began in the year" {
  var at = Desk.new()
  expect at.press("e\t" + clear + "2062-02-09\t\r").contains("Claim 1's date, 2062-02-09, isn't in")
  expect at.state.form_error.ends_with("so that year needs a claim for the same incident.")
  expect at.session.focused_name() == "date"
  expect at.press("\t" + clear + "Break in\r1").contains("1 2062-02-09 Wet stockroom Break in")
}

test "Escape discards what was typed, and letters in a dialog aren't shortcuts" {
  var at = Desk.new()
  _ = at.press("equd2" + escape)
  expect at.state.form is none and at.state.history.log.is_empty() and not at.session.has_quit()
}

test "each form on screen 5 is headed by what it records, and a cheque's has no amount" {
  var at = Desk.new()
  expect at.press("5p").contains("New payout on claim 1")
  expect at.press(dated + "\rb").contains("New recovery on claim 1")
  _ = at.press(escape)
  expect at.press(to_flood + "i").contains("Pay out an incident")
  expect at.state.form?.fields().map(field => field.label) == ["Date", "Reference"]

  _ = at.press(dated + "\r" + to_pipe + "1\te\t\t" + clear + "18,000.00\r")
  screen = at.press("5" + to_flood + "s")
  expect screen.contains("New set-off from claim 4") and screen.contains("Amount 3,558.63")
  expect at.in_dialog("").contains("enter save tab next escape cancel up/down choose ─")
}

test "the dialog says whether an incident is one that's already known" {
  expect after("n\t\t").contains("Known: Burst pipe, Break-in, River flood")
  expect after("n\t\triver  FLOOD").contains("The same incident as claim 3, claim 4, claim 5.")
  expect after("n\t\triver flod").contains("No other claim has this incident.")
  expect after("e").contains("No other claim has this incident.")
}

test "the dialog says which terms name a category" {
  expect after("a\tStock").contains("Ceiling for stock")
  expect after("a\tstocks").contains("No term names this category.")
}

test "Ctrl-N goes round the known names" {
  expect after("n\t\t" + next_name.repeat(2)).contains("The same incident as claim 2.")
  expect after("n\t\t" + next_name.repeat(4)).contains("The same incident as claim 1.")
}

test "an incident that's pasted with a zero-width space doesn't bear a second deductible" {
  screen = after("nSign\t2026-09-16\tRiver flood\u{200b}\r" + "Sign\tbuilding\t3,000\r")
  expect screen.contains("6 2026-09-16 Sign River flood") and screen.contains(" 3,000.00 2,700.00")
}

test "an incident that's pasted with a direction mark is refused" {
  var at = Desk.new()
  expect at.press("nSign\t2026-11-01\tRiver flood\u{200e}\r")
    .contains("Incident: Enter a name, in printable characters.")
  expect at.state.form is not none and at.state.books.year == example.flooded_shop().year
}

test "a category that's pasted with a soft hyphen doesn't escape its wear" {
  expect after("a\tfix\u{ad}tures").contains("Wear on fixtures")
}

test "a category without its hyphen doesn't escape its exclusion, and stays as it was typed" {
  var at = Desk.new(Books.blank(day("2026-06-01")))
  _ = at.press("3n" + right.repeat(4) + "\tsecond-hand stock\r")
  screen = at.press("1nLeak\t2026-06-01\tLeak\r" + "Atlases\tSecond hand stock\t900\r")
  expect screen.contains("Atlases Second hand stock 0 900.00 0.00")
  expect ["second-hand stock", "Second hand stock"].all(
    typed => at.state.books.year.to_json().contains(typed)
  )
}

// Claim 1 is 4,000.00, and this enters claim 2, of 3,000.00. Returns whether its form said that
// they have the same incident, and what it pays.
fn second_claim(first: Str, second: Str) -> (Bool, money.Money) {
  var at = Desk.new(under_deductible([claim_for(1, first, [item("stock", 4000)], "2026-03-01")]))
  is_same = at.press("nRoof\t2026-03-02\t{second}").contains("The same incident as claim 1.")
  _ = at.press("\rAtlases\tstock\t3,000\r")
  (is_same, at.state.books.settled[1].payment())
}

test "an incident in capitals, or without its accents, doesn't bear a second deductible" {
  (first, second) = each(
    ("İzmir depremi", "İZMİR DEPREMİ"),
    ("İzmir flood", "izmir flood"),
    ("Kadıköy seli", "KADIKÖY SELİ"),
    ("Πλημμύρα", "ΠΛΗΜΜΥΡΑ"),
    ("Tempête", "TEMPETE"),
  )
  expect second_claim(first, second) == (true, 3000)
}

test "a stroke, a mark in another script or a digit's width makes another incident" {
  (first, second) =
    each(("Bodø", "Bodo"), ("ガス", "カス"), ("Май", "Маи"), ("台風19号", "台風１９号"))
  expect second_claim(first, second) == (false, 500)
}

test "a category in Turkish capitals doesn't escape its exclusion, and is saved as it was typed" {
  var at = Desk.new(under_deductible([claim_for(1, "Storm", [])]))
  _ = at.press("3n" + right.repeat(4) + "\tKırtasiye\r" + "1aPens\tKIRTASİYE\t4,000\r")
  books = Books.from_json(at.state.books.year.to_json())
  expect books.payment() == 0 and books.settled[0].steps.map(step => step.removed()) == [2500, 1500]
  expect terms.saved_category(books.year.terms[1])?.text == "Kırtasiye"
  expect books.year.claims[0].items[0].category.text == "KIRTASİYE"
}
