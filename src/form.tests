import ./example
import ./model { SmallTerm }
import ./samples { day, named }

fn shop() -> Year { example.flooded_shop().year }

// Returns the example year, after the form is filled in with these texts.
fn submitted(take form: Form, texts: [(Field, Str)]) -> Year {
  for (field, text) in texts { form.texts[field] = text }
  var revised = shop()
  _ = form.revise(example.flooded_shop(), edit revised)
  revised
}

fn refused_field(form: Form, texts: [(Field, Str)]) -> Field? {
  _ = submitted(form, texts) catch invalid { return invalid.field }
  none
}

test "a new claim gets the next number" {
  revised = submitted(for_new_claim(shop()), [
    (:title, "Sign"),
    (:date, " 2026-11-03"),
    (:incident, "Gale"),
  ])
  expect revised.claims.last()
    == Claim { number: 6, title: named("Sign"), date: day("2026-11-03"), incident: named("Gale") }
  expect revised.last_claim_number == 6
}

test "a new item goes at the end of its claim, and needs no age" {
  revised = submitted(for_new_item(shop().claim(2)), [
    (:item, "Door"),
    (:category, "building"),
    (:loss, "1,200.5"),
  ])
  expect revised.claim(2).items.size == 4
  expect revised.claim(2).items[3]
    == Item { name: named("Door"), category: named("building"), loss: 1200.50 }
}

test "a claim's or an item's form changes nothing unless it's edited" {
  for filed in shop().claims {
    expect submitted(for_claim(filed), []) == shop()
    for at in 0..filed.items.size { expect submitted(for_item(filed, at), []) == shop() }
  }
}

test "a mistake in a claim is reported at its field" {
  (field, text) = each(
    (Field.title, " "),
    (Field.date, "2026-02-30"),
    (Field.date, "2025-12-31"),
    (Field.incident, ""),
  )
  expect refused_field(for_claim(shop().claim(1)), [(field, text)]) == field
}

test "a mistake in an item is reported at its field" {
  (field, text) = each(
    (Field.category, ""),
    (Field.loss, ""),
    (Field.loss, "-1"),
    (Field.age, "2.5"),
    (Field.age, "65536"),
  )
  expect refused_field(for_item(shop().claim(1), 0), [(field, text)]) == field
}

test "a term's form gives back the term that it was opened on" (small: SmallTerm, is_named: Bool) {
  var term = copy model.real_terms([small])[0]
  if is_named { term.name = named("Clause 4") }
  expect submitted(for_term(term), []).terms[0] == term
}

test "a term's form gives back any amount or percentage that it was opened on" (rule: Rule) {
  term = samples.term(1, rule)
  expect submitted(for_term(term), []).terms[0] == term
}

test "a new term comes last, and wear can take everything unless it has a most" {
  revised = submitted(Form { ..for_new_term(shop()), term_kind: :wear }, [(:yearly, "12.5%")])
  expect revised.terms[7] == samples.term(8, :wear(Wear { yearly: 12.5, at_most: 100 }))
}

expect refused_field(for_new_term(shop()), []) == :amount
expect refused_field(for_term(shop().terms[1]), [(:at_most, "101")]) == :at_most
expect refused_field(for_policy(shop()), [(:start, "1 Jan")]) == :start

test "a cheque that's held is refused in the words that `i` gives, and no field is blamed" {
  books = samples.revised_year()
  (number, said) = each(
    (1, "A payout of 3,600.00 on 1 claim for Burst pipe isn't possible"),
    (2, "No payout is possible, as no claim for Break-in is owed."),
  )
  var revised = copy books.year
  _ = for_cheque(number, day("2026-12-02")).revise(books, edit revised) catch invalid {
    expect invalid.field is none and invalid.text().starts_with(said) and revised == books.year
    return
  }

  panic("it was recorded")
}
