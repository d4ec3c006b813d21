import ./changes { Pair }
import ./money { Money }
import ./samples { ceiling, day, named, paid_year }
import ./terms { Term }
import ./year { Year }

// What has changed for that claim, once the paid year has been revised.
fn after_revising(number: Int, revise: fn(edit Year)) -> List<Line> {
  var revised = paid_year().year
  revise(edit revised)
  books = Books.of(revised) catch _ { panic("it's valid") }
  lines(books, books.position(number)) else panic("it has a payout")
}

fn row(label: Str, before: Money, after: Money) -> Line { :figures(label, Pair { before, after }) }

test "a term that's renamed or moved is the same term" {
  expect after_revising(4, (edit shop) => {
    shop.terms[5].name = named("Clause 9")
    shop.terms.swap(0, 2)
  }).is_empty()

  expect after_revising(4, (edit shop) => {
    shop.terms[5] = Term.new(6, named("Clause 9"), named("stock"), ceiling(31_000, :year))
  })[..2]
    == [
      row("Clause 9", -13_853.01, -12_853.01),
      :reason("The term used to be: The policy pays at most 30,000.00 per year for stock."),
    ]
}

test "a deleted term keeps its name, and isn't taken for a new one that's just like it" {
  found = after_revising(2, (edit shop) => {
    (shop.terms[4].id, shop.terms[4].name) = (8, named("Our share"))
    shop.last_term_id = 8
  })

  expect found == [
    row("Our share", 0, -74),
    :reason("The term is new."),
    row("Coinsurance", -74, 0),
    :reason("The term was deleted."),
    :total("Payment", Pair { before: 666, after: 666 }),
  ]
}

test "an earlier claim that's deleted, redated or given another incident uses none of the term" {
  way = each(0..3)
  found = after_revising(4, (edit shop) => match way {
    0 => _ = shop.claims.remove(2)
    1 => shop.claims[2].date = day("2026-12-31")
    else => shop.claims[2].incident = named("Leak")
  })

  expect found[..2] == [
    row("Deductible", -1075, -2500),
    :reason("Ahead of this claim, claim 3 uses 1,425.00 less of it."),
  ]
}

test "the earlier claims are named even if they use as much between them as they did" {
  found = after_revising(5, (edit shop) => {
    shop.claims[0].items[0].loss = 18_000
    shop.claims[4].items[0].loss = 3200
  })

  expect found.has(
    :reason(
      "Ahead of this claim, claim 1 uses 3,558.63 more of it; claim 4 uses 3,558.63 less of it."
    )
  )
}
