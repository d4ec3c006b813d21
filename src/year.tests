import ./model { SmallClaim, SmallTerm, WideClaim, WideTerm }
import ./samples { ceiling, claim_for, day, entry, example_with, item, named, term }

fn year_of(filed: [Claim], start: Str = "2026-01-01") -> Year {
  var year = Year { policy: named("Shop"), start: day(start) }
  for each in filed { year.put_claim(each) }
  year
}

test "the flooded shop's payments match a separate calculation" {
  expect example().settled.map(settled => settled.payment())
    == [11581.20, 666.00, 0.00, 34105.74, 718.20]
}

test "claims are replayed by date, and on one day by number" {
  var year = year_of([
    claim_for(3, "c", [item("stock", 60)], "2026-03-01"),
    claim_for(1, "a", [item("stock", 60)], "2026-11-01"),
    claim_for(2, "b", [item("stock", 60)], "2026-03-01"),
  ])
  year.put_term(term(1, ceiling(100, :year)))
  expect Books.of(year).settled.map(settled => (settled.claim.number, settled.payment()))
    == [(2, 60), (3, 40), (1, 0)]
}

test "a year ends the day before its anniversary" {
  spring = year_of([], start: "2026-04-06")
  expect spring.has_day(day(each("2026-04-06", "2026-12-31", "2027-04-05")))
  expect not spring.has_day(day(each("2026-04-05", "2027-04-06", "2062-05-01")))
  leap = year_of([], start: "2028-02-29")
  expect leap.has_day(day("2029-02-28")) and not leap.has_day(day("2029-03-01"))
  expect year_of([], start: "0000-01-01").has_day(day("0000-01-01"))
  expect year_of([], start: "9999-06-01").has_day(day("9999-12-31"))
}

test "a claim from another year is refused" {
  expect Books.of(year_of([claim_for(7, "a", [], "2027-01-01")])) fails Problem.outside_year(
    7,
    _,
    _,
  )
}

test "the largest year is paid to the cent, and one cent more is refused" {
  most = claim_for(1, "a", [item("stock", money.max_amount)])
  expect Books.of(year_of([most])).payment() == money.max_amount
  expect Books.of(year_of([most, claim_for(2, "a", [item("stock", 0.01)])])) fails Problem.too_large
}

test "a file whose numbers are mixed up is refused" {
  (from, to) = each(
    (`"number": 2`, `"number": 1`),
    (`"number": 2`, `"number": 0`),
    (`"id": 2`, `"id": 8`),
    (`"last_term_id": 7`, `"last_term_id": 9223372036854775807`),
  )
  expect Books.from_json(flooded_shop.replace(from, to)) fails Problem.bad_numbers
}

test "a file with a value that can't be right is refused" {
  (from, to) = each(
    ("14000", "-14000"),
    ("14000", "14000.005"),
    (`"coinsurance": 10`, `"coinsurance": 101`),
    ("Burst pipe", " "),
    (`"age"`, `"aeg"`),
  )
  expect Books.from_json(flooded_shop.replace(from, to)) fails json.Error { .. }
}

test "a year reads back as it was saved" (policy: List<SmallTerm>, filed: List<SmallClaim>) {
  year = Books.of(model.real_year(policy, filed)).year
  expect Books.from_json(year.to_json()).year == year
}

test "a year with any amounts and percentages reads back as it was saved" (
  policy: List<WideTerm>,
  filed: List<WideClaim>,
) {
  year = Books.of(model.wide_year(policy, filed)).year
  expect Books.from_json(year.to_json()).year == year
}

test "a saved year's names are matched without their punctuation, and saved again with it" {
  saved = flooded_shop.replace(`14", "incident": "River flood`, `14", "incident": "River-flood.`)
  books = Books.from_json(saved)
  expect books.settled.map(settled => settled.paid)
    == example().settled.map(settled => settled.paid)
  expect books.year.to_json().contains(`"River-flood."`)
}

test "the example's coinsurance is a tenth of what comes to it" {
  books = example()
  expect books.settled[1].steps[4].cuts == [54.82, 0, 19.18]
  expect books.settled.map(settled => settled.steps[4].removed())
    == [1286.80, 74.00, 0, 5328.75, 389.80]
  expect books.payment() == 47_071.14
}

expect example().year.entries.is_empty()

test "entries read back as they were saved, and change no payment" {
  shop = example_with([
    Entry { ..entry(4, :payout, 500), reference: named("Cheque 1042") },
    entry(4, :set_off(1), 200.01),
    entry(1, :recovery, 200.01),
  ])
  books = Books.from_json(shop.to_json())
  expect books.year == shop and books.settled == example().settled
}

test "an entry for a claim that isn't in the year is refused" {
  stray = each(entry(6, :payout, 1), entry(1, :set_off(6), 1))
  expect Books.of(example_with([entry(1, :payout, 1), stray])) fails Problem.missing_claim(6)
}

test "a set-off from a claim to itself is refused" {
  shop = example_with([entry(1, :payout, 1), entry(1, :set_off(1), 1)])
  expect Books.of(shop) fails Problem.set_off_to_itself(1)
}

test "a paid out that's ever below nothing is refused, even if a later payout makes it up" {
  var shop = example_with([entry(2, :payout, 5), entry(2, each(:recovery, :set_off(1)), 5.01)])
  if each(true, false) { shop.entries.push(entry(2, :payout, 100)) }
  expect Books.of(shop) fails Problem.bad_paid_out(2)
}

test "the largest amount can be paid out, and one cent more is refused" {
  most = entry(2, :payout, money.max_amount)
  expect Books.of(example_with([most])).year.entries == [most]
  expect Books.of(example_with([most, entry(2, :payout, 0.01)])) fails Problem.bad_paid_out(2)
}

test "a file with an entry whose amount isn't above nothing is refused" {
  saved = example_with([entry(2, :payout, 123.45)]).to_json()
  expect Books.from_json(saved.replace("123.45", each("0", "-1"))) fails json.Error { .. }
}

test "a payout's figures read back as they were saved" {
  revised = samples.revised_year().year
  expect Books.from_json(revised.to_json()).year == revised
}

test "a payout whose figures are missing or can't be right is refused" {
  var paid = samples.paid_year().year
  edit wrong = paid.entries[1]
  var kept = copy (wrong.basis else panic("it's a payout")).value
  fault = each(0..5)
  match fault {
    0 => kept.reductions[0].removed += 666.01
    1 => kept.reductions[0].term.id = 2
    2 => kept.reductions[0].term.id = 8
    3 => wrong.kind = :recovery
    else => {}
  }

  wrong.basis = if fault == 4 { none } else { Frozen.of(kept) }
  expect Books.of(paid) fails Problem.bad_basis(2)
}
