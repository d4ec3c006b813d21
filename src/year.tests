import ./books { Books }
import ./example
import ./model { SmallClaim, SmallTerm, WideClaim, WideTerm }
import ./samples { day, entry, example_with, named }

pub fn year_of(filed: [Claim], start: Str = "2026-01-01") -> Year {
  var year = Year { policy: named("Shop"), start: day(start) }
  for each in filed { year.put_claim(each) }
  year
}

test "a year ends the day before its anniversary" {
  spring = year_of([], start: "2026-04-06")
  expect spring.has_day(day(each("2026-04-06", "2026-12-31", "2027-04-05")))
  expect not spring.has_day(day(each("2026-04-05", "2027-04-06", "2062-05-01")))
  leap = year_of([], start: "2028-02-29")
  expect leap.has_day(day("2029-02-28")) and not leap.has_day(day("2029-03-01"))
  expect year_of([], start: "0000-01-01").has_day(day("0000-01-01"))
  expect year_of([], start: "9999-06-01").has_day(day("9999-12-31"))
}

test "a file with a value that can't be right is refused" {
  (from, to) = each(
    ("14000", "-14000"),
    ("14000", "14000.005"),
    (`"coinsurance": 10`, `"coinsurance": 101`),
    ("Burst pipe", " "),
    (`"age"`, `"aeg"`),
  )
  expect Books.from_json(example.json_file.replace(from, to)) fails json.Error { .. }
}

test "a year reads back as it was saved" (policy: List<SmallTerm>, filed: List<SmallClaim>) {
  year = Books.of(model.real_year(policy, filed)).year
  expect Books.from_json(year.to_json()).year == year
}

test "a year with any amounts and percentages reads back as it was saved" (
  policy: List<WideTerm>,
  filed: List<WideClaim>,
) {
  year = Books.of(model.wide_year(policy, filed)).year
  expect Books.from_json(year.to_json()).year == year
}

test "a saved year's names are matched without their punctuation, and saved again with it" {
  saved =
    example.json_file.replace(`14", "incident": "River flood`, `14", "incident": "River-flood.`)
  books = Books.from_json(saved)
  expect books.settled.map(settled => settled.paid)
    == example.flooded_shop().settled.map(settled => settled.paid)
  expect books.year.to_json().contains(`"River-flood."`)
}

test "entries read back as they were saved, and change no payment" {
  shop = example_with([
    Entry { ..entry(4, :payout, 500), reference: named("Cheque 1042") },
    entry(4, :set_off(1), 200.01),
    entry(1, :recovery, 200.01),
  ])
  books = Books.from_json(shop.to_json())
  expect books.year == shop and books.settled == example.flooded_shop().settled
}

test "a file with an entry whose amount isn't above nothing is refused" {
  saved = example_with([entry(2, :payout, 123.45)]).to_json()
  expect Books.from_json(saved.replace("123.45", each("0", "-1"))) fails json.Error { .. }
}

test "a payout's figures read back as they were saved" {
  revised = samples.revised_year().year
  expect Books.from_json(revised.to_json()).year == revised
}
