import ./books { Books }
import ./example
import ./samples { claim_for, entry, example_with, item }
import ./year { year_of }

test "a claim from another year is refused" {
  expect Books.of(year_of([claim_for(7, "a", [], "2027-01-01")])) fails Problem.outside_year(
    7,
    _,
    _,
  )
}

test "the largest year is paid to the cent, and one cent more is refused" {
  most = claim_for(1, "a", [item("stock", money.max_amount)])
  expect Books.of(year_of([most])).payment() == money.max_amount
  expect Books.of(year_of([most, claim_for(2, "a", [item("stock", 0.01)])])) fails Problem.too_large
}

test "a file whose numbers are mixed up is refused" {
  (from, to) = each(
    (`"number": 2`, `"number": 1`),
    (`"number": 2`, `"number": 0`),
    (`"id": 2`, `"id": 8`),
    (`"last_term_id": 7`, `"last_term_id": 9223372036854775807`),
  )
  expect Books.from_json(example.json_file.replace(from, to)) fails Problem.bad_numbers
}

test "an entry for a claim that isn't in the year is refused" {
  stray = each(entry(6, :payout, 1), entry(1, :set_off(6), 1))
  expect Books.of(example_with([entry(1, :payout, 1), stray])) fails Problem.missing_claim(6)
}

test "a set-off from a claim to itself is refused" {
  shop = example_with([entry(1, :payout, 1), entry(1, :set_off(1), 1)])
  expect Books.of(shop) fails Problem.set_off_to_itself(1)
}

test "a paid out that's ever below nothing is refused, even if a later payout makes it up" {
  var shop = example_with([entry(2, :payout, 5), entry(2, each(:recovery, :set_off(1)), 5.01)])
  if each(true, false) { shop.entries.push(entry(2, :payout, 100)) }
  expect Books.of(shop) fails Problem.bad_paid_out(2)
}

test "the largest amount can be paid out, and one cent more is refused" {
  most = entry(2, :payout, money.max_amount)
  expect Books.of(example_with([most])).year.entries == [most]
  expect Books.of(example_with([most, entry(2, :payout, 0.01)])) fails Problem.bad_paid_out(2)
}

test "a payout whose figures are missing or can't be right is refused" {
  var paid = samples.paid_year().year
  edit wrong = paid.entries[1]
  var kept = copy (wrong.basis else panic("it's a payout")).value
  fault = each(0..5)
  match fault {
    0 => kept.reductions[0].removed += 666.01
    1 => kept.reductions[0].term.id = 2
    2 => kept.reductions[0].term.id = 8
    3 => wrong.kind = :recovery
    else => {}
  }

  wrong.basis = if fault == 4 { none } else { Frozen.of(kept) }
  expect Books.of(paid) fails Problem.bad_basis(2)
}
