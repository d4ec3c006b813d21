import ./samples { ceiling, claim_for, item, term }
import ./year { year_of }

test "claims are replayed by date, and on one day by number" {
  var year = year_of([
    claim_for(3, "c", [item("stock", 60)], "2026-03-01"),
    claim_for(1, "a", [item("stock", 60)], "2026-11-01"),
    claim_for(2, "b", [item("stock", 60)], "2026-03-01"),
  ])
  year.put_term(term(1, ceiling(100, :year)))
  expect Books.of(year).settled.map(settled => (settled.claim.number, settled.payment()))
    == [(2, 60), (3, 40), (1, 0)]
}
