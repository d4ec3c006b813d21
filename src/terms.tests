import ./samples { ceiling, deductible, item, term }

// These let other tests make a term as an older file may have it, and let the models read one
// without going through the code that they check.
pub fn with_saved_category(stated: Term, take category: Name?) -> Term {
  Term { ..stated, category }
}

pub fn saved_category(stated: Term) -> read Name? { stated.category }

// The items are 0, 3 and 20 years old.
fn cuts_of(rule: Rule, used: Money = 0) -> List<Money> {
  items = [item("stock", 600), item("stock", 300, age: 3), item("stock", 100, age: 20)]
  rule.cuts(items, [600, 300, 100], used)
}

test "wear grows with age, up to its most" {
  expect cuts_of(:wear(Wear { yearly: 12.5, at_most: 60 })) == [0, 112.50, 60]
  expect Wear { yearly: 100, at_most: 100 }.at_age(65_535) == 100
}

test "a deductible is spread over the items, and only what's left of it is taken" {
  expect cuts_of(deductible(200, :claim)) == [120, 60, 20]
  expect cuts_of(deductible(200, :incident), used: 150) == [30, 15, 5]
  expect cuts_of(deductible(200, :incident), used: 200) == [0, 0, 0]
  expect cuts_of(deductible(5000, :year)) == [600, 300, 100]
}

test "a ceiling removes what's over the room that's left" {
  expect cuts_of(ceiling(1000, :claim)) == [0, 0, 0]
  expect cuts_of(ceiling(999.99, :claim)) == [0.01, 0, 0]
  expect cuts_of(ceiling(1000, :year), used: 500) == [300, 150, 50]
  expect cuts_of(ceiling(1000, :year), used: 1000) == [600, 300, 100]
}

test "a term that's per item looks at each by itself" {
  expect cuts_of(deductible(250, :item)) == [250, 250, 100]
  expect cuts_of(ceiling(250, :item)) == [350, 50, 0]
}

expect cuts_of(:coinsurance(10)) == [60, 30, 10]
expect cuts_of(:exclusion) == [600, 300, 100]

test "a term applies to its category however that's typed, or else to everything" {
  expect term(1, :exclusion, "Stock").applies_to(item("STOCK", 1))
  expect not term(1, :exclusion, "stock").applies_to(item("cash", 1))
  expect term(1, :exclusion).applies_to(item("cash", 1))
}
