import ./samples { ceiling, claim_for, deductible, item, term }
import ./terms { Wear }

fn flooded_shop() -> Claim {
  claim_for(1, "flood", [item("stock", 9000), item("fixtures", 4000, age: 5), item("cash", 300)])
}

test "each step takes from what the one before it left" {
  policy = [
    term(1, :exclusion, "cash"),
    term(2, :wear(Wear { yearly: 15, at_most: 80 }), "fixtures"),
    term(3, deductible(1000, :incident)),
    term(4, ceiling(5000, :year), "stock"),
  ]
  settled = settle(flooded_shop(), policy, [0, 0, 0, 0])
  expect settled.steps.map(step => step.cuts)
    == [[0, 0, 300], [0, 3000, 0], [900, 100, 0], [3100, 0, 0]]
  expect settled.paid == [5000, 900, 0] and settled.payment() == 5900
  expect settled.steps[2].used() == 1000 and settled.steps[3].used() == 5000
}

test "the order of the terms matters" {
  (first, cap) = (term(1, deductible(1000, :claim)), term(2, ceiling(5000, :claim)))
  expect settle(flooded_shop(), [first, cap], [0, 0]).payment() == 5000
  expect settle(flooded_shop(), [cap, first], [0, 0]).payment() == 4000
}

test "with no terms the whole loss is paid, and with no items nothing is" {
  expect settle(flooded_shop(), [], []).payment() == 13_300
  expect settle(claim_for(1, "flood", []), [term(1, deductible(1000, :claim))], [0]).payment() == 0
}

test "coinsurance is rounded once for the claim, and not for each item" {
  filed = claim_for(1, "flood", [item("stock", 0.05), item("stock", 0.05), item("stock", 0.09)])
  settled = settle(filed, [term(1, :coinsurance(10))], [0])
  expect settled.steps[0].cuts == [0, 0, 0.01] and settled.payment() == 0.18
}
