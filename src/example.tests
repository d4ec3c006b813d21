test "the flooded shop's payments match a separate calculation" {
  expect flooded_shop().settled.map(settled => settled.payment())
    == [11581.20, 666.00, 0.00, 34105.74, 718.20]
}

test "the example's coinsurance is a tenth of what comes to it" {
  books = flooded_shop()
  expect books.settled[1].steps[4].cuts == [54.82, 0, 19.18]
  expect books.settled.map(settled => settled.steps[4].removed())
    == [1286.80, 74.00, 0, 5328.75, 389.80]
  expect books.payment() == 47_071.14
}

expect flooded_shop().year.entries.is_empty()
