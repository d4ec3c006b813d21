test "amounts are read as people type them" {
  expect read_amount("1250") == Money(1250)
  expect read_amount(" $1,250.5 ") == Money.units(125_050)
  expect read_amount(".07") == Money.units(7)
  expect read_amount("0") == Money(0)
  expect read_amount("999,999,999,999.99") == max_amount
}

test "what might be misread is refused" {
  expect read_amount(each("", ".", "$", "-5", "+5", "1e3", "1 250", "1.2.3", "twelve")) is none
  expect read_amount(each("12,50", "1.250", "0,125", "1,25,000", ",125", "1.250,00")) is none
}

test "an amount that's too large is refused" {
  expect read_amount(each("1,000,000,000,000", "99999999999999999999999")) is none
}

test "an amount reads back as it's shown" (amount: Amount) {
  expect read_amount(text(amount)) == amount
}

test "a percentage reads back as it's shown" (percent: Percent) {
  expect read_percent(percent_text(percent)) == percent
}

expect read_percent("100.01") is none
expect percent_text(12.5) == "12.5%" and percent_text(100) == "100%" and percent_text(0) == "0%"
expect signed_text(1250) == "+1,250.00" and signed_text(-125_000.01) == "-125,000.01"
expect signed_text(0) == "0.00"

test "a portion drops the fraction of a cent" {
  expect portion(0.99, 50) == 0.49
  expect portion(max_amount, 100) == max_amount
}

test "spreading loses no cent" {
  expect spread(1, [5, 5, 5]) == [0.34, 0.33, 0.33]
  expect spread(100, [0, 300, 100]) == [0, 75, 25]
  expect spread(0, [0, 0]) == [0, 0]
  expect spread(max_amount - 0.01, [max_amount - 0.01, 0.01]) == [max_amount - 0.02, 0.01]
}
