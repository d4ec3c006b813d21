import ../desk { after, down }

test "the terms are listed in order, with what each removed in the year" {
  expect after("3").contains(
    "3 Wear on equipment equipment 15% a year, up to 75% 2,430.00 "
      + "4 Deductible all first 2,500.00 per incident 7,500.00"
  )
}

test "a shared ceiling is shown running down" {
  screen = after("3" + down.repeat(5))
  expect screen.contains("1. Wet stockroom (Burst pipe) 10,550.29 0.00 19,449.71")
  expect screen.contains("4. Flooded shop floor (River flood) 33,302.72 -13,853.01 0.00")
}

expect not after("3").contains("Room left")
