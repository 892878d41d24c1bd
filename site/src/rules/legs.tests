fn ridden(take legs: Legs, power: Watts, seconds: Int) -> Legs {
  for _ in 0..seconds { legs = legs.after(min(power, legs.power_left())) }
  legs
}

// Finn's threshold is 335 W, and his reserve is 17,000 J.
test "100 W over the threshold empties Finn in 170 seconds" {
  nearly = ridden(Legs(:finn), 435, 169)
  expect nearly.reserve == 100 and not nearly.is_cracked
  expect nearly.power_left() == 435

  empty = ridden(nearly, 435, 1)
  expect empty.is_cracked and empty.power_left() == 335
}

test "a rider stays cracked until a quarter of the reserve is back" {
  empty = ridden(Legs(:finn), 435, 170)

  // At 100 W under the threshold, a quarter takes 170 × ln(4/3) seconds, which is just under 49.
  expect ridden(empty, 235, 48).is_cracked
  expect not ridden(empty, 235, 50).is_cracked

  // Even so, whatever has come back can be spent on holding a wheel.
  expect ridden(empty, 235, 1).power_left() == 435
}

test "fresh legs gain nothing from a rest" {
  expect ridden(Legs(:dario), 0, 60).percent_left() == 100
}
