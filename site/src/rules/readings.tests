import ./attraction { full_charge, weight_with }

expect [4000, 4005, 4100, 4105, 5000].map(weight_reading) == [40, 41, 41, 42, 50]

expect [0, 49, 50, 6322, 6350, 12_000].map(grip => grip_reading(grip, 4000))
  == [0, 0, 1, 63, 64, 120]

test "a grip that's a gram short of her weight reads below it, and one that equals it doesn't" {
  expect (grip_reading(3999, 4000), grip_reading(4000, 4000)) == (39, 40)
  expect (grip_reading(4004, 4005), grip_reading(4005, 4005)) == (40, 41)
  expect (grip_reading(4094, 4095), grip_reading(4095, 4095)) == (40, 41)
  expect (grip_reading(4099, 4100), grip_reading(4100, 4100)) == (40, 41)
}

// Her weight's reading goes up with the foam, and mustn't take her grip's up with it.
test "another piece of foam never makes her grip read higher" {
  for grams in 0..=full_charge {
    var before = grip_reading(grams, weight_with(0))
    for foam in 1..=50 {
      after = grip_reading(Attraction(grams, 0, foam).whole_grams(), weight_with(foam))
      expect after <= before
      before = after
    }
  }
}
