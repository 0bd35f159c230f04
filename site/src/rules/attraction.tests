// The law, written out again for tests to compare with.
pub fn grams_by_hand(charge: Int, gap: Int, foam: Int) -> F64 {
  F64(charge) / (1.0 + F64(gap) / 70.0).pow(2.0) / (1.0 + F64(foam) / 20.0)
}

test "the law gives the figures that were worked out by hand" {
  expect Attraction(12_000, 0, 0).whole_grams() == 12_000
  expect Attraction(12_000, 70, 0).whole_grams() == 3000
  expect Attraction(12_000, 0, 20).whole_grams() == 6000
  expect Attraction(6000, 140, 10).whole_grams() == 444
  expect weight_with(30) == 4150
}

test "a gap is measured between edges, from touching to right across the room" {
  expect gap_between(Vector(100.0, 100.0), Vector(130.0, 140.0), 72.0) == 0
  expect gap_between(Vector(100.0, 100.0), Vector(400.0, 500.0), 72.5) == 427
  expect gap_between(Vector(0.0, 650.0), Vector(1280.0, 0.0), 0.0) == 1435
}

test "37 pieces of foam are the most that a full charge can carry" {
  expect Attraction(full_charge, 0, 37).whole_grams() >= weight_with(37)
  expect Attraction(full_charge, 0, 38).whole_grams() < weight_with(38)
}

test "the float that moves things weakens with every step of distance and every piece" {
  charge = each(1, 4321, full_charge)
  for gap in 0..1500 {
    for foam in 0..150 {
      here = Attraction(charge, gap, foam).grams()
      expect Attraction(charge, gap + 1, foam).grams() < here
      expect Attraction(charge, gap, foam + 1).grams() < here
    }
  }
}
