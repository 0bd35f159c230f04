test "the fastest climb and the roundest are kept apart" {
  var records = Records()
  records.add(:bedroom, Finish { ticks: 900, foam: 3 })
  records.add(:bedroom, Finish { ticks: 2000, foam: 21 })
  records.add(:bedroom, Finish { ticks: 1000, foam: 4 })
  records.add(:nursery, Finish { ticks: 5, foam: 30 })
  expect records.best(:bedroom) == Best { fewest_ticks: 900, most_foam: 21 }
  expect records.first_unfinished() == :landing
}

test "a record is new only if it's better as it's shown" {
  stood = Best { fewest_ticks: 707, most_foam: 9 }
  expect NewRecords(Finish { ticks: 696, foam: 9 }, stood) == NewRecords {}
  expect NewRecords(Finish { ticks: 695, foam: 8 }, stood) == NewRecords { is_fastest: true }
  expect NewRecords(Finish { ticks: 900, foam: 10 }, stood) == NewRecords { is_roundest: true }
  expect NewRecords(Finish { ticks: 900, foam: 0 }, none)
    == NewRecords { is_fastest: true, is_roundest: true }
}
