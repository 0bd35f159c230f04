test "the fastest climb and the roundest are kept apart" {
  var records = Records()
  records.add(:bedroom, Finish { ticks: 900, foam: 3 })
  records.add(:bedroom, Finish { ticks: 2000, foam: 21 })
  records.add(:bedroom, Finish { ticks: 1000, foam: 4 })
  records.add(:nursery, Finish { ticks: 5, foam: 30 })
  expect records.best(:bedroom) == Best { fewest_ticks: 900, most_foam: 21 }
  expect records.first_unfinished() == :landing
}
