expect Name.of("") is none and Name.of("  ") is none and Name.of("a") is not none
expect Name.of("🐈".repeat(30)) is not none and Name.of("a".repeat(31)) is none

test "a copy's name says that it's one, if that fits" {
  expect OwnRoom.copy_of("The Attic", Layout.empty()).name == "Copy of The Attic"
  expect OwnRoom.copy_of("ë".repeat(23), Layout.empty()).name == "ë".repeat(23)
}

test "a win on any other layout sets no record" {
  var room = OwnRoom("Den", Layout.empty())
  expect room.add_finish(Layout.of_level(:attic), Finish { ticks: 1, foam: 60 }) == NewRecords {}
  expect room.best is none
  room.add_finish(Layout.empty(), Finish { ticks: 900, foam: 3 })
  expect room.add_finish(Layout.empty(), Finish { ticks: 950, foam: 4 })
    == NewRecords { is_roundest: true }
  expect room.best_on(Layout.empty()) == Best { fewest_ticks: 900, most_foam: 4 }
  expect room.best_on(Layout.of_level(:attic)) is none
}
