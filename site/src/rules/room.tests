// A rug on the left, a radiator in the middle, and two shelves to the right of that.
pub fn sample_room() -> Room {
  Room {
    start: Vector(100.0, floor_y),
    wardrobe: Ledge { left: 1080.0, right: 1280.0, top: 230.0 },
    furniture: [
      Furniture { kind: :shelf, ledge: Ledge { left: 800.0, right: 1000.0, top: 400.0 } },
      Furniture { kind: :shelf, ledge: Ledge { left: 800.0, right: 1000.0, top: 550.0 } },
    ],
    rugs: [Ledge { left: 50.0, right: 500.0 }],
    radiators: [Radiator { foot: Vector(640.0, floor_y) }],
  }
}

test "a fall ends on the highest ledge that it crosses" {
  room = sample_room()
  expect room.landing(900.0, 0.0, 700.0) == 400.0
  expect room.landing(900.0, 401.0, 700.0) == 550.0
  expect room.landing(799.0, 0.0, 700.0) == floor_y
  expect room.landing(1100.0, 0.0, 700.0) == 230.0
  expect room.landing(900.0, 410.0, 540.0) is none
}

test "a rug counts only under her feet" {
  expect sample_room().has_rug_at(Vector(200.0, floor_y))
  expect not sample_room().has_rug_at(Vector(200.0, 600.0))
  expect not sample_room().has_rug_at(Vector(501.0, floor_y))
}

test "a radiator is touched from the side or from above" {
  room = sample_room()
  expect room.has_radiator_at(Vector(580.0, 620.0), 20.0)
  expect not room.has_radiator_at(Vector(579.0, 620.0), 20.0)
  expect room.has_radiator_at(Vector(640.0, 554.0), 20.0)
  expect not room.has_radiator_at(Vector(640.0, 553.0), 20.0)
}

test "any point is brought into the room" (x: F64, y: F64) {
  expect is_in_room(kept_in_room(Vector(x, y), 5.0))
}
