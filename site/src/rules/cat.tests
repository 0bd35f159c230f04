import ./room { floor_y, room_width, sample_room, ticks_per_second }

fn cat_at(x: F64, y: F64) -> Cat { Cat { feet: Vector(x, y) } }

// Returns the greatest height of her feet above the floor.
fn Cat.play(
  edit self,
  ticks: Int,
  steer: Steer = :straight,
  foam: Size = 0,
  is_jumping: Bool = false,
) -> F64 {
  room = sample_room()
  var highest = 0.0
  for _ in 0..ticks {
    @steer(steer)
    if is_jumping { _ = @jump() }
    _ = @fall(Vector {}, foam, room)
    highest = max(highest, floor_y - @feet.y)
  }

  highest
}

test "a clean cat jumps about 128 high, however often she tries" {
  // That's 620 squared, over twice 1,500.
  var cat = cat_at(200.0, floor_y)
  expect 124.0 < cat.play(5 * ticks_per_second, is_jumping: true) < 129.0
}

test "she jumps up through a shelf, and lands on it" {
  var cat = cat_at(900.0, floor_y)
  expect cat.jump()
  expect not cat.jump()
  _ = cat.play(ticks_per_second)
  expect cat.is_on_ground and cat.feet == Vector(900.0, 550.0)
}

test "she can jump just after running off an edge, but not much later" {
  (ticks, can_jump) = each((5, true), (15, false))
  var cat = cat_at(990.0, 400.0)
  while cat.is_on_ground { _ = cat.play(1, steer: :right) }
  _ = cat.play(ticks, steer: :right)
  expect cat.jump() == can_jump
}

test "the walls stop her" {
  var cat = cat_at(200.0, floor_y)
  _ = cat.play(2 * ticks_per_second, steer: :left)
  expect cat.feet.x == 24.0 and cat.facing == -1.0
  _ = cat.play(5 * ticks_per_second, steer: :right)
  expect cat.feet.x == room_width - 24.0
}

test "the ceiling stops her, and so does the floor when she swings under a low balloon" {
  var cat = Cat { feet: Vector(200.0, 60.0), velocity: Vector(0.0, -900.0), is_on_ground: false }
  expect cat.play(20) == floor_y - 48.0

  cat = cat_at(200.0, floor_y)
  for _ in 0..60 {
    cat.swing_under(Vector(200.0, 600.0), 64.0, :straight, sample_room())
  }

  expect cat.feet == Vector(200.0, floor_y)
}

test "each piece of foam makes her rounder and bouncier" {
  expect [0, 30, 72].map(foam => radius_with(foam)) == [24.0, 36.0, 48.0]
  for foam in 0..200 {
    expect radius_with(foam) < radius_with(foam + 1)
    expect bounciness_with(foam) < bounciness_with(foam + 1) < 1.0
  }
}

test "a ball of foam who keeps jumping bounces far higher, and comes to rest when she stops" {
  var cat = cat_at(200.0, floor_y)
  expect 250.0 < cat.play(8 * ticks_per_second, foam: 50, is_jumping: true) < 270.0
  _ = cat.play(6 * ticks_per_second, foam: 50)
  expect cat.is_on_ground and cat.velocity == Vector {}
}
