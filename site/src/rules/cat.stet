// How the cat runs, jumps and bounces. `foam` is always the number of pieces that she wears.
import ./attraction { Pieces }
import ./room { Ledge, Room, feet_kept_in_room, is_in_room, tick }
import ./vector { Vector }

pub const gravity = 1500.0
pub const clean_radius = 24.0

const running_speed = 330.0
const ground_acceleration = 2400.0
const air_acceleration = 1100.0
const jump_speed = 620.0
const leap_speed = 690.0
const leap_speed_per_grip = 95.0
const swing_stiffness = 110.0
const swing_damping = 9.0
const reeling_speed = 360.0

// A rebound that's slower than this is just a landing.
const slowest_bounce = 130.0

// She can still jump for this long after she runs off an edge.
const grace_ticks = 10

pub table Steer | sign: F64 {
  left          | -1.0
  straight      | 0.0
  right         | 1.0
}

pub fn radius_with(foam: Pieces) -> F64 {
  claim 24.0 <= result <= 160.0

  (clean_radius * clean_radius + 24.0 * F64(foam)).sqrt()
}

// The share of her speed that she keeps when she hits something.
pub fn bounciness_with(foam: Size) -> F64 { 0.92 * F64(foam) / (F64(foam) + 14.0) }

pub data Cat {
  feet: Vector,
  velocity: Vector = Vector {},
  radius: F64 = radius_with(0),
  facing: F64 = 1.0,
  is_on_ground: Bool = true,
  ticks_to_jump: Size = grace_ticks,
}

pub fn Cat.center(self) -> Vector { @feet - Vector(0.0, @radius) }

// Static acts from here, which is her middle when she's clean. Foam doesn't move it, or a piece
// that made her rounder could gain her more in distance than it smothered.
pub fn Cat.belly(self) -> Vector { @feet - Vector(0.0, clean_radius) }

pub spec fn Cat.is_coming_down(self) -> Bool { @velocity.y >= 0.0 }

pub spec fn Cat.has_sunk(self, before: Cat, room: Room) -> Bool {
  @has_sunk_through(before, room.wardrobe)
    or any piece in room.furniture { @has_sunk_through(before, piece.ledge) }
}

// It doesn't count if she had grown too round to fit between that ledge and the ceiling.
spec fn Cat.has_sunk_through(self, before: Cat, ledge: Ledge) -> Bool {
  ledge.left <= @feet.x <= ledge.right
    and before.feet.y <= ledge.top < @feet.y
    and 2.0 * before.radius <= ledge.top
}

fn Cat.face(edit self, steer: Steer) {
  if steer != :straight { @facing = steer.sign }
}

pub fn Cat.steer(edit self, steer: Steer) {
  @face(steer)

  // In the air she keeps any extra speed, and brakes gently, so that static can bend her path.
  if not @is_on_ground and @velocity.x * steer.sign > running_speed { return }
  acceleration = match steer {
    _ if @is_on_ground => ground_acceleration
    :straight => air_acceleration / 10.0
    :left | :right => air_acceleration
  }

  most = acceleration * tick
  @velocity.x += (steer.sign * running_speed - @velocity.x).clamp(-most, most)
}

// Returns false if she has nothing to jump from. A jump adds to a bounce that has just begun.
pub fn Cat.jump(edit self) -> Bool {
  if @ticks_to_jump == 0 { return false }
  @launch(Vector(@velocity.x, -jump_speed.hypot(min(@velocity.y, 0.0))))
  true
}

// Leaps from a balloon, the way that she's steered or else facing. She has to climb out of its
// pull, so she kicks harder the more times over it holds her weight.
pub fn Cat.leap(edit self, steer: Steer, grip_to_weight: F64) {
  @face(steer)
  @launch(Vector(@facing * 0.48, -0.88) * (leap_speed + leap_speed_per_grip * grip_to_weight))
}

fn Cat.launch(edit self, velocity: Vector) {
  @velocity = velocity
  @is_on_ground = false
  @ticks_to_jump = 0
}

// Moves her by gravity and `pull` for a tick. Returns true if she bounced off a ledge.
pub fn Cat.fall(edit self, pull: Vector, foam: Size, room: Room) -> Bool {
  proved require is_in_room(@feet) and 24.0 <= @radius <= 160.0
  claim not @has_sunk(old self, room)
  claim if old @is_coming_down() and pull.y >= -gravity {
    @feet.y >= old @feet.y and (@is_coming_down() or result)
  }

  @velocity += (pull + Vector(0.0, gravity)) * tick

  from = @height_that_fits()
  @move_between_walls(bounciness_with(foam))

  top = room.landing(@feet.x, from, @feet.y) else {
    @is_on_ground = false
    @ticks_to_jump = max(@ticks_to_jump - 1, 0)
    return false
  }

  rebound = @velocity.y * bounciness_with(foam)
  @feet.y = top
  @is_on_ground = rebound < slowest_bounce
  @velocity.y = if @is_on_ground { 0.0 } else { -rebound }
  @ticks_to_jump = grace_ticks
  not @is_on_ground
}

// If she has grown too round to fit between a ledge and the ceiling, she's squeezed off it.
fn Cat.height_that_fits(self) -> F64 { max(@feet.y, 2.0 * @radius) }

fn Cat.move_between_walls(edit self, bounciness: F64) {
  wanted = @feet + @velocity * tick
  @feet = feet_kept_in_room(wanted, @radius)
  if (wanted.x - @feet.x) * @velocity.x > 0.0 { @velocity.x *= -bounciness }
  if wanted.y < @feet.y { @velocity.y = @velocity.y.abs() * bounciness }
}

// Swings her belly toward the place that's `length` below `pivot`. She never swings further out
// than that, or than she already is, so a hard landing can't tear her off a balloon. But a ledge
// stops her feet, wherever the balloon goes.
pub fn Cat.swing_under(edit self, pivot: Vector, length: F64, steer: Steer, room: Room) {
  proved require is_in_room(@feet) and 24.0 <= @radius <= 160.0
  claim not @has_sunk(old self, room)

  @face(steer)
  from = @height_that_fits()
  offset = @belly() - pivot
  stretch = Vector(steer.sign * 0.4, 1.0).resized(length) - offset
  @launch(@velocity + (stretch * swing_stiffness - @velocity * swing_damping) * tick)

  swung = (offset + @velocity * tick).at_most(max(offset.length() - reeling_speed * tick, length))
  @feet = feet_kept_in_room(pivot + swung + Vector(0.0, clean_radius), @radius)
  if room.landing(@feet.x, from, @feet.y) is some(top) {
    @feet.y = top
    @velocity.y = 0.0
  }
}
