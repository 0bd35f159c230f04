// The parts of a room that never move, and the units that everything else is measured in.
import ./vector { Vector, is_modest, nearer_on_both_axes, squared_distance }

// A room is built in whole units, and played in fractions of them.
pub const whole_room_width = 1280
pub const whole_floor_y = 650
pub const room_width = F64(whole_room_width)
pub const floor_y = F64(whole_floor_y)
pub const room_height = 720.0

// Time moves in fixed ticks, so a jump is the same on every screen.
pub const ticks_per_second = 120
pub const tick = 1.0 / F64(ticks_per_second)

pub fn is_in_room(point: Vector) -> Bool {
  0.0 <= point.x <= room_width and 0.0 <= point.y <= floor_y
}

// The nearest place at which something of this radius is clear of the walls, floor and ceiling.
pub fn kept_in_room(point: Vector, radius: F64) -> Vector {
  Vector(between(point.x, radius, room_width - radius), between(point.y, radius, floor_y - radius))
}

// The same, for something that's placed by its lowest point.
pub fn feet_kept_in_room(feet: Vector, radius: F64) -> Vector {
  Vector(between(feet.x, radius, room_width - radius), between(feet.y, 2.0 * radius, floor_y))
}

// Unlike `clamp`, this is in range even for a NaN.
fn between(value: F64, low: F64, high: F64) -> F64 {
  if value > high { high } else if value >= low { value } else { low }
}

// A level stretch that things land on from above, and pass through from below.
pub data Ledge { left: F64, right: F64, top: F64 = floor_y } where 0.0 <= top <= floor_y

pub fn Ledge.spans(self, x: F64) -> Bool { @left <= x <= @right }
pub fn Ledge.is_under(self, feet: Vector) -> Bool { @spans(feet.x) and @top == feet.y }
pub fn Ledge.width(self) -> F64 { @right - @left }
pub fn Ledge.corner(self) -> Vector { Vector(@left, @top) }
pub fn Ledge.middle(self) -> F64 { (@left + @right) / 2.0 }

// For claims, which mustn't share `is_under` with the code.
pub spec fn Ledge.bears(self, feet: Vector) -> Bool { @left <= feet.x <= @right and feet.y == @top }

pub type FurnitureKind = boxes | dresser | shelf | cat_tree
pub data Furniture { kind: FurnitureKind, ledge: Ledge }

pub const radiator_width = 80.0
pub const radiator_height = 76.0

// `foot` is the middle of its bottom edge.
pub data Radiator { foot: Vector } where is_in_room(foot)

spec fn Radiator.covers(self, point: Vector) -> Bool {
  @foot.x - 40.0 <= point.x <= @foot.x + 40.0 and @foot.y - 76.0 <= point.y <= @foot.y
}

// What touching means: some part of the radiator is inside the ball.
pub spec fn Radiator.overlaps(self, center: Vector, radius: F64) -> Bool {
  any point: Vector {
    @covers(point) and squared_distance(center, point) <= radius * radius
  }
}

pub fn Radiator.touches(self, center: Vector, radius: F64) -> Bool {
  claim if is_modest(center) { result == @overlaps(center, radius) }

  nearest = Vector(
    between(center.x, @foot.x - radiator_width / 2.0, @foot.x + radiator_width / 2.0),
    between(center.y, @foot.y - radiator_height, @foot.y),
  )
  prove @covers(nearest)
  prove identical((center - nearest).squared_length(), squared_distance(center, nearest))
  prove every point: Vector {
    if is_modest(center) and @covers(point) {
      squared_distance(center, nearest) <= squared_distance(center, point)
    }
  } by {
    nearer_on_both_axes(center, nearest, point)
  }

  (center - nearest).squared_length() <= radius * radius
}

// A balloon floats at `home`. In a draft it goes `drift` further and comes back, every `period`
// seconds.
pub data Mooring { home: Vector, drift: Vector = Vector {}, period: F64 = 6.0 }

// A heap of foam as the movers left it, with the middle of its base at `foot`.
pub data Spill { foot: Vector, pieces: Size }

pub data Room {
  start: Vector,
  wardrobe: Ledge,
  furniture: List<Furniture> = [],
  rugs: List<Ledge> = [],
  radiators: List<Radiator> = [],
  moorings: List<Mooring> = [],
  spills: List<Spill> = [],
} where is_in_room(start)

// The height of the first ledge that something meets as it falls at `x`, from one y to another.
pub fn Room.landing(self, x: F64, from: F64, to: F64) -> F64? {
  claim if result is some(top) { 0.0 <= top <= floor_y } else { not (to >= floor_y) }
  claim if result is some(top) and from <= floor_y { from <= top }
  claim @wardrobe.is_not_passed(x, from, result else to)
  claim every piece in @furniture { piece.ledge.is_not_passed(x, from, result else to) }

  var highest: F64? = if to >= floor_y { floor_y } else { none }
  if @wardrobe.is_crossed(x, from, to) { highest = @wardrobe.top }
  for piece in @furniture {
    if piece.ledge.is_crossed(x, from, highest else to) { highest = piece.ledge.top }
  }

  highest
}

spec fn Ledge.is_not_passed(self, x: F64, from: F64, to: F64) -> Bool {
  not (@left <= x <= @right and from <= @top < to)
}

fn Ledge.is_crossed(self, x: F64, from: F64, to: F64) -> Bool { @spans(x) and from <= @top <= to }

pub fn Room.has_rug_at(self, feet: Vector) -> Bool { @rugs.any(rug => rug.is_under(feet)) }

pub fn Room.has_radiator_at(self, center: Vector, radius: F64) -> Bool {
  @radiators.any(radiator => radiator.touches(center, radius))
}
