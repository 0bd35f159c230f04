// A place or a velocity in a room, with y pointing down as it does on a canvas.
pub data Vector { x: F64 = 0.0, y: F64 = 0.0 }
pub Vector is vector

pub fn Vector.new(x: F64, y: F64) -> Vector { Vector { x, y } }

pub fn Vector.squared_length(self) -> F64 { @x * @x + @y * @y }
pub fn Vector.length(self) -> F64 { @squared_length().sqrt() }

// A vector of zero has no direction, so it stays zero.
pub fn Vector.resized(self, length: F64) -> Vector {
  current = @length()
  if current == 0.0 { self } else { self * (length / current) }
}

pub fn Vector.at_most(self, length: F64) -> Vector {
  if @length() > length { @resized(length) } else { self }
}

// The rest is for claims. These don't call `length`, so that a slip in that can't change them too.
pub spec fn squared_distance(a: Vector, b: Vector) -> F64 {
  (a.x - b.x) * (a.x - b.x) + (a.y - b.y) * (a.y - b.y)
}

pub spec fn distance(a: Vector, b: Vector) -> F64 { squared_distance(a, b).sqrt() }

// Anywhere in or near a room, which is all that the proofs about rounding have to cover.
pub spec fn is_modest(point: Vector) -> Bool { point.x.abs() <= 2000.0 and point.y.abs() <= 2000.0 }

pub spec fn is_on_the_way(from: F64, stop: F64, to: F64) -> Bool {
  from <= stop <= to or to <= stop <= from
}

// Rounding never makes a point that's nearer on both axes seem further off.
pub proof fn nearer_on_both_axes(from: Vector, near: Vector, far: Vector) {
  spec is_nearer = is_on_the_way(from.x, near.x, far.x) and is_on_the_way(from.y, near.y, far.y)
  claim if is_modest(from) and is_modest(far) and is_nearer {
    squared_distance(from, near) <= squared_distance(from, far)
  }

  if is_modest(from) and is_modest(far) and is_nearer {
    nearer_on_one_axis(from.x, near.x, far.x)
    nearer_on_one_axis(from.y, near.y, far.y)
    prove squared_distance(from, near) <= squared_distance(from, Vector { x: far.x, y: near.y })
  }
}

proof fn nearer_on_one_axis(from: F64, near: F64, far: F64) {
  require from.abs() <= 2000.0 and far.abs() <= 2000.0 and is_on_the_way(from, near, far)
  claim 0.0 <= (from - near) * (from - near) <= (from - far) * (from - far) <= 1e8
}
