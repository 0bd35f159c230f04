// A place or a velocity in a room, with y pointing down as it does on a canvas.
pub data Vector { x: F64 = 0.0, y: F64 = 0.0 }
pub Vector is vector

pub fn Vector.new(x: F64, y: F64) -> Vector { Vector { x, y } }

pub fn Vector.length(self) -> F64 { (@x * @x + @y * @y).sqrt() }

// For claims. It doesn't call `length`, so that a slip in that can't change them too.
pub spec fn distance(a: Vector, b: Vector) -> F64 {
  ((a.x - b.x) * (a.x - b.x) + (a.y - b.y) * (a.y - b.y)).sqrt()
}

// A vector of zero has no direction, so it stays zero.
pub fn Vector.resized(self, length: F64) -> Vector {
  current = @length()
  if current == 0.0 { self } else { self * (length / current) }
}

pub fn Vector.at_most(self, length: F64) -> Vector {
  if @length() > length { @resized(length) } else { self }
}
