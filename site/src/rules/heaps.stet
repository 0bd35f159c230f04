// Foam piles up as sand does. The room is ruled into cells, and a piece at rest fills one of them.
import ./room { Room, room_width }
import ./vector { Vector }

pub const cell_size = 10.0
const columns = (room_width / cell_size).to_int_clamped()

// What a falling piece finds beneath it. A direction is -1 for left and 1 for right. A piece
// that's squeezed is buried, with the ceiling just above it.
pub type Footing = air | firm | slope(direction: F64) | buried | squeezed(direction: F64)

pub type Heaps { filled: Set<Int> = Set() }

pub fn Heaps.new() -> Heaps { Heaps {} }

pub fn Heaps.fill(edit self, point: Vector) { @filled.add(cell_number(point)) }

pub fn Heaps.footing(self, point: Vector, room: Room) -> Footing {
  if @is_filled(point) {
    return if point.y < cell_size { @along_ceiling(point) } else { :buried }
  }

  if point.y < cell_middle(point).y or not @supports(point, room) { return :air }
  if is_on_ledge(point, room) { return :firm }

  // It rolls off the nearer side first, so that heaps grow evenly.
  nearer = if point.x < cell_middle(point).x { -1.0 } else { 1.0 }
  for direction in [nearer, -nearer] {
    // A piece on the end of a ledge has nothing below it, but is still in the way.
    is_blocked = @is_filled(point + Vector(direction, 0.0) * cell_size)
    if not is_blocked and not @is_filled(point + Vector(direction, 1.0) * cell_size) {
      return :slope(direction)
    }
  }

  :firm
}

// The way to the nearest gap. If there's none from wall to wall, it has to share its cell.
fn Heaps.along_ceiling(self, point: Vector) -> Footing {
  for cells in 1..columns {
    for direction in [-1.0, 1.0] {
      across = direction * F64(cells) * cell_size
      if not @is_filled(point + Vector(across, 0.0)) { return :squeezed(direction) }
    }
  }

  :firm
}

pub fn Heaps.supports(self, point: Vector, room: Room) -> Bool {
  @is_filled(point + Vector(0.0, cell_size)) or is_on_ledge(point, room)
}

// The walls count as filled, so that a heap can lean on one.
pub fn Heaps.is_filled(self, point: Vector) -> Bool {
  point.x < 0.0 or point.x >= room_width or @filled.has(cell_number(point))
}

fn is_on_ledge(point: Vector, room: Room) -> Bool {
  middle = cell_middle(point)
  bottom = middle.y + cell_size / 2.0
  room.landing(middle.x, bottom, bottom) is not none
}

pub fn cell_middle(point: Vector) -> Vector {
  Vector((point.x / cell_size).floor() + 0.5, (point.y / cell_size).floor() + 0.5) * cell_size
}

// A row has far fewer than 1,000 cells.
fn cell_number(point: Vector) -> Int {
  row = (point.y / cell_size).floor().to_int_clamped(0, 999)
  column = (point.x / cell_size).floor().to_int_clamped(0, 999)
  row * 1000 + column
}

// Where a piece lies in a tidy pyramid, each layer of which covers the one before.
pub fn place_in_heap(foot: Vector, index: Size) -> Vector {
  layer = index.isqrt()
  column = index - layer * layer - layer
  row = layer - column.abs()
  cell_middle(foot + Vector(F64(column), -F64(row) - 0.5) * cell_size)
}
