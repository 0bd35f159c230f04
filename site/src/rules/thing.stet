// One of the things that a player builds a room from. Places and sizes are in whole units.
import ./room { FurnitureKind }

pub const grid = 10
pub const right_wall = 1280
pub const floor = 650

// How far off a balloon's second place is, and how long it takes to go there and back.
pub data Drift { across: Int, down: Int, seconds: Int }

pub type Shape =
  | cat
  | wardrobe(width: Int)
  | furniture(kind: FurnitureKind, width: Int)
  | rug(width: Int)
  | radiator
  | balloon(drift: Drift?)
  | heap(pieces: Int)

// `x` and `y` are the left end of a ledge, the middle of a balloon, or else the middle of the base.
// `on` is the place in the layout of the furniture that it stands on.
pub data Thing { shape: Shape, x: Int, y: Int, on: Size? = none }

// `stands` is true of those that stand on the floor or on furniture.
pub table Kind | plural: Str           | most: Int | stands: Bool {
  cat          | "cats"                | 1         | true
  wardrobe     | "wardrobes"           | 1         | false
  furniture    | "pieces of furniture" | 12        | false
  rug          | "rugs"                | 12        | true
  radiator     | "radiators"           | 12        | true
  balloon      | "balloons"            | 12        | false
  heap         | "heaps of foam"       | 12        | true
}

pub fn Thing.kind(self) -> Kind {
  match @shape {
    :cat => :cat
    :wardrobe(_) => :wardrobe
    :furniture(_, _) => :furniture
    :rug(_) => :rug
    :radiator => :radiator
    :balloon(_) => :balloon
    :heap(_) => :heap
  }
}

pub fn Thing.pieces(self) -> Int {
  if @shape is :heap(pieces) { pieces } else { 0 }
}

pub data Bounds { left: Int, right: Int, top: Int, bottom: Int }

// The space that it takes up, out to the nearest lines of the grid. A balloon's includes its drift.
pub fn Thing.bounds(self) -> Bounds {
  (left, right, above, below) = match @shape {
    :cat => (30, 30, 60, 0)
    :wardrobe(width) | :furniture(_, width) => (0, width, 0, grid)
    :rug(width) => (0, width, 0, 0)
    :radiator => (40, 40, 80, 0)
    :balloon(none) => (40, 40, 50, 50)
    :balloon(some(drift)) => (
      40 - min(drift.across, 0),
      40 + max(drift.across, 0),
      50 - min(drift.down, 0),
      50 + max(drift.down, 0),
    )
    :heap(pieces) => {
      // Each layer of a heap is laid from the left, so the last may not reach over the top.
      last = max(pieces - 1, 0)
      layer = last.isqrt()
      laid = pieces - layer * layer
      (layer * grid, max(layer, laid - layer) * grid, laid.clamp(layer, layer + 1) * grid, 0)
    }
  }

  Bounds { left: @x - left, right: @x + right, top: @y - above, bottom: @y + below }
}

pub fn Bounds.is_in_room(self) -> Bool {
  0 <= @left and @right <= right_wall and 0 <= @top and @bottom <= floor
}

pub fn Bounds.overlaps(self, other: Bounds) -> Bool {
  @left < other.right and other.left < @right and @top < other.bottom and other.top < @bottom
}

// Whether it's a piece of furniture that's under the whole width of `other`, at whatever height.
pub fn Thing.spans(self, other: Thing) -> Bool {
  @shape is :furniture(_, width)
    and @x <= other.bounds().left
    and other.bounds().right <= @x + width
}
