// One of the things that a player builds a room from. Places and sizes are in whole units.
import ./balloon { balloon_radius }
import ./cat { clean_radius }
import ./room { FurnitureKind, radiator_height, radiator_width, whole_floor_y, whole_room_width }

pub const grid = 10

// The space that a thing takes up is its size in play, out to the next line of the grid.
const cat_half_width = out_to_grid(clean_radius)
const radiator_half_width = out_to_grid(radiator_width / 2.0)
const radiator_full_height = out_to_grid(radiator_height)
const balloon_half_width = out_to_grid(balloon_radius)

// Her ears and a balloon's knot take a line more.
const cat_height = out_to_grid(2.0 * clean_radius) + grid
const balloon_half_height = balloon_half_width + grid

fn out_to_grid(units: F64) -> Int { (units / F64(grid)).ceil().to_int_clamped() * grid }

// How far off a balloon's second place is, and how long it takes to go there and back.
pub data Drift { across: Int, down: Int, seconds: Int }

pub type Shape =
  | cat
  | wardrobe(width: Int)
  | furniture(kind: FurnitureKind, width: Int)
  | rug(width: Int)
  | radiator
  | balloon(drift: Drift?)
  | heap(pieces: Int)

// `x` and `y` are the left end of a ledge, the middle of a balloon, or else the middle of the base.
// `on` is the place in the layout of the furniture that it stands on.
pub data Thing { shape: Shape, x: Int, y: Int, on: Size? = none }

// `stands` is true of those that stand on the floor or on furniture.
pub table Kind | plural: Str           | most: Int | stands: Bool {
  cat          | "cats"                | 1         | true
  wardrobe     | "wardrobes"           | 1         | false
  furniture    | "pieces of furniture" | 12        | false
  rug          | "rugs"                | 12        | true
  radiator     | "radiators"           | 12        | true
  balloon      | "balloons"            | 12        | false
  heap         | "heaps of foam"       | 12        | true
}

pub fn Thing.kind(self) -> Kind {
  match @shape {
    :cat => :cat
    :wardrobe(_) => :wardrobe
    :furniture(_, _) => :furniture
    :rug(_) => :rug
    :radiator => :radiator
    :balloon(_) => :balloon
    :heap(_) => :heap
  }
}

pub fn Thing.pieces(self) -> Int {
  if @shape is :heap(pieces) { pieces } else { 0 }
}

pub data Bounds { left: Int, right: Int, top: Int, bottom: Int }

// The space that it takes up. A balloon's includes its drift.
pub fn Thing.bounds(self) -> Bounds {
  (left, right, above, below) = match @shape {
    :cat => (cat_half_width, cat_half_width, cat_height, 0)
    :wardrobe(width) | :furniture(_, width) => (0, width, 0, grid)
    :rug(width) => (0, width, 0, 0)
    :radiator => (radiator_half_width, radiator_half_width, radiator_full_height, 0)
    :balloon(none) =>
      (balloon_half_width, balloon_half_width, balloon_half_height, balloon_half_height)
    :balloon(some(drift)) => (
      balloon_half_width - min(drift.across, 0),
      balloon_half_width + max(drift.across, 0),
      balloon_half_height - min(drift.down, 0),
      balloon_half_height + max(drift.down, 0),
    )
    :heap(pieces) => {
      // Each layer of a heap is laid from the left, so the last may not reach over the top.
      last = max(pieces - 1, 0)
      layer = last.isqrt()
      laid = pieces - layer * layer
      (layer * grid, max(layer, laid - layer) * grid, laid.clamp(layer, layer + 1) * grid, 0)
    }
  }

  Bounds { left: @x - left, right: @x + right, top: @y - above, bottom: @y + below }
}

pub fn Bounds.is_in_room(self) -> Bool {
  0 <= @left and @right <= whole_room_width and 0 <= @top and @bottom <= whole_floor_y
}

pub fn Bounds.overlaps(self, other: Bounds) -> Bool {
  @left < other.right and other.left < @right and @top < other.bottom and other.top < @bottom
}

// Whether it's a piece of furniture that's under the whole width of `other`, at whatever height.
pub fn Thing.spans(self, other: Thing) -> Bool {
  @shape is :furniture(_, width)
    and @x <= other.bounds().left
    and other.bounds().right <= @x + width
}
