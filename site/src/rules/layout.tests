import ./heaps { place_in_heap }

test "a copy of each of the house's rooms is that very room" {
  level = Level.all[each(0..Level.all.size)]
  expect Layout.of_level(level).room() == level.room()
}

test "a new room has only the cat and a wardrobe" {
  wardrobe = Ledge { left: 1030.0, right: 1250.0, top: 350.0 }
  expect Layout.empty().room() == Room { start: Vector(200.0, 650.0), wardrobe }
}

test "a heap's bounds are just those of its pieces" {
  for pieces in 1..=200 {
    places = List.filled_by(pieces, index => place_in_heap(Vector(600.0, 650.0), index))
    (across, down) = (places.map(place => place.x), places.map(place => place.y))
    bounds = Thing { shape: :heap(pieces), x: 600, y: 650 }.bounds()
    expect across.min() == F64(bounds.left + 5) and across.max() == F64(bounds.right - 5)
    expect down.min() == F64(bounds.top + 5) and down.max() == F64(bounds.bottom - 5)
  }
}

// Saved rooms and links were judged by these sizes, so a larger one could make them unreadable.
test "the cat, a radiator and a balloon take up the space that they always have" {
  spaces = [Shape.cat, :radiator, :balloon(none)].map(shape => Thing { shape, x: 0, y: 0 }.bounds())
  expect spaces.map(it => (it.left, it.right, it.top, it.bottom))
    == [(-30, 30, -60, 0), (-40, 40, -80, 0), (-40, 40, -50, 50)]
}

const the_cat = Thing { shape: :cat, x: 200, y: 650 }
const a_shelf = Thing { shape: :furniture(:shelf, 400), x: 800, y: 350 }

// In a room whose third thing is a shelf that runs into the wardrobe, level with its top.
fn refusal_with(shape: Shape, x: Int, y: Int, on: Size?) -> Refusal? {
  refusal_of(Layout.empty().things + [a_shelf, Thing { shape, x, y, on }])
}

fn drifting(across: Int, down: Int, seconds: Int) -> Shape {
  :balloon(Drift { across, down, seconds })
}

test refusal_with {
  :cat, 400, 650, none                           => :too_many(:cat)
  :rug(1280), 0, 650, none                       => none
  :rug(1280), 10, 650, none                      => :outside
  :rug(0), 10, 650, none                         => :too_small
  :rug(105), 10, 650, none                       => :off_grid
  :rug(100), 10, 640, none                       => :unsupported
  :rug(230), 800, 350, 2                         => none
  :rug(240), 800, 350, 2                         => :on_wardrobe
  :rug(230), 790, 350, 2                         => :unsupported
  :rug(100), 800, 360, 2                         => :unsupported
  :rug(100), 800, 350, 9                         => :unsupported
  :rug(100), 1050, 350, 1                        => :on_wardrobe
  :radiator, 40, 650, none                       => none
  :radiator, 30, 650, none                       => :outside
  :radiator, Int.max_value(), 650, none          => :outside
  :heap(200), 600, 650, none                     => none
  :heap(201), 600, 650, none                     => :too_much_foam
  :heap(0), 600, 650, none                       => :empty_heap
  :furniture(:boxes, 100), 600, 650, none        => :too_small
  :balloon(none), 900, 350, 2                    => :unsupported
  drifting(1200, 550, 2), 40, 50, none           => none
  drifting(1210, 550, 20), 40, 50, none          => :outside
  drifting(0, -10, 20), 40, 50, none             => :outside
  drifting(Int.min_value(), 0, 20), 40, 50, none => :outside
  drifting(15, 0, 20), 40, 50, none              => :off_grid
  drifting(10, 0, 1), 40, 50, none               => :drift_time
  drifting(10, 0, 21), 40, 50, none              => :drift_time
}

fn refusal_of_wardrobe(width: Int, x: Int, y: Int) -> Refusal? {
  refusal_of([the_cat, Thing { shape: :wardrobe(width), x, y }])
}

test refusal_of_wardrobe {
  220, 50, 450   => none
  220, 60, 450   => :wardrobe_place
  210, 1020, 170 => none
  210, 1010, 170 => :wardrobe_place
  220, 0, 460    => :wardrobe_size
  220, 0, 160    => :wardrobe_size
  600, 0, 300    => :wardrobe_size
}

expect refusal_of([the_cat]) == :needed(:wardrobe)
expect refusal_of(Layout.empty().things[1..]) == :needed(:cat)

test "any things at all can be judged, and are playable if they pass" (things: List<Thing>) {
  all = Layout.empty().things + things
  if refusal_of(all) is none { _ = Layout { paper: :attic, things: all }.room() }
}
