import random
import ./house { Level }
import ./room { FurnitureKind }
import ./thing { Kind }

pub fn after(layout: Layout, changes: [Change]) -> Layout {
  var result = layout
  for change in changes { result = changed(result, change) }
  result
}

fn places(layout: Layout, indexes: [Int]) -> List<(Int, Int)> {
  indexes.map(index => (layout.things[index].x, layout.things[index].y))
}

// Its shelf is at 2 and its boxes at 3. The rug and the radiator on the shelf are at 5 and 6, and
// the heap on the boxes is at 11.
fn attic() -> Layout { Layout.of_level(:attic) }

test "what's on the attic's shelf rises with it, and drops past the boxes when it's removed" {
  raised = changed(attic(), :set_height(2, 260))
  expect places(raised, [2, 5, 6, 11]) == [(0, 390), (220, 390), (50, 390), (230, 600)]
  expect changed(attic(), :drag(2, 0, -50)) == raised
  expect places(changed(raised, :remove(2)), [4, 5, 10]) == [(220, 650), (50, 650), (230, 600)]
}

test "things drop to the highest that holds them, when their furniture becomes too narrow" {
  narrowed = after(attic(), [:reshape(5, :rug(80)), :reshape(2, :furniture(:shelf, 290))])
  expect places(narrowed, [5, 6]) == [(220, 600), (50, 440)]
  expect places(changed(narrowed, :drag(3, 100, 0)), [5, 11]) == [(320, 600), (330, 600)]
}

test "a shelf that passes another neither takes what's on it nor leaves its own" {
  var layout = after(attic(), [:add(:furniture(:shelf, 600)), :drag(15, -2000, 10)])
  for _ in 0..4 { layout = changed(layout, :nudge(15, 0, -10)) }
  expect places(layout, [15, 5]) == [(0, 420), (220, 440)]
  for _ in 0..4 { layout = changed(layout, :nudge(2, 0, -10)) }
  expect places(layout, [15, 5]) == [(0, 420), (220, 400)]
}

test "furniture stops when what's on it meets the ceiling" {
  expect places(changed(attic(), :drag(2, 2000, -2000)), [2, 6]) == [(810, 80), (860, 80)]
  expect changed(attic(), :set_height(2, 580)) fails Refusal.outside
}

test "a rug that grows slides along its shelf, and drops when it outgrows it" {
  expect places(changed(attic(), :reshape(5, :rug(470))), [5]) == [(0, 440)]
  expect places(changed(attic(), :reshape(5, :rug(480))), [5]) == [(220, 650)]
}

test "the keys take the cat up and down the furniture, and off its edge" {
  on_boxes = after(attic(), [:nudge(0, -430, 0), :nudge(0, 0, -10)])
  on_shelf = changed(on_boxes, :nudge(0, 0, -10))
  expect places(on_boxes, [0]) + places(on_shelf, [0]) == [(270, 600), (270, 440)]
  expect changed(on_shelf, :nudge(0, 0, -10)) fails Refusal.nothing_above
  expect changed(on_shelf, :nudge(0, 0, 10)) == on_boxes
  expect places(changed(on_boxes, :nudge(0, 10, 0)), [0]) == [(280, 650)]
}

test "the wardrobe keeps to a wall, and hops from one to the other" {
  empty = Layout.empty()
  expect places(changed(empty, :drag(1, -400, 900)), [1]) == [(1010, 450)]
  expect places(changed(empty, :drag(1, -600, -900)), [1]) == [(50, 170)]
  expect places(after(empty, [:nudge(1, -50, 0), :nudge(1, -10, 0)]), [1]) == [(50, 350)]
  expect after(empty, [:nudge(1, 50, 0), :nudge(1, 10, 0)]) fails Refusal.outside
  expect after(empty, [:set_height(1, 200), :nudge(1, 0, 10)]) fails Refusal.wardrobe_size
  expect changed(empty, :set_height(1, 490)) fails Refusal.wardrobe_size
  expect changed(empty, :remove(0)) fails Refusal.needed(:cat)
  expect changed(empty, :remove(1)) fails Refusal.needed(:wardrobe)
}

test "nothing can be put on the wardrobe, or carried there, or have it slid underneath" {
  expect changed(attic(), :drag(0, 450, -470)) fails Refusal.on_wardrobe
  expect changed(attic(), :drag(2, 810, -270)) fails Refusal.on_wardrobe
  expect changed(attic(), :drag(1, -1060, 270)) fails Refusal.on_wardrobe
}

test "a balloon stops when either of its places meets a wall" {
  nursery = Layout.of_level(:nursery)
  expect places(changed(nursery, :drag(7, 2000, -2000)), [7]) == [(710, 70)]
  expect changed(nursery, :move_drift(7, -2000, 2000)).things[7].shape
    == :balloon(Drift { across: -360, down: 350, seconds: 8 })
}

test "there can be 12 of each thing, in places of their own, and no more" {
  shape = each(Shape.furniture(:boxes, 50), :rug(50), :radiator, :balloon(none), :heap(9))
  full = after(Layout.empty(), List.filled(12, Change.add(shape)))
  expect Set.of(full.things[2..].map(thing => thing.x)).size == 12
  expect changed(full, :add(shape)) fails Refusal.too_many(_)
}

test "two heaps of 100 leave room for no more foam, and a heap stops inside the wall" {
  full = after(Layout.empty(), [:add(:heap(100)), :add(:heap(100)), :drag(3, 2000, 0)])
  expect places(full, [3]) == [(1180, 650)]
  expect changed(full, :add(:heap(1))) fails Refusal.too_much_foam
  expect changed(full, :reshape(2, :heap(101))) fails Refusal.too_much_foam
}

fn random_shape(kind: Kind, edit rng: random.Rng) -> Shape {
  width = 10 * (1 + rng.below(70))
  match kind {
    :furniture => :furniture(FurnitureKind.all[rng.below(4)], width)
    :rug => :rug(width)
    :heap => :heap(1 + rng.below(100))
    :balloon if rng.below(2) == 0 => :balloon(none)
    :balloon => :balloon(Drift { across: width - 300, down: 0, seconds: 2 + rng.below(4) })
    :cat | :wardrobe | :radiator => :radiator
  }
}

fn random_change(layout: Layout, edit rng: random.Rng) -> Change {
  index = rng.below(layout.things.size)
  thing = layout.things[index]
  (across, down) = (10 * (rng.below(161) - 80), 10 * (rng.below(81) - 40))
  match rng.below(9) {
    0 | 1 => :add(random_shape(Kind.all[2 + rng.below(5)], edit rng))
    2 => :remove(index)
    3 => :nudge(index, across, 0)
    4 => :nudge(index, 0, down)
    5 if thing.kind().most > 1 => :reshape(index, random_shape(thing.kind(), edit rng))
    6 if thing.shape is :balloon(some(_)) => :move_drift(index, 2 * across, down)
    6 if thing.kind() is :furniture | :wardrobe => :set_height(index, 300 + down)
    7 if thing.kind() is :furniture | :rug => :stretch(index, across)
    else => :drag(index, across, down)
  }
}

// A room that a player could have built.
pub fn random_layout(edit rng: random.Rng) -> Layout {
  var layout = Layout.of_level(Level.all[rng.below(6)])
  for _ in 0..rng.below(200) {
    layout = changed(layout, random_change(layout, edit rng)) catch _ { continue }
  }

  layout
}

// Where something should end up that stood at `was`, worked out from README.md's rule.
fn height_after_drop(was: Thing, things: [Thing]) -> Int {
  var height = 650
  for piece in things {
    :furniture(_, width) = piece.shape else continue
    holds = piece.x <= was.bounds().left and was.bounds().right <= piece.x + width
    if holds and was.y <= piece.y < height { height = piece.y }
  }

  height
}

test "a change moves only its own thing and what stands on that" (seed: u32) {
  var rng = random.new(seed)
  var layout = random_layout(edit rng)
  for _ in 0..100 {
    change = random_change(layout, edit rng)
    next = changed(layout, change) catch refusal {
      // These would be the fault of the change, and not of the player.
      expect refusal is not :unsupported | :off_grid
      expect not (refusal == :outside and change is :drag(_, _, _) | :move_drift(_, _, _))
      continue
    }

    index = match change {
      :add(_) => layout.things.size
      :remove(at) | :drag(at, _, _) | :nudge(at, _, _) | :move_drift(at, _, _) => at
      :stretch(at, _) | :reshape(at, _) | :set_height(at, _) => at
    }

    for at, was in layout.things {
      if at == index { continue }
      now = next.things[if change is :remove(_) and at > index { at - 1 } else { at }]
      expected = match change {
        _ if was.on != index => (was.x, was.y)
        :remove(_) | :stretch(_, _) | :reshape(_, _) => (was.x, height_after_drop(was, next.things))
        else => (was.x + next.things[index].x - layout.things[index].x, next.things[index].y)
      }

      expect (now.x, now.y) == expected and now.shape == was.shape
    }

    layout = next
  }
}
