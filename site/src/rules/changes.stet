// The changes that a player can make to a layout. Each only proposes, and the limits decide.
import ./layout {
  Layout, Refusal, furthest_from_wall, highest_wardrobe, lowest_wardrobe, refusal_of,
  refusal_of_shape,
}
import ./room { whole_floor_y, whole_room_width }
import ./thing { Bounds, Drift, Shape, Thing, grid }

// A drag goes as near as it can to where it's aimed. A nudge is a key's step, which has to get
// somewhere, so it hops to the next place that's allowed.
pub type Change =
  | add(Shape)
  | remove(index: Size)
  | drag(index: Size, across: Int, down: Int)
  | nudge(index: Size, across: Int, down: Int)
  | move_drift(index: Size, across: Int, down: Int)
  | stretch(index: Size, across: Int)
  | reshape(index: Size, shape: Shape)
  | set_height(index: Size, height: Int)

// Fails with a Refusal. A thing that's added comes last.
pub fn changed(layout: Layout, change: Change) -> Layout {
  var things = layout.things
  match change {
    :add(shape) => add(edit things, shape)
    :remove(index) => remove(edit things, index)
    :drag(index, across, down) => drag(edit things, index, across, down)
    :nudge(index, across, down) => nudge(edit things, index, across, down)
    :move_drift(index, across, down) => move_drift(edit things, index, across, down)
    :stretch(index, across) => stretch(edit things, index, across)
    :reshape(index, shape) => reshape(edit things, index, shape)
    :set_height(index, height) =>
      move_with_riders(edit things, index, 0, whole_floor_y - height - things[index].y)
  }

  if refusal_of(things) is some(refusal) { fail refusal }
  Layout { ..layout, things }
}

// It goes in the clear space that's nearest the middle, and never just behind its own double.
fn add(edit things: List<Thing>, shape: Shape) {
  if refusal_of_shape(shape) is some(refusal) { fail refusal }
  y = match shape {
    :balloon(_) => 350
    :furniture(:shelf | :cat_tree, _) => 450
    :furniture(_, _) => 550
    else => whole_floor_y
  }

  places =
    List.filled_by(whole_room_width / grid, step => inside(Thing { shape, x: step * grid, y }))
  best = places.min_by(place => {
    bounds = place.bounds()
    crowd = things.count(other => covered_by(other).overlaps(covered_by(place)))
    (things.has(place), crowd, (bounds.left + bounds.right - whole_room_width).abs())
  })

  things.push(best else panic("a room has some width"))
}

fn covered_by(thing: Thing) -> Bounds {
  bottom = if thing.kind() == :balloon { thing.bounds().bottom } else { whole_floor_y + grid }
  Bounds { ..thing.bounds(), bottom }
}

fn remove(edit things: List<Thing>, index: Size) {
  _ = things.remove(index)
  for edit thing in things {
    if thing.on is some(on) and on >= index {
      thing.on = if on == index { none } else { on - 1 }
    }
  }

  drop_what_is_loose(edit things)
}

fn drag(edit things: List<Thing>, index: Size, across: Int, down: Int) {
  thing = copy things[index]
  aim = Thing { ..thing, x: thing.x + across, y: thing.y + down }
  match thing.kind() {
    :wardrobe => things[index] = by_a_wall(aim)
    :balloon => things[index] = inside(aim)
    :furniture => {
      // It stops when something on it meets the ceiling.
      riders = things.filter(other => other.on == index)
      ceiling = riders.map(rider => rider.bounds().top).min() else thing.y
      stop = inside(aim)
      move_with_riders(edit things, index, stop.x - thing.x, max(stop.y - thing.y, -ceiling))
    }
    :cat | :rug | :radiator | :heap => things[index] = if down == 0 {
      dropped(inside(aim), things)
    } else {
      put_down(inside(aim), things)
    }
  }
}

fn nudge(edit things: List<Thing>, index: Size, across: Int, down: Int) {
  thing = copy things[index]
  if thing.kind().stands and down != 0 {
    onward = perches(thing, things).filter(perch => (perch.y - thing.y) * down > 0)
    things[index] = onward.min_by(perch => (perch.y - thing.y).abs())
      else fail if down < 0 { Refusal.nothing_above } else { Refusal.outside }
    return
  }

  drag(edit things, index, across, down)
  if things[index] != thing { return }
  :wardrobe(width) = thing.shape else fail Refusal.outside
  if down != 0 { fail Refusal.wardrobe_size }
  opposite = whole_room_width - width - thing.x
  if (opposite - thing.x) * across < 0 { fail Refusal.outside }
  things[index].x = opposite
}

fn move_drift(edit things: List<Thing>, index: Size, across: Int, down: Int) {
  home = copy things[index]
  :balloon(some(drift)) = home.shape else panic("only a drifting balloon has a second place")
  end = inside(Thing {
    shape: :balloon(none),
    x: home.x + drift.across + across,
    y: home.y + drift.down + down,
  })

  things[index].shape = :balloon(Drift { ..drift, across: end.x - home.x, down: end.y - home.y })
}

// Drags its right edge, which stops at the wall.
fn stretch(edit things: List<Thing>, index: Size, across: Int) {
  Bounds { left, right, .. } = things[index].bounds()
  width = (right + across).clamp(left + grid, whole_room_width) - left
  shape: Shape = match things[index].shape {
    :furniture(kind, _) => :furniture(kind, width)
    :rug(_) => :rug(width)
    else => panic("only furniture and rugs can be stretched")
  }

  reshape(edit things, index, shape)
}

fn reshape(edit things: List<Thing>, index: Size, shape: Shape) {
  if refusal_of_shape(shape) is some(refusal) { fail refusal }
  var thing = inside(Thing { ..things[index], shape })

  // Something that has grown slides along its furniture, if it can stay on that way.
  if thing.on is some(on) {
    slid = slid_between(thing, things[on].bounds().left, things[on].bounds().right)
    if things[on].spans(slid) { thing = slid }
  }

  things[index] = thing
  drop_what_is_loose(edit things)
}

fn drop_what_is_loose(edit things: List<Thing>) {
  for at in 0..things.size {
    if things[at].kind().stands { things[at] = dropped(things[at], things) }
  }
}

fn move_with_riders(edit things: List<Thing>, index: Size, across: Int, down: Int) {
  for at in 0..things.size {
    if at == index or things[at].on == index {
      things[at].x += across
      things[at].y += down
    }
  }
}

fn slid_between(thing: Thing, left: Int, right: Int) -> Thing {
  bounds = thing.bounds()
  Thing { ..thing, x: thing.x + max(left - bounds.left, 0) - max(bounds.right - right, 0) }
}

// The nearest place that's wholly inside the room.
fn inside(thing: Thing) -> Thing {
  bounds = thing.bounds()
  y = thing.y + max(-bounds.top, 0) - max(bounds.bottom - whole_floor_y, 0)
  slid_between(Thing { ..thing, y }, 0, whole_room_width)
}

fn by_a_wall(wardrobe: Thing) -> Thing {
  Bounds { left, right, .. } = wardrobe.bounds()
  strip = right - left + furthest_from_wall
  wall = if left + right < whole_room_width { 0 } else { whole_room_width - strip }
  y = wardrobe.y.clamp(whole_floor_y - highest_wardrobe, whole_floor_y - lowest_wardrobe)
  slid_between(Thing { ..wardrobe, y }, wall, wall + strip)
}

// Each place where it could stand without moving sideways. What it's on comes first, to win a tie.
fn perches(thing: Thing, things: [Thing]) -> List<Thing> {
  var found: List<Thing> = [Thing { ..thing, y: whole_floor_y, on: none }]
  for index, piece in things {
    perch = Thing { ..thing, y: piece.y, on: index }
    if piece.spans(thing) and perch.bounds().top >= 0 { found.push(perch) }
  }

  found.sorted_by(perch => perch.on != thing.on)
}

// On the highest thing that holds it, at its own height or below.
fn dropped(thing: Thing, things: [Thing]) -> Thing {
  below = perches(thing, things).filter(perch => perch.y >= thing.y)
  below.min_by(perch => perch.y) else panic("the floor holds anything")
}

// On whatever holds it and is nearest. The wardrobe counts, so that aiming there is refused.
fn put_down(thing: Thing, things: [Thing]) -> Thing {
  var places = perches(thing, things)
  for other in things {
    is_over = other.bounds().left <= thing.x < other.bounds().right
    if other.kind() == :wardrobe and is_over and (other.y - thing.y).abs() <= 50 {
      places.push(Thing { ..thing, y: other.y, on: none })
    }
  }

  places.min_by(place => (place.y - thing.y).abs()) else panic("the floor holds anything")
}
