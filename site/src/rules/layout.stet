// A room as a player has built it. No layout can break a limit, wherever it was read from.
import ./house { Level }
import ./room { Furniture, Ledge, Mooring, Radiator, Room, Spill, whole_floor_y, whole_room_width }
import ./thing { Drift, Kind, Shape, Thing, grid }
import ./vector { Vector }

pub const foam_limit = 200

// The limits on where the wardrobe stands, and on its height.
pub const furthest_from_wall = 50
pub const lowest_wardrobe = 200
pub const highest_wardrobe = 480

// These are the seconds that a balloon may take to go to its second place and back.
pub const quickest_drift = 2
pub const slowest_drift = 20

pub type Refusal =
  | too_many(Kind)
  | too_much_foam
  | empty_heap
  | too_small
  | outside
  | off_grid
  | unsupported
  | needed(Kind)
  | wardrobe_size
  | wardrobe_place
  | on_wardrobe
  | drift_time
  | nothing_above

// `paper` is the room of the house whose wallpaper it has.
pub data Layout { paper: Level, things: List<Thing> } where refusal_of(things) is none

// The first limit that these things break.
pub fn refusal_of(things: [Thing]) -> Refusal? {
  claim if result is none { has_fair_amounts(things) }
  claim if result is none {
    every thing in things { is_well_placed(thing) }
  }

  claim if result is none {
    every thing in things {
      if thing.shape is :cat { is_fair_start(thing, things) }
    }
  }

  for kind in Kind.all {
    count = things.count(thing => thing.kind() == kind)
    if count > kind.most { return :too_many(kind) }
    if count == 0 and kind is :cat | :wardrobe { return :needed(kind) }
  }

  for thing in things {
    if refusal_alone(thing) is some(refusal) { return refusal }
  }

  if things.sum(thing => thing.pieces()) > foam_limit { return :too_much_foam }
  if things.any(thing => things.any(other => is_on_wardrobe(thing, other))) { return :on_wardrobe }
  if not things.all(thing => is_supported(thing, things)) { return :unsupported }
  none
}

fn refusal_alone(thing: Thing) -> Refusal? {
  if refusal_of_shape(thing.shape) is some(refusal) { return refusal }
  if thing.kind() == :wardrobe
      and not (whole_floor_y - highest_wardrobe <= thing.y <= whole_floor_y - lowest_wardrobe) {
    return :wardrobe_size
  }

  if thing.kind() == :furniture and thing.y >= whole_floor_y { return :too_small }

  // A link can hold any number, so the place is checked before anything is added to it.
  if not (0 <= thing.x <= whole_room_width and 0 <= thing.y <= whole_floor_y) { return :outside }
  bounds = thing.bounds()
  if not bounds.is_in_room() { return :outside }
  if [bounds.left, bounds.right, bounds.top, bounds.bottom].any(edge => edge % grid != 0) {
    return :off_grid
  }

  gap = min(bounds.left, whole_room_width - bounds.right)
  if thing.kind() == :wardrobe and gap > furthest_from_wall { :wardrobe_place } else { none }
}

pub fn refusal_of_shape(shape: Shape) -> Refusal? {
  match shape {
    // The house has wardrobes of these two widths, and a player can't change that.
    :wardrobe(width) if width != 210 and width != 220 => :wardrobe_size
    :furniture(_, width) | :rug(width) if width < grid => :too_small
    :furniture(_, width) | :rug(width) if width > whole_room_width => :outside
    :balloon(some(drift)) if not (quickest_drift <= drift.seconds <= slowest_drift) => :drift_time
    :balloon(some(drift)) if not (-whole_room_width <= drift.across <= whole_room_width) => :outside
    :balloon(some(drift)) if not (-whole_floor_y <= drift.down <= whole_floor_y) => :outside
    :heap(pieces) if pieces < 1 => :empty_heap
    :heap(pieces) if pieces > foam_limit => :too_much_foam
    else => none
  }
}

fn is_supported(thing: Thing, things: [Thing]) -> Bool {
  if not thing.kind().stands { return thing.on is none }
  index = thing.on else return thing.y == whole_floor_y
  things.get(index) is some(piece) and piece.spans(thing) and piece.y == thing.y
}

// Standing on furniture that's level with the wardrobe, and runs into it, counts too.
fn is_on_wardrobe(thing: Thing, wardrobe: Thing) -> Bool {
  wardrobe.kind() == :wardrobe
    and thing.kind().stands
    and thing.y == wardrobe.y
    and thing.bounds().left < wardrobe.bounds().right
    and wardrobe.bounds().left < thing.bounds().right
}

pub fn Layout.empty() -> Layout {
  things: List<Thing> = [
    Thing { shape: :cat, x: 200, y: whole_floor_y },
    Thing { shape: :wardrobe(220), x: 1030, y: 350 },
  ]
  Layout { paper: :nursery, things }
}

// A copy of one of the house's rooms.
pub fn Layout.of_level(level: Level) -> Layout {
  room = level.room()
  var things: List<Thing> = [
    thing_at(:cat, room.start),
    thing_at(:wardrobe(whole(room.wardrobe.width())), room.wardrobe.corner()),
  ]
  for piece in room.furniture {
    things.push(thing_at(:furniture(piece.kind, whole(piece.ledge.width())), piece.ledge.corner()))
  }

  for rug in room.rugs {
    things.push(thing_at(:rug(whole(rug.width())), rug.corner()))
  }

  for radiator in room.radiators { things.push(thing_at(:radiator, radiator.foot)) }
  for mooring in room.moorings {
    things.push(thing_at(:balloon(drift_of(mooring)), mooring.home))
  }

  for spill in room.spills { things.push(thing_at(:heap(spill.pieces), spill.foot)) }

  placed = things.map(thing => {
    on = things.find_where(piece => piece.y == thing.y and piece.spans(thing))
    if thing.kind().stands { Thing { ..thing, on } } else { thing }
  })

  Layout { paper: level, things: placed }
}

fn whole(units: F64) -> Int {
  units.to_int() else panic("the house is measured in whole units")
}

fn thing_at(shape: Shape, at: Vector) -> Thing { Thing { shape, x: whole(at.x), y: whole(at.y) } }

fn drift_of(mooring: Mooring) -> Drift? {
  if mooring.drift == Vector {} { return none }
  Drift {
    across: whole(mooring.drift.x),
    down: whole(mooring.drift.y),
    seconds: whole(mooring.period),
  }
}

// The room that's played.
pub fn Layout.room(self) -> Room {
  var room = Room { start: Vector {}, wardrobe: Ledge { left: 0.0, right: 0.0 } }
  for thing in @things {
    at = Vector(F64(thing.x), F64(thing.y))
    match thing.shape {
      :cat => room.start = at
      :wardrobe(width) => room.wardrobe = ledge_at(at, width)
      :furniture(kind, width) => room.furniture.push(Furniture { kind, ledge: ledge_at(at, width) })
      :rug(width) => room.rugs.push(ledge_at(at, width))
      :radiator => room.radiators.push(Radiator { foot: at })
      :balloon(none) => room.moorings.push(Mooring { home: at })
      :balloon(some(drift)) => {
        way = Vector(F64(drift.across), F64(drift.down))
        room.moorings.push(Mooring { home: at, drift: way, period: F64(drift.seconds) })
      }
      :heap(pieces) => room.spills.push(Spill { foot: at, pieces })
    }
  }

  room
}

fn ledge_at(corner: Vector, width: Int) -> Ledge {
  Ledge { left: corner.x, right: corner.x + F64(width), top: corner.y }
}

// The rest is for claims: the limits again, in their own numbers.
spec fn has_fair_amounts(things: [Thing]) -> Bool {
  things.count(thing => thing.kind() == :cat) == 1
    and things.count(thing => thing.kind() == :wardrobe) == 1
    and things.sum(thing => thing.pieces()) <= 200
    and every kind: Kind { things.count(thing => thing.kind() == kind) <= 12 }
}

spec fn is_well_placed(thing: Thing) -> Bool {
  match thing.shape {
    :wardrobe(width) =>
      200 <= 650 - thing.y <= 480 and (0 <= thing.x <= 50 or 1230 <= thing.x + width <= 1280)
    :balloon(some(drift)) => 2 <= drift.seconds <= 20
      and 40 <= thing.x + drift.across <= 1240
      and 40 <= thing.y + drift.down <= 610
    else => true
  }
}

// She doesn't start in midair, or on the wardrobe, where she'd have won without moving.
spec fn is_fair_start(cat: Thing, things: [Thing]) -> Bool {
  is_held = cat.y == 650 or any piece in things {
    piece.shape is :furniture(_, width) and piece.y == cat.y and piece.x < cat.x < piece.x + width
  }

  is_held and every other in things {
    not (other.shape is :wardrobe(width)
      and other.y == cat.y
      and other.x <= cat.x <= other.x + width)
  }
}
