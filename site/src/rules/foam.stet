// The packing foam, and how it flies to a charged cat.
import math { pi }
import ./attraction { Attraction, Charge, Pieces, gap_between, most_pieces }
import ./cat { clean_radius }
import ./heaps { Heaps, cell_middle, cell_size, place_in_heap }
import ./room { Room, Spill, is_in_room, kept_in_room, tick, ticks_per_second }
import ./vector { Vector }

const piece_radius = cell_size / 2.0
const piece_gravity = 900.0
const air_drag = 3.0

// This is under half a cell in a tick, so no piece can fall past its footing.
const top_speed = 560.0

// A piece that rolled faster would skip the next column, and heaps would spread out flat.
const rolling_speed = 55.0
const squeezed_speed = 300.0

// A crowd of pieces in a tight place can jostle for most of a minute. So after this long with no
// charge about, they stop rolling and stack up where they fall. That takes up to 3 seconds more.
const jostling_ticks = 11 * ticks_per_second

// The attraction, in grams, that just balances gravity for a piece.
const lifting_grams = 900.0

const golden_angle = pi * (3.0 - 5.0.sqrt())

// A piece has one state, so it can't be both loose and on the cat. `order` counts the pieces that
// reached her before it.
pub type Piece = resting(Vector) | flying(position: Vector, velocity: Vector) | worn(order: Size)

pub fn Piece.is_worn(self) -> Bool { self is :worn(_) }

spec fn is_accounted_for(piece: Piece) -> Bool {
  match piece {
    :resting(position) | :flying(position, _) => is_in_room(position)
    :worn(_) => true
  }
}

// The cat, as the foam feels her. It's drawn to her belly, and sticks to the outside of her ball.
pub data Fur { belly: Vector, center: Vector, radius: F64, charge: Charge }

// `restless_ticks` is how long some of it has been moving, with no charge to move it.
pub type Foam { pub readonly pieces: List<Piece>, restless_ticks: Size = 0 }
  // Every piece is somewhere in the room, either loose or on the cat.
  claim every piece in @pieces { is_accounted_for(piece) }
  claim @pieces.size <= most_pieces
  claim is_worn_in_order(@pieces)

// The pieces on her fill the innermost places on her fur, and none of them hides another.
spec fn is_worn_in_order(pieces: [Piece]) -> Bool {
  every i, piece in pieces {
    if piece is :worn(order) {
      order < pieces.count(other => other.is_worn())
        and every j, other in pieces { i == j or other != piece }
    }
  }
}

pub fn Foam.new(spills: [Spill]) -> Foam {
  require spills.sum(spill => spill.pieces) <= most_pieces
  claim result.pieces.size == spills.sum(spill => spill.pieces) and result.worn() == 0

  var pieces = List<Piece>(), heaps = Heaps()
  for spill in spills {
    for index in 0..spill.pieces {
      place = kept_in_room(place_in_heap(spill.foot, index), piece_radius)

      // Where a player has built two heaps in one place, the second works its way out.
      pieces.push(if heaps.is_filled(place) { :flying(place, Vector {}) } else { :resting(place) })
      heaps.fill(place)
    }
  }

  Foam { pieces }
}

pub fn Foam.worn(self) -> Pieces { @pieces.count(piece => piece.is_worn()) }

pub fn Foam.loose(self) -> Size {
  claim result + @worn() == @pieces.size

  @pieces.count(piece => not piece.is_worn())
}

// Every piece that was on her is still there, in the same place.
pub spec fn Foam.still_wears(self, before: Foam) -> Bool {
  @pieces.size == before.pieces.size and every i, piece in before.pieces {
    if piece is :worn(_) { identical(@pieces[i], piece) }
  }
}

pub fn Foam.step(edit self, fur: Fur, room: Room) {
  claim @still_wears(old self) and @worn() >= old @worn()
  claim if fur.charge == 0 { @worn() == old @worn() }

  is_restless = fur.charge == 0 and @pieces.any(piece => piece is :flying(_, _))
  @restless_ticks = if is_restless { @restless_ticks + 1 } else { 0 }
  is_late = @restless_ticks > jostling_ticks

  var heaps = @heaps(), worn = @worn()
  for i in 0..@pieces.size {
    invariant worn == @pieces.count(piece => piece.is_worn())
    invariant is_worn_in_order(@pieces)

    (position, velocity) = match @pieces[i] {
      :resting(position) => (position, Vector {})
      :flying(position, velocity) => (position, velocity)
      :worn(_) => continue
    }

    gap = gap_between(fur.belly, position, clean_radius + piece_radius)
    lift = Attraction(fur.charge, gap, worn).grams() / lifting_grams
    prove if fur.charge == 0 { lift == 0.0 }
    pull = (fur.belly - position).resized(lift * piece_gravity)
    if lift > 1.0 and gap_between(fur.center, position, fur.radius + piece_radius) == 0 {
      @pieces[i] = :worn(worn)
      worn += 1
    } else if lift > 1.0 or velocity.y < 0.0 {
      @pieces[i] = flown(position, velocity, pull)
    } else if @pieces[i] is not :resting(_) or not heaps.supports(position, room) {
      @pieces[i] = if is_late {
        stacked(position, velocity, pull, edit heaps, room)
      } else {
        rolled(position, velocity, pull, edit heaps, room)
      }
    }
  }
}

// Lets go of every piece that she wears, from where it sat on her.
pub fn Foam.shed(edit self, center: Vector) {
  claim @pieces.size == old @pieces.size and @worn() == 0

  @restless_ticks = 0
  for i in 0..@pieces.size {
    if @pieces[i] is :worn(order) {
      offset = place_on_fur(order)
      @pieces[i] = flown(center + offset, offset + Vector(0.0, -260.0), Vector {})
    }
  }
}

// Where a piece sits, from her middle. They spiral outward like a sunflower's seeds.
pub fn place_on_fur(order: Size) -> Vector {
  angle = F64(order) * golden_angle + 3.6
  Vector(angle.cos(), angle.sin()) * (200.0 + 26.0 * F64(order)).sqrt()
}

fn Foam.heaps(self) -> Heaps {
  var heaps = Heaps()
  for piece in @pieces {
    if piece is :resting(position) { heaps.fill(position) }
  }

  heaps
}

fn flown(position: Vector, velocity: Vector, pull: Vector) -> Piece {
  claim is_accounted_for(result) and not result.is_worn()

  acceleration = pull + Vector(0.0, piece_gravity) - velocity * air_drag
  next = (velocity + acceleration * tick).at_most(top_speed)
  :flying(kept_in_room(position + next * tick, piece_radius), next)
}

// A tick of falling, for a piece that may roll down a heap or along the ceiling to find its place.
fn rolled(
  position: Vector,
  velocity: Vector,
  pull: Vector,
  edit heaps: Heaps,
  room: Room,
) -> Piece {
  claim is_accounted_for(result)

  match heaps.footing(position, room) {
    :air => flown(position, velocity, pull)
    :buried => {
      // Another piece got here first, so this one backs up the way that it came. If it went
      // straight up, pieces that roll together would leapfrog each other across the floor.
      back = Vector(velocity.x.sign(), 1.0) * cell_size
      flown(position - back, Vector(velocity.x, 0.0), Vector {})
    }
    :slope(direction) => flown(position, Vector(direction * rolling_speed, 0.0), Vector {})
    :squeezed(direction) =>
      flown(Vector(position.x, piece_radius), Vector(direction * squeezed_speed, 0.0), Vector {})
    :firm => laid_to_rest(position, edit heaps)
  }
}

// The same, once the time for jostling is over. It stops where it lands, or goes straight up to the
// top of its pile.
fn stacked(
  position: Vector,
  velocity: Vector,
  pull: Vector,
  edit heaps: Heaps,
  room: Room,
) -> Piece {
  claim is_accounted_for(result)

  match heaps.footing(position, room) {
    :air => flown(position, velocity, pull)
    :buried => flown(Vector(position.x, cell_middle(position).y - cell_size), Vector {}, Vector {})
    :firm | :slope(_) | :squeezed(_) => laid_to_rest(position, edit heaps)
  }
}

fn laid_to_rest(position: Vector, edit heaps: Heaps) -> Piece {
  heaps.fill(position)
  :resting(kept_in_room(Vector(position.x, cell_middle(position).y), piece_radius))
}
