import random
import ./attraction { full_charge, grams_by_hand }
import ./cat { radius_with }
import ./changes { random_layout }
import ./room { Furniture, Ledge, floor_y, sample_room, ticks_per_second }

fn heap_at(x: F64, pieces: Size) -> Foam { Foam([Spill { foot: Vector(x, floor_y), pieces }]) }

fn fur_at(x: F64, charge: Charge, y: F64 = 626.0) -> Fur {
  Fur { belly: Vector(x, y), center: Vector(x, y), radius: 24.0, charge }
}

// Foam that a cat is already wearing.
pub fn coat_of(pieces: Size) -> Foam {
  Foam { pieces: List.filled_by(pieces, order => :worn(order)) }
}

pub fn coat_and_flying_piece(worn: Size, place: Vector) -> Foam {
  Foam { pieces: coat_of(worn).pieces + [Piece.flying(place, Vector {})] }
}

fn Foam.run(edit self, fur: Fur, seconds: Int) {
  room = sample_room()
  for _ in 0..seconds * ticks_per_second { @step(fur, room) }
}

fn Foam.resting_places(self) -> List<Vector> {
  @pieces.filter_map(piece => if piece is :resting(position) { some(position) } else { none })
}

pub fn is_still(foam: Foam) -> Bool { not foam.pieces.any(piece => piece is :flying(_, _)) }

// Every loose piece is at rest, in a place of its own. If `may_reach_ceiling` is true, those at the
// very top may share one.
pub fn expect_settled(foam: Foam, may_reach_ceiling: Bool = false) {
  expect is_still(foam)
  cells = foam.resting_places().map(cell_middle)
  for cell in cells {
    expect cells.count(other => other == cell) == 1 or (may_reach_ceiling and cell.y == 5.0)
  }
}

test "a spill starts as a pyramid" {
  expect heap_at(300.0, 4).resting_places()
    == [Vector(305.0, 645.0), Vector(295.0, 645.0), Vector(305.0, 635.0), Vector(315.0, 645.0)]
}

test "foam ignores a cat who has no charge, or is far away" {
  var foam = heap_at(300.0, 16)
  foam.run(each(fur_at(300.0, 0), fur_at(600.0, full_charge)), 2)
  expect foam == heap_at(300.0, 16)
}

test "foam flies to a charged cat nearby" {
  var foam = heap_at(300.0, 9)
  foam.run(fur_at(400.0, full_charge), 2)
  expect (foam.worn(), foam.loose()) == (9, 0)
}

test "a piece in the air is pulled by the law, at every distance across the room" {
  (worn, room) = (each(0, 30), sample_room())
  fur = fur_at(30.0, 9000, y: 100.0)
  for gap in 1..1200 {
    var foam = coat_and_flying_piece(worn, Vector(59.5 + F64(gap), 100.0))
    foam.step(fur, room)

    // Each gram speeds a piece up by one unit in a second.
    expect foam.pieces[worn] is :flying(_, velocity)
      and (-velocity.x * 120.0).is_near(grams_by_hand(9000, gap, worn), 1e-6)
  }
}

test "the foam that she wears smothers her pull on the rest" {
  // With 20 pieces on her, 1,800 grams are halved to the 900 that only balance a piece.
  var foam = heap_at(300.0, 49)
  foam.run(fur_at(300.0, 1800), 3)
  expect (foam.worn(), foam.loose()) == (20, 29)
}

test "each piece that she wears sits inside her ball of foam" {
  // A room can have 200 pieces.
  for order in 0..200 { expect place_on_fur(order).length() < radius_with(order + 1) }
}

test "no piece that she wears sits on top of another" {
  for order in 0..200 {
    for earlier in 0..order {
      expect (place_on_fur(order) - place_on_fur(earlier)).length() > 5.0
    }
  }
}

test "foam stays on her when the charge has gone" {
  var foam = heap_at(300.0, 9)
  foam.run(fur_at(300.0, full_charge), 1)
  foam.run(fur_at(300.0, 0), 1)
  expect foam.worn() == 9
}

test "foam that's shed settles in a pile below her, with no two pieces in one place" {
  x = each(24.0, 333.3, 700.0, 1256.0)
  var foam = heap_at(300.0, 49)
  foam.run(fur_at(300.0, full_charge), 2)
  expect foam.worn() == 49

  foam.shed(Vector(x, 610.0))
  foam.run(fur_at(x, 0), 5)
  expect_settled(foam)
  places = foam.resting_places().map(cell_middle)
  expect places.size == 49
  expect places.all(place => (place.x - x).abs() < 100.0 and place.y > 540.0)
  expect places.any(place => place.y < 620.0)
}

test "foam that's shed over a shelf stays on it" {
  var foam = heap_at(300.0, 9)
  foam.run(fur_at(300.0, full_charge), 1)
  foam.shed(Vector(900.0, 100.0))
  foam.run(fur_at(300.0, 0), 5)
  expect foam.resting_places().count(place => 360.0 < place.y < 400.0) == 9
}

// Ledges near the floor and the ceiling, with up to 12 heaps in one place on one of them.
fn cramped_room(edit rng: random.Rng) -> Room {
  var room = sample_room()
  room.furniture = List.filled_by(1 + rng.below(12), _ => {
    (left, right) = (10 * rng.below(64), 10 * (65 + rng.below(64)))
    top = 10 * if rng.below(2) == 0 { 1 + rng.below(12) } else { 64 - rng.below(12) }
    (from, to) = [(0, 1280), (left, right), (left, left + 30), (right - 120, right)][rng.below(4)]
    Furniture { kind: :shelf, ledge: Ledge { left: F64(from), right: F64(to), top: F64(top) } }
  })

  ledge = copy room.furniture[0].ledge
  foot = Vector([ledge.left + 10.0, ledge.middle()][rng.below(2)], ledge.top)
  heaps = 1 + rng.below(12)
  pieces = min(200 / heaps, (ledge.top / 10.0).to_int_clamped().pow(2))
  room.spills = List.filled(heaps, Spill { foot, pieces })
  room
}

// A charged cat stirs the foam, or else a radiator drops 200 pieces from her.
fn disturbed(room: Room, edit rng: random.Rng) -> Foam {
  x = [75, 1205, 75 + rng.below(1130)][rng.below(3)]
  y = [75, 575, 75 + rng.below(500)][rng.below(3)]
  if rng.below(2) == 0 {
    var foam = coat_of(200)
    foam.shed(Vector(F64(x), F64(y)))
    return foam
  }

  var foam = Foam(room.spills)
  for _ in 0..rng.below(120) { foam.step(fur_at(F64(x), full_charge, y: F64(y)), room) }
  foam
}

test "in any room, every loose piece is still after 15 seconds without charge" (seed: u32) {
  set_time_limit(120s)
  var rng = random.new(seed)
  room = if rng.below(3) == 0 { random_layout(edit rng).room() } else { cramped_room(edit rng) }
  var foam = disturbed(room, edit rng)
  for _ in 0..15 * ticks_per_second { foam.step(fur_at(30.0, 0), room) }
  settled = copy foam.pieces
  foam.step(fur_at(30.0, 0), room)
  expect foam.pieces == settled
  expect_settled(foam, may_reach_ceiling: true)
}

test "more pieces than fit between a shelf and the ceiling still come to rest there" {
  shelf = Furniture { kind: :shelf, ledge: Ledge { left: 0.0, right: 1280.0, top: 10.0 } }
  room = Room { ..sample_room(), furniture: [shelf] }
  var foam = Foam(List.filled(200, Spill { foot: Vector(640.0, 10.0), pieces: 1 }))
  for _ in 0..15 * ticks_per_second { foam.step(fur_at(30.0, 0), room) }
  places = foam.resting_places()
  expect places.size == 200 and places.all(place => place.y == 5.0)
}
