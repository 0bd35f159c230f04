// Watches a tick, and fails the test if it breaks a rule. It works everything out again from where
// things are, with its own numbers, so that it shares no mistake with the game.
import ./foam { Piece }
import ./game { Controls, Event, Game }
import ./room { Ledge }
import ./scene { Scene }
import ./vector { Vector }

pub fn refereed_step(edit game: Game, controls: Controls) -> List<Event> {
  before = copy game
  events = game.step(controls)
  check_places(before.scene, game.scene)
  check_steering(before, game, controls, events)
  check_hold(before, game, events)
  check_fall(before, game, events)
  check_foam(before.scene, game.scene, events.has(:zapped))
  check_radiators(before.scene, game.scene, events.has(:zapped))
  events
}

fn apart(a: Vector, b: Vector) -> F64 { (a.x - b.x).hypot(a.y - b.y) }
fn is_inside(point: Vector) -> Bool { 0.0 <= point.x <= 1280.0 and 0.0 <= point.y <= 650.0 }
fn radius_by_hand(worn: Int) -> F64 { F64(576 + 24 * worn).sqrt() }

fn middle_of(scene: Scene, worn: Int) -> Vector {
  Vector(scene.cat.feet.x, scene.cat.feet.y - radius_by_hand(worn))
}

fn belly_of(scene: Scene) -> Vector { middle_of(scene, 0) }

pub fn worn_by_hand(scene: Scene) -> Int { scene.foam.pieces.count(piece => piece is :worn(_)) }
pub fn weight_by_hand(scene: Scene) -> Int { 4000 + 5 * worn_by_hand(scene) }

pub fn grip_by_hand(scene: Scene) -> Int {
  worn = worn_by_hand(scene)
  pulls = scene.balloons.map(balloon => {
    gap = (apart(belly_of(scene), balloon.center) - 72.0).to_int_clamped(0, 9999)
    scene.charge * 98_000 / ((70 + gap).pow(2) * (20 + worn))
  })

  pulls.max() else 0
}

pub fn place_of(piece: Piece) -> Vector? {
  match piece {
    :resting(position) | :flying(position, _) => position
    :worn(_) => none
  }
}

fn check_places(before: Scene, after: Scene) {
  expect is_inside(middle_of(after, worn_by_hand(after)))
  expect after.balloons.all(balloon => is_inside(balloon.center))

  // She's too slow to skip over a radiator, which is 76 high.
  expect apart(before.cat.feet, after.cat.feet) < 38.0

  // She goes down through a ledge only if she's too round to fit between it and the ceiling.
  (from, to) = (before.cat.feet, after.cat.feet)
  for ledge in ledges_of(after) {
    if ledge.left <= to.x <= ledge.right and from.y <= ledge.top < to.y {
      expect ledge.top < 2.0 * radius_by_hand(worn_by_hand(before))
    }
  }
}

// She faces the way that she was last steered, this tick included, and that's the way she leaps.
fn check_steering(before: Game, after: Game, controls: Controls, events: [Event]) {
  if before.finish is not none { return }
  way = match controls.steer {
    :left => -1.0
    :right => 1.0
    :straight => before.scene.cat.facing
  }

  expect after.scene.cat.facing == way
  if before.hold is :hanging(_) and events.has(:jumped) {
    // A leap at a wall that she's already touching has rebounded by the end of the tick.
    to_wall = if way < 0.0 { after.scene.cat.feet.x } else { 1280.0 - after.scene.cat.feet.x }
    is_at_wall = to_wall <= radius_by_hand(worn_by_hand(before.scene)) + 0.001
    expect (after.scene.cat.velocity.x * way > 0.0) != is_at_wall
  }
}

fn check_hold(before: Game, after: Game, events: [Event]) {
  grip = grip_by_hand(after.scene)
  expect after.scene.grip() == grip
  expect (after.hold is :free) == (grip < weight_by_hand(after.scene))

  // While she hangs, she never sinks away from the balloon, whose radius is 40. It may sink away
  // from her, if she's standing on something.
  if before.hold is :hanging(held) and not events.has(:jumped) {
    balloon = after.scene.balloons[held].center
    furthest = max(apart(belly_of(before.scene), balloon), 24.0 + 40.0)
    is_left_behind = is_standing(after.scene) and belly_of(after.scene).y < balloon.y
    expect is_left_behind or apart(belly_of(after.scene), balloon) <= furthest + 0.001
  }
}

// Once she's coming down without a hold, only a jump, a landing or the ceiling slows her.
fn check_fall(before: Game, after: Game, events: [Event]) {
  if events.has(:slipped) { expect after.scene.cat.velocity.y > 0.0 }
  if before.hold is not :free or before.scene.cat.velocity.y < 0.0 or events.has(:jumped) { return }
  feet = after.scene.cat.feet
  is_at_ceiling = feet.y <= 2.0 * radius_by_hand(worn_by_hand(before.scene))
  if not is_at_ceiling and not is_standing(after.scene) {
    expect after.scene.cat.velocity.y >= before.scene.cat.velocity.y
  }
}

fn ledges_of(scene: Scene) -> List<Ledge> {
  ledges: List<Ledge> = [scene.room.wardrobe, Ledge { left: 0.0, right: 1280.0, top: 650.0 }]
  ledges + scene.room.furniture.map(piece => piece.ledge)
}

fn is_standing(scene: Scene) -> Bool {
  feet = scene.cat.feet
  ledges_of(scene).any(ledge => ledge.left <= feet.x <= ledge.right and feet.y == ledge.top)
}

// Whether a loose piece was touching her, once she had moved. A gap is rounded down.
fn is_in_reach(piece: Piece, before: Scene, after: Scene) -> Bool {
  worn = worn_by_hand(before)
  place_of(piece) is some(place)
    and apart(place, middle_of(after, worn)) < radius_by_hand(worn) + 6.0
}

// The most that she could have been wearing when a radiator struck.
fn most_worn(before: Scene, after: Scene) -> Int {
  worn_by_hand(before) + before.foam.pieces.count(piece => is_in_reach(piece, before, after))
}

// No piece jumps about: it moves a little, sticks to her when it touches, or falls from her fur.
fn check_foam(before: Scene, after: Scene, is_zapped: Bool) {
  for index, piece in after.foam.pieces {
    was = before.foam.pieces[index]
    was_on_her = was is :worn(_) or is_in_reach(was, before, after)
    place = place_of(piece) else {
      expect was_on_her
      continue
    }

    if is_zapped and was_on_her {
      expect apart(place, after.cat.feet) < 2.0 * radius_by_hand(most_worn(before, after)) + 10.0
    } else {
      expect place_of(was) is some(from) and apart(from, place) < 20.0
    }
  }
}

fn touches_radiator(scene: Scene, worn: Int) -> Bool {
  middle = middle_of(scene, worn)
  scene.room.radiators.any(radiator => {
    across = max((middle.x - radiator.foot.x).abs() - 40.0, 0.0)
    down = max((middle.y - (radiator.foot.y - 38.0)).abs() - 38.0, 0.0)
    across.hypot(down) <= radius_by_hand(worn)
  })
}

fn check_radiators(before: Scene, after: Scene, is_zapped: Bool) {
  if is_zapped or touches_radiator(after, worn_by_hand(before)) {
    expect after.charge == 0 and worn_by_hand(after) == 0
  }

  if is_zapped {
    expect touches_radiator(after, most_worn(before, after))
    expect not touches_radiator(before, worn_by_hand(before))
  } else {
    expect worn_by_hand(after) >= worn_by_hand(before)
  }
}
