// Play that only a room of a player's own makes possible.
import random
import ./cat { Steer }
import ./changes { Change, after, random_layout }
import ./driver { let_foam_settle, play, play_fidget, play_for, random_fidget, steer_until }
import ./foam { expect_settled }
import ./game { Controls, Event, Game }
import ./layout { Layout }
import ./referee { place_of }
import ./room { ticks_per_second }
import ./thing { Drift }
import ./vector { Vector }

const long_rug = Change.add(:rug(1280))

// A new room has the cat at 0 and the wardrobe at 1, and what's added follows those.
fn built(changes: [Change]) -> Game { Game(after(Layout.empty(), changes).room()) }

// A balloon that's added, and then moved by this many presses of Shift and the arrows.
fn balloon_at(index: Size, right: Int = 0, down: Int = 0) -> List<Change> {
  [Change.add(:balloon(none))]
    + List.filled(right, Change.nudge(index, 50, 0))
    + List.filled(down, Change.nudge(index, 0, 50))
}

// From a new room's start, she charges up and jumps from the middle of the room.
fn Game.run_and_jump(edit self) {
  for (steer, ticks) in [(Steer.right, 300), (Steer.left, 144), (Steer.straight, 24)] {
    play_for(edit self, ticks, steer: steer)
  }

  @press_jump()
}

fn Game.wait_for(edit self, event: Event) {
  while not play_for(edit self, 1).has(event) { expect @seconds() < 20.0 }
}

test "under any number of balloons she slips, never rises, and is down within a second" {
  (count, is_row) = each((1, false), (2, false), (4, false), (12, false), (6, true))
  var changes = [long_rug].list()
  for index in 3..3 + count {
    changes.append(balloon_at(index, down: if is_row { 0 } else { 2 }))
  }

  var game = built(changes)
  expect is_row
    or game.scene.balloons.all(balloon => balloon.center == game.scene.balloons[0].center)

  game.run_and_jump()
  game.wait_for(:slipped)
  expect game.seconds().is_near(if is_row { 12.4 } else { 12.3 }, 0.05)
  for _ in 0..120 {
    height = game.scene.cat.feet.y
    expect play_for(edit game, 1) == [] and game.scene.cat.feet.y >= height
  }

  expect game.scene.cat.feet.y == 650.0
}

// Up to 12 balloons near the middle of the room, of which some may drift.
fn random_bunch(first_index: Size, edit rng: random.Rng) -> List<Change> {
  (spread, down) = (1 + rng.below(20), 10 * rng.below(20))
  var changes = List<Change>()
  for index in first_index..=first_index + rng.below(12) {
    drift = Drift { across: 0, down: 10 * rng.below(20), seconds: 2 + rng.below(6) }
    changes.extend([
      :add(:balloon(if rng.below(5) == 0 { drift } else { none })),
      :drag(index, -2000, 0),
      :drag(index, 600 + 10 * rng.below(spread), down - 10 * rng.below(spread)),
    ])
  }

  changes
}

test "no bunch of balloons keeps her up without a hold, whatever her charge" (seed: u32) {
  set_time_limit(120s)
  var rng = random.new(seed)
  var game = built([long_rug].list() + random_bunch(3, edit rng))
  game.run_and_jump()

  // She jumps again whenever she lands, until her charge has nearly gone.
  var ticks_aloft = 0
  while game.scene.charge > 1000 {
    play_for(edit game, 1, is_jump_held: true)
    is_aloft = game.hold is :free and not game.scene.cat.is_on_ground
    ticks_aloft = if is_aloft { ticks_aloft + 1 } else { 0 }
    expect ticks_aloft < 4 * 120
  }
}

test "several balloons still lift a jump to a height that one can't" {
  (count, is_caught) = each((1, false), (4, true))
  var changes = [long_rug].list()
  for index in 3..3 + count {
    changes.extend([:add(:balloon(none)), :drag(index, 0, -200)])
  }

  var game = built(changes)
  game.run_and_jump()
  expect play_for(edit game, 240).has(:caught) == is_caught
}

// Low boxes beside a low wardrobe, and a rug, at 2 and 3.
fn easy_climb() -> List<Change> {
  [Change.add(:furniture(:boxes, 120)), long_rug, Change.set_height(1, 200)]
    + List.filled(7, Change.nudge(2, 50, 0))
}

test "she wins on the wardrobe and stays there, with a balloon over the cushion or without" {
  over_cushion = balloon_at(4, right: 10) + List.filled(2, Change.nudge(4, 0, 10))
  (balloon, tenths) = each((over_cushion, 31), (List<Change>(), 30))
  var game = built(easy_climb() + balloon)
  var events = play_for(edit game, 216, steer: :right)
  game.press_jump()
  events.append(play_for(edit game, 180, steer: :right, is_jump_held: true))
  events.append(play_for(edit game, 600))
  expect game.finish is some(finish) and finish.ticks / 12 == tenths
  expect events.has(:caught) == (not balloon.is_empty()) and not events.has(:slipped)
  expect (game.scene.cat.feet - Vector(1140.0, 450.0)).length() < 10.0
}

test "she comes up through a shelf to a balloon, and holds on with her feet on it" {
  var game = built(
    [Change.add(:furniture(:shelf, 200)), Change.set_height(2, 120), long_rug]
      + balloon_at(4, down: 2)
  )
  game.run_and_jump()
  while game.scene.cat.feet.y > 530.0 {
    play_for(edit game, 1)
    expect game.seconds() < 5.0
  }

  while not play_for(edit game, 1).has(:slipped) {
    expect game.scene.cat.feet.y <= 530.0 and game.hold is :hanging(_)
  }

  expect not game.scene.could_hold()
  expect play_for(edit game, 120) == []
  expect game.scene.cat.is_on_ground and game.scene.cat.feet.y == 530.0
}

test "no play among balloons and shelves takes her down through one" (seed: u32) {
  set_time_limit(120s)
  var rng = random.new(seed), changes = [long_rug].list()
  for index in 3..7 {
    changes.extend([
      :add(:furniture(:shelf, 10 + 10 * rng.below(30))),
      :drag(index, -2000, 0),
      :drag(index, 500 + 10 * rng.below(25), 10 * rng.below(30) - 150),
    ])
  }

  var game = built(changes + random_bunch(7, edit rng))
  game.run_and_jump()
  play_for(edit game, 240)
  for _ in 0..12 {
    if rng.below(3) == 0 { game.press_jump() }
    play_for(edit game, rng.below(120), steer: Steer.all[rng.below(3)])
  }
}

test "a balloon that drifts down through her shelf leaves her on it, once it's too far to hold" {
  drift = Drift { across: 0, down: 280, seconds: 8 }
  var game = built([
    :add(:furniture(:shelf, 200)),
    :set_height(2, 210),
    long_rug,
    :add(:balloon(drift)),
    :drag(4, 140, 30),
  ])
  play_for(edit game, 480)
  game.run_and_jump()
  game.wait_for(:slipped)
  expect game.scene.could_hold() and game.scene.cat.feet.y == 440.0
}

test "a radiator on a rug zaps her once as she passes, and once more on the way back" {
  var game = built([long_rug, :add(:radiator)])
  for steer in [Steer.right, Steer.left] {
    expect play_for(edit game, 300, steer: steer) == [:zapped]
    expect game.scene.charge > 0
  }
}

// The foam that a zap drops leaves her smaller, and so for a moment short of the radiator.
test "one pass of a radiator on a rug is one zap, however round she is" (pieces: u8, place: u8) {
  set_time_limit(120s)
  var changes: List<Change> = [long_rug, :add(:radiator), :drag(3, 10 * (Int(place) % 40), 0)]
  if pieces > 0 {
    changes.extend([:add(:heap(min(pieces, 200))), :drag(4, -2000, 0), :drag(4, 250, 0)])
  }

  var game = built(changes)
  for steer in [Steer.right, Steer.left] {
    expect play_for(edit game, 400, steer: steer).count(event => event == :zapped) == 1
  }
}

// This many pieces are all loose, have already settled, and stay where they are.
fn Game.expect_lasting_pile(edit self, pieces: Int) {
  foam = copy @scene.foam
  expect (foam.loose(), foam.worn()) == (pieces, 0)
  expect_settled(foam)
  play_for(edit self, 60)
  expect @scene.foam.pieces == foam.pieces
}

test "foam that piles up beside low boxes comes to rest" {
  set_time_limit(120s)
  var game = built([
    long_rug, :add(:furniture(:boxes, 120)), :set_height(3, each(10, 20, 30)),
    :add(:heap(9)), :reshape(4, :heap(100)), :add(:radiator),
  ])
  play_for(edit game, 4 * 120, steer: :right)

  // It settles by itself, before it would be made to stop rolling.
  play_for(edit game, 8 * 120)
  game.expect_lasting_pile(100)
  play_for(edit game, 33 * 120)
  game.expect_lasting_pile(100)
}

test "heaps that are built in one place against the ceiling spread out, and come to rest" {
  var changes: List<Change> = [:add(:furniture(:shelf, 200)), :set_height(2, 640)]
  for index in 3..6 {
    changes.extend([:add(:heap(1)), :drag(index, -2000, 0), :drag(index, 640, -640)])
  }

  var game = built(changes)
  expect game.scene.room.spills.all(spill => spill.foot == Vector(640.0, 10.0))
  play_for(edit game, 120)
  game.expect_lasting_pile(3)
  expect game.scene.foam.pieces.all(piece => place_of(piece)?.y == 5.0)
}

test "a balloon that drifts quickly from wall to wall stays in the room" {
  drift =
    each(Drift { across: 1200, down: 0, seconds: 2 }, Drift { across: 0, down: 550, seconds: 2 })
  var game = built([:add(:balloon(drift))])
  play(edit game, :pause(6 * ticks_per_second))
}

test "a drift keeps to its seconds, however far it swings and whatever walls it bumps" {
  (across, down) = each((400, 0), (1200, 0), (0, 550), (-1200, -550))
  for seconds in 2..=20 {
    var balloon = built([:add(:balloon(Drift { across, down, seconds }))]).scene.balloons[0]
    (home, way) = (copy balloon.mooring.home, copy balloon.mooring.drift)
    var is_out = false, returns = 0
    for now in 1..=12 * seconds * ticks_per_second {
      balloon.float(F64(now) / 120.0, Vector {})
      was_out = is_out
      is_out = (balloon.center - home - way).length() < (balloon.center - home).length()
      if was_out and not is_out { returns += 1 }

      // By the end of each period it has been over the halfway mark, and back, once more.
      if now % (seconds * ticks_per_second) == 0 {
        expect returns == now / (seconds * ticks_per_second) and not is_out
      }
    }
  }
}

test "a cat who grows too round for a shelf by the ceiling is squeezed off it" {
  var changes: List<Change> = [
    :add(:furniture(:shelf, 1280)), :set_height(2, 590), :drag(0, 0, -590),
    long_rug, :drag(3, 0, -590),
  ]
  for index in 4..8 {
    changes.extend([:add(:heap(36)), :drag(index, -2000, 0), :drag(index, index * 120, -590)])
  }

  var game = built(changes)
  expect game.scene.cat.feet.y == 60.0
  play(edit game, :rub(950.0, 100.0))
  expect game.scene.foam.worn() > 13 and game.scene.cat.feet.y == 650.0
}

test "a leap at the wall from a balloon that's beside it rebounds" {
  var game = built([long_rug, :add(:balloon(none)), :drag(3, -2000, 200)])
  play(edit game, :rub(900.0, 300.0))
  steer_until(edit game, Controls { steer: :left }, it => it.hold is :hanging(_))
  play_for(edit game, 60, steer: :left)
  game.press_jump()
  expect play_for(edit game, 1, steer: :left).has(:jumped)
  expect game.scene.cat.feet.x == 24.0
}

test "heaps that are built in one another spread out, so that no piece hides another" {
  var game = built([:add(:heap(100)), :add(:heap(100)), :drag(2, -2000, 0), :drag(3, -2000, 0)])
  let_foam_settle(edit game)
}

test "she can wear all 200 pieces, and a radiator gives them all back" {
  var game = built([
    :add(:heap(100)), :add(:heap(100)), :add(:rug(1000)), :add(:radiator), :drag(5, 2000, 0),
  ])
  for x in [1000.0, 200.0, 1000.0, 200.0, 1000.0, 200.0] { play(edit game, :walk(x)) }
  expect (game.scene.foam.worn(), game.scene.foam.loose()) == (200, 0)
  play(edit game, :walk(1200.0))
  let_foam_settle(edit game)
  expect (game.scene.foam.worn(), game.scene.foam.loose()) == (0, 200)
}

test "no play in a room that a player has built breaks a rule" (seed: u32) {
  set_time_limit(120s)
  var rng = random.new(seed)
  var game = Game(random_layout(edit rng).room())
  play(edit game, :pause(2))
  expect game.finish is none

  // She needs a charge before much can happen.
  if game.scene.room.rugs.first_where(rug => rug.top == 650.0) is some(rug) {
    for x in [rug.left, rug.right, rug.left, rug.right] {
      play(edit game, :walk(x.clamp(100, 1180)))
    }
  }

  for _ in 0..20 { play_fidget(edit game, random_fidget(edit rng)) }
}
