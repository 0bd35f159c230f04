// Play that only a room of a player's own makes possible.
import ./cat { Steer }
import ./changes { Change }
import ./game { Controls, Event, Game }
import ./house { built }
import ./referee { refereed_step }

const long_rug = Change.add(:rug(1280))

// A balloon that's added, and then moved by this many presses of Shift and the arrows.
fn balloon_at(index: Size, right: Int = 0, down: Int = 0) -> List<Change> {
  [Change.add(:balloon(none))]
    + List.filled(right, Change.nudge(index, 50, 0))
    + List.filled(down, Change.nudge(index, 0, 50))
}

fn Game.press_for(edit self, steer: Steer, ticks: Int) -> List<Event> {
  var events = List<Event>()
  for _ in 0..ticks { events.append(refereed_step(edit self, Controls { steer })) }
  events
}

// From a new room's start, she charges up and jumps from the middle of the room.
fn Game.run_and_jump(edit self) {
  for (steer, ticks) in [(Steer.right, 300), (Steer.left, 144), (Steer.straight, 24)] {
    _ = @press_for(steer, ticks)
  }

  @press_jump()
}

fn Game.wait_for(edit self, event: Event) {
  while not @press_for(:straight, 1).has(event) { expect @seconds() < 20.0 }
}

test "under any number of balloons she slips, never rises, and is down within a second" {
  (count, is_row) = each((1, false), (2, false), (4, false), (12, false), (6, true))
  var changes = [long_rug].list()
  for index in 3..3 + count {
    changes.append(balloon_at(index, down: if is_row { 0 } else { 2 }))
  }

  var game = built(changes)
  expect is_row
    or game.scene.balloons.all(balloon => balloon.center == game.scene.balloons[0].center)

  game.run_and_jump()
  game.wait_for(:slipped)
  expect game.seconds().is_near(12.3, 0.1)
  for _ in 0..120 {
    height = game.scene.cat.feet.y
    expect game.press_for(:straight, 1) == [] and game.scene.cat.feet.y >= height
  }

  expect game.scene.cat.feet.y == 650.0
}
