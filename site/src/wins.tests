// A quick way to win each room on the page. These were found by a search, and leave little slack.
import ./rules/house { Level }
import ./twin { Turn, Twin }

fn left(frames: Int) -> Turn { Turn { steer: :left, frames } }
fn right(frames: Int) -> Turn { Turn { steer: :right, frames } }
fn straight(frames: Int) -> Turn { Turn { frames } }
fn jump(turn: Turn) -> Turn { Turn { ..turn, jumps: true } }

fn winning_turns(level: Level) -> List<Turn> {
  match level {
    :bedroom => [
      right(8), left(18), right(16), jump(right(14)), jump(straight(12)), jump(right(12)),
    ]
    :landing => [
      right(32), left(32), right(10), jump(left(8)), jump(left(8)), jump(straight(8)),
      jump(left(12)),
    ]
    :nursery => [
      right(20), left(32), jump(right(10)), jump(straight(18)), right(24), jump(left(32)),
      jump(left(22)), jump(right(26)), jump(straight(26)), jump(right(14)), jump(right(12)),
    ]
    :laundry => [
      left(28), straight(26), right(30), left(16), right(14), left(10), jump(left(6)), right(34),
      left(20), jump(left(12)), jump(left(14)),
    ]
    :study => [
      left(12), right(12), left(8), jump(right(10)), jump(right(8)), jump(right(20)),
      jump(straight(6)), jump(right(12)),
    ]
    :attic => [
      right(14), left(22), right(16), left(22), jump(straight(4)), left(4), jump(straight(8)),
      jump(right(14)), jump(right(6)), jump(right(8)), jump(right(10)), jump(right(14)),
    ]
  }
}

// Wins the twin's room, and waits two seconds while she settles on her cushion.
pub fn win(edit twin: Twin, level: Level) {
  twin.play(winning_turns(level) + [straight(40)], (_, _) => {}, stride: 40)
  expect twin.game.finish is not none and twin.game.scene.cat.velocity.x == 0.0
}
