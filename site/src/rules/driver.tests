// Helpers that play a game by its controls alone, while the referee watches every tick.
import random
import ./cat { Steer }
import ./foam { expect_settled, is_still }
import ./game { Controls, Event, Game }
import ./referee { refereed_step }
import ./room { ticks_per_second }
import ./vector { Vector }

// Returns all that happened in those ticks.
pub fn play_for(
  edit game: Game,
  ticks: Int,
  steer: Steer = :straight,
  is_jump_held: Bool = false,
) -> ignorable List<Event> {
  var events = List<Event>()
  for _ in 0..ticks {
    events.append(refereed_step(edit game, Controls { steer, is_jump_held }))
  }

  events
}

// It gives up after 20 seconds.
pub fn steer_until(edit game: Game, controls: Controls, is_done: fn(Game) -> Bool) {
  for _ in 0..20 * ticks_per_second {
    _ = refereed_step(edit game, controls)
    if is_done(game) { return }
  }
}

// The things that a player does.
pub type Move =
  | walk(x: F64)
  | rub(from: F64, to: F64)
  | jump(Steer)
  | bounce_up(top: F64)
  | await_balloon(index: Size, near: Vector)
  | pause(ticks: Int)

pub fn play(edit game: Game, move: Move) {
  match move {
    :walk(x) => {
      steer: Steer = if x > game.scene.cat.feet.x { :right } else { :left }
      steer_until(
        edit game,
        Controls { steer },
        it => (x - it.scene.cat.feet.x) * steer.sign < 22.0,
      )
      steer_until(edit game, Controls {}, it => it.scene.cat.velocity.x == 0.0)
    }
    :rub(from, to) => for _ in 0..8 {
      if game.scene.charge > 11_000 { return }
      play(edit game, :walk(from))
      play(edit game, :walk(to))
    }
    :jump(steer) => {
      game.press_jump()
      steer_until(
        edit game,
        Controls { steer },
        it => it.hold is :hanging(_) or it.scene.cat.ticks_to_jump > 0,
      )
    }
    :bounce_up(top) => {
      steer_until(edit game, Controls { is_jump_held: true }, it => it.scene.cat.feet.y < top)
      steer_until(edit game, Controls {}, it => it.scene.cat.is_on_ground)
    }
    :await_balloon(index, near) => steer_until(
      edit game,
      Controls {},
      it => (it.scene.balloons[index].center - near).length() < 40.0,
    )
    :pause(ticks) => play_for(edit game, ticks)
  }
}

// A stretch of aimless play.
pub data Fidget { controls: Controls, presses_jump: Bool, ticks: u8 }

pub fn play_fidget(edit game: Game, fidget: Fidget) -> ignorable List<Event> {
  if fidget.presses_jump { game.press_jump() }
  Controls { steer, is_jump_held } = fidget.controls
  play_for(edit game, Int(fidget.ticks) + 1, steer: steer, is_jump_held: is_jump_held)
}

pub fn random_fidget(edit rng: random.Rng) -> Fidget {
  controls = Controls { steer: Steer.all[rng.below(3)], is_jump_held: rng.below(6) == 0 }
  Fidget { controls, presses_jump: rng.below(3) == 0, ticks: u8(rng.below(120)) }
}

// Lets go of the controls until no piece is moving.
pub fn let_foam_settle(edit game: Game) {
  steer_until(edit game, Controls {}, it => is_still(it.scene.foam))
  expect_settled(game.scene.foam)
}
