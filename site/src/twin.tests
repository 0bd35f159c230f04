// Plays the page and a game of the test's own side by side, with the same keys. So a test knows
// exactly what each frame should show.
import test_tabs { BrowserTab, wait }
import ./player { choose_room, open_game, start_afresh }
import ./rules/cat { Steer }
import ./rules/game { Controls, Game }
import ./rules/house { Level }

// A frame has to be a whole number of ticks, or the two games would drift apart.
const frame = 50ms
const ticks_per_frame = 6

pub type Twin { pub readonly tab: BrowserTab, pub readonly game: Game }

// A direction to hold for some frames, which may begin with a press of jump.
pub data Turn { steer: Steer = :straight, frames: Int, jumps: Bool = false }

pub fn Twin.new(level: Level) -> Twin { Twin.in_tab(open_game(), level) }

pub fn Twin.in_tab(tab: BrowserTab, level: Level) -> Twin {
  choose_room(tab, "{level.number()}. {level.title}")
  start_afresh(tab)
  Twin { tab, game: Game(level.room()) }
}

// Calls `check` after every frame, or after every `stride` of them, which is quicker.
pub fn Twin.play(edit self, turns: [Turn], check: fn(BrowserTab, Game), stride: Int = 1) {
  for turn in turns {
    if turn.steer != :straight { @tab.key_down(turn.steer.name) }
    if turn.jumps {
      @tab.press("space")
      @game.press_jump()
    }

    for start in 0..turn.frames by stride {
      frames = min(stride, turn.frames - start)
      wait(frames * frame)
      for _ in 0..frames * ticks_per_frame { _ = @game.step(Controls { steer: turn.steer }) }
      check(@tab, @game)
    }

    if turn.steer != :straight { @tab.key_up(turn.steer.name) }
  }
}

// In the bedroom, she charges up and jumps to the first balloon.
pub const first_climb: List<Turn> = [
  Turn { steer: :right, frames: 14 },
  Turn { steer: :left, frames: 20 },
  Turn { steer: :right, frames: 30 },
  Turn { frames: 4 },
  Turn { frames: 16, jumps: true },
]

pub const leap_right = Turn { steer: :right, frames: 20, jumps: true }
