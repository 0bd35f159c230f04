// The game that's being played, and the buttons that are steering it.
import ./art/effects { Effects }
import ./input { Button, Input }
import ./rules/game { Event, Game }
import ./rules/house { Level }
import ./rules/records { NewRecords }
import ./rules/room { tick }
import ./saved
import ./sound { make_noise }

// A hidden tab gets no frames, so a longer gap than this many seconds counts as this.
const longest_frame = 0.1

pub var level = saved.bests.first_unfinished() else Level.bedroom
pub var game = Game(@level.room())
pub var marks = Effects()
pub var held = Input()
pub var is_paused = false

// The records that the latest win set.
pub var news = NewRecords {}

// Time that has passed on the screen, but doesn't yet add up to a tick.
var spare_seconds = 0.0

pub fn enter(next: Level) {
  @level = next
  @game = Game(next.room())
  @marks = Effects()
  @spare_seconds = 0.0
  resume()
}

pub fn advance(seconds: F64) {
  if @is_paused { return }
  @spare_seconds += min(seconds, longest_frame)
  while @spare_seconds >= tick {
    @spare_seconds -= tick
    events = @game.step(@held.controls())
    @marks.follow(@game, events)
    for event in events { respond_to(event) }
  }
}

fn respond_to(event: Event) {
  make_noise(event, @game.scene.foam.worn())
  if event == :arrived and @game.finish is some(finish) { @news = saved.add_finish(@level, finish) }
}

pub fn press(source: Str, button: Button) {
  if button == :jump and not @held.is_down(source) { @game.press_jump() }
  @held.press(source, button)
  resume()
}

pub fn release(source: Str) { @held.release(source) }

pub fn pause() {
  @is_paused = true
  @held = Input()
}

pub fn resume() { @is_paused = false }

// A key that's let go in another window or a dialog is never reported, so this lets go of them all.
pub fn step_away() {
  if @game.is_under_way() { pause() } else { @held = Input() }
}

task pause_when_away {
  loop {
    await Window.wait_for(["blur"])
    step_away()
  }
}
