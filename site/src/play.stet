// The climb that's being played, which moves on by whole ticks.
import ./art/effects { Effects }
import ./here
import ./rules/game { Controls, Event, Game }
import ./rules/room { tick }
import ./sound { make_noise }

// A hidden tab gets no frames, so a longer gap than this many seconds counts as this.
const longest_frame = 0.1

pub var game = Game(here.place.room())
pub var marks = Effects()

// Time that has passed on the screen, but doesn't yet add up to a tick.
var spare_seconds = 0.0

pub fn start() {
  @game = Game(here.place.room())
  @marks = Effects()
  @spare_seconds = 0.0
}

pub fn press_jump() { @game.press_jump() }

pub fn advance(seconds: F64, controls: Controls) {
  @spare_seconds += min(seconds, longest_frame)
  while @spare_seconds >= tick {
    @spare_seconds -= tick
    events = @game.step(controls)
    @marks.follow(@game, events)
    for event in events { respond_to(event) }
  }
}

fn respond_to(event: Event) {
  make_noise(event, @game.scene.foam.worn())
  if event == :arrived and @game.finish is some(finish) { here.add_finish(finish) }
}
