// The buttons that are steering her, and the pause. A pause lets go of them, and a press ends it.
import ./input { Button, Input }
import ./play

pub var held = Input()
pub var is_paused = false

pub fn press(source: Str, button: Button) {
  if button == :jump and not @held.is_down(source) { play.press_jump() }
  @held.press(source, button)
  resume()
}

pub fn release(source: Str) { @held.release(source) }

pub fn pause() {
  @is_paused = true
  @held = Input()
}

pub fn resume() { @is_paused = false }

// A key that's let go in another window or a dialog is never reported, so this lets go of them all.
pub fn step_away() {
  if play.game.is_under_way() { pause() } else { @held = Input() }
}

task pause_when_away {
  loop {
    await Window.wait_for(["blur"])
    step_away()
  }
}
