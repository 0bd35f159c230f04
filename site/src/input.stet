// Which of the game's buttons are being held down.
import ./rules/cat { Steer }
import ./rules/game { Controls }

pub type Button = left | right | jump

// These are physical keys, so that W, A and D are in the same place on every layout.
pub table button_for(code: Str) -> Button? {
  "ArrowLeft" or "KeyA"          => :left
  "ArrowRight" or "KeyD"         => :right
  "ArrowUp" or "KeyW" or "Space" => :jump
  else                           => none
}

// `source` names the key or the finger, since two of them can hold the same button.
data Press { source: Text, button: Button }

pub type Input { presses: List<Press> = [] }

pub fn Input.new() -> Input { Input {} }

pub fn Input.is_down(self, source: Str) -> Bool { @presses.any(press => press.source == source) }

pub fn Input.press(edit self, source: Str, button: Button) {
  if not @is_down(source) { @presses.push(Press { source, button }) }
}

pub fn Input.release(edit self, source: Str) { @presses.retain(press => press.source != source) }

pub fn Input.holds(self, button: Button) -> Bool { @presses.any(press => press.button == button) }

// The later of two directions wins, since rubbing a rug means rolling from one key to the other.
pub fn Input.controls(self) -> Controls {
  steer: Steer = match @presses.last_where(press => press.button != :jump)?.button {
    some(:left) => :left
    some(:right) => :right
    else => :straight
  }

  Controls { steer, is_jump_held: @holds(:jump) }
}
