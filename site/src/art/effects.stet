// Marks that linger for a moment: the path of a jump, and the flash of a zap or a catch.
import math { tau }
import ../rules/game { Event, Game }
import ../rules/vector { Vector }
import ./pen { Pen, noise }

const lifetime = 0.9

// A mark with no event is a dot in her trail.
data Mark { event: Event?, place: Vector, made: F64 }

// `won` is when she reached the wardrobe, in the game's seconds.
pub type Effects { marks: List<Mark> = [], pub readonly won: F64? = none }

pub fn Effects.new() -> Effects { Effects {} }

// Call this after each tick.
pub fn Effects.follow(edit self, game: Game, events: [Event]) {
  (place, made) = (game.scene.cat.center(), game.seconds())
  @marks.retain(mark => made - mark.made < lifetime)
  for event in events { @marks.push(Mark { event, place, made }) }
  if events.has(:arrived) { @won = made }
  is_flying = not game.scene.cat.is_on_ground and game.hold is not :hanging(_)
  if is_flying and game.ticks % 4 == 0 { @marks.push(Mark { event: none, place, made }) }
}

pub fn Effects.draw(self, pen: Pen, seconds: F64) {
  for mark in @marks {
    age = (seconds - mark.made) / lifetime
    pen.at(mark.place, () => {
      pen.fade(1.0 - age)
      draw_mark(pen, mark.event, age)
    })
  }
}

// `age` runs from 0 to 1.
fn draw_mark(pen: Pen, event: Event?, age: F64) {
  match event {
    none => pen.dot(0, 0, 2.4, "#ffffffb0")
    some(:zapped) => {
      draw_burst(pen, 30.0 + 70.0 * age.sqrt(), 4, "#fff29a")
      pen.label("ZAP!", 0, -80.0 - 40.0 * age, 30, "#fff29a")
    }
    some(:caught) => draw_burst(pen, 26.0 + 36.0 * age.sqrt(), 1.5, "#8be9ff")
    some(:arrived) => draw_burst(pen, 30.0 + 120.0 * age.sqrt(), 3, "#f0c469")
    some(:slipped) => pen.label("mrrp!", 56, -20.0 * age, 20, "white")
    some(:jumped | :bounced | :gathered_foam) => return
  }
}

fn draw_burst(pen: Pen, radius: F64, width: F64, color: Str) {
  for ray in 0..9 {
    pen.at(Vector {}, () => {
      pen.rotate(tau * F64(ray) / 9.0)
      pen.stroke("M{radius * (0.7 + 0.3 * noise(ray))} 0 l9 -4 -1 8 10 -4", width, color)
    })
  }
}
