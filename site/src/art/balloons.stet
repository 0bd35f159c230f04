// The balloons, and the drafts that carry some of them.
import ../rules/balloon { Balloon, balloon_radius }
import ../rules/game { Game }
import ../rules/room { Mooring, Room }
import ../rules/vector { Vector }
import ./pen { Pen, noise }

const hues = [350, 46, 285]

pub fn draw_balloons(pen: Pen, game: Game) {
  for index, balloon in game.scene.balloons {
    if balloon.mooring.drift != Vector {} { draw_draft(pen, balloon.mooring, game.seconds()) }

    // The balloons light up while she has the grip to hold one.
    if game.scene.could_hold() { pen.glow(balloon.center, 78, "139 233 255", 0.9) }
    pen.at(
      balloon.center,
      () => draw_balloon(pen, balloon, hues[index % hues.size], game.seconds()),
    )
  }
}

fn draw_balloon(pen: Pen, balloon: Balloon, hue: Int, seconds: F64) {
  wave = (seconds * 1.7 + F64(hue)).sin() * 10.0
  pen.rotate(balloon.velocity.x / 600.0)
  pen.stroke("M0 {balloon_radius} q{wave} 26 0 48 t{-wave / 2.0} 44", 1.4, "#f4e9d8b0")
  pen.shape("M0 {balloon_radius} l-6 11 h12 z", "hsl({hue} 72% 50%)")
  pen.oval(0, 0, balloon_radius, balloon_radius + 4.0, "hsl({hue} 76% 55%)")
  pen.oval(-3, -4, balloon_radius - 4.0, balloon_radius - 1.0, "hsl({hue} 92% 66%)")
  pen.stroke("M-27 -12 q3 -14 15 -19", 5, "#ffffffa0")
}

// Wisps of air, along the way that a balloon will go.
fn draw_draft(pen: Pen, mooring: Mooring, seconds: F64) {
  for wisp in 0..9 {
    along = (seconds * 0.16 + F64(wisp) / 9.0).floor_mod(1.0)
    pen.at(mooring.home + mooring.drift * (along * 1.3 - 0.25), () => {
      pen.rotate(mooring.drift.y.atan2(mooring.drift.x))
      opacity = min(along, 1.0 - along) * 0.7
      pen.stroke(
        "M-24 {noise(wisp) * 70.0 - 35.0} q12 -7 24 0 t24 0",
        2,
        "rgb(255 255 255 / {opacity})",
      )
    })
  }
}

// For the editor: the way that each balloon will drift, and its ghost at the far end.
pub fn draw_drifts(pen: Pen, room: Room) {
  for index, mooring in room.moorings {
    if mooring.drift == Vector {} { continue }
    dots = (mooring.drift.length() / 20.0).to_int_clamped()
    for dot in 1..dots {
      place = mooring.home + mooring.drift * (F64(dot) / F64(dots))
      pen.dot(place.x, place.y, 3, "#ffffffb0")
    }

    pen.at(mooring.home + mooring.drift, () => {
      pen.fade(0.35)
      draw_balloon(pen, Balloon(mooring), hues[index % hues.size], 0.0)
    })
  }
}
