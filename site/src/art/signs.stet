// Labels that explain the first room, and fade once the player has got going.
import ../rules/game { Game }
import ../rules/room { radiator_height, tick }
import ../rules/vector { Vector }
import ./pen { Pen }

const seconds_shown = 5.0
const sign_height = 42.0

// The clock stops when she wins, so from then on they fade by the time since `won`.
pub fn draw_signs(pen: Pen, game: Game, won: F64?) {
  since_win = game.seconds() - (won else game.seconds())
  opacity = min(seconds_shown - F64(game.clock) * tick, 1.0) - since_win
  if opacity <= 0.0 { return }
  for (point, text) in signs_for(game) {
    pen.at(point, () => {
      pen.fade(opacity)
      draw_sign(pen, text)
    })
  }
}

// The top edge of the highest sign, whether or not they have faded.
pub fn top_of_signs(game: Game) -> F64 {
  highest = signs_for(game).map(((point, _)) => point.y).min() else panic("the wardrobe has a sign")
  highest - sign_height
}

fn signs_for(game: Game) -> List<(Vector, Text)> {
  room = game.scene.room
  var signs = List<(Vector, Text)>()
  for rug in room.rugs {
    signs.push((Vector(rug.middle() + 90.0, rug.top - 10.0), "1. Run here to charge"))
  }

  if game.scene.balloons.first() is some(balloon) {
    signs.push((balloon.center - Vector(0, 52), "2. Jump and cling"))
  }

  signs.push((Vector(room.wardrobe.middle(), room.wardrobe.top - 24.0), "3. Nap here"))
  for radiator in room.radiators {
    signs.push((radiator.foot - Vector(0, radiator_height + 8.0), "Drops foam"))
  }

  if room.spills.max_by(spill => spill.pieces) is some(largest) {
    signs.push((largest.foot + Vector(5, -50), "Foam weakens her"))
  }

  signs
}

// A paper tag whose point is at the origin.
fn draw_sign(pen: Pen, text: Str) {
  width = F64(text.size) * 9.0 + 28.0
  pen.box(-width / 2.0, -sign_height, width, 34, "#fff4de", corner: 8)
  pen.shape("M-8 -9 L0 0 L8 -9 z", "#fff4de")
  pen.label(text, 0, -19, 17, "#4a2f24")
}
