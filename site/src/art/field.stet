// The static itself: lines of force, sparks from the rug, and the grip that she has to spare.
import math { pi, tau }
import ../rules/attraction { full_charge }
import ../rules/balloon { Balloon }
import ../rules/game { Game }
import ../rules/vector { Vector }
import ./pen { Pen, noise }

const spark_color = "#b9f3ff"

pub fn draw_field(pen: Pen, game: Game) {
  for balloon in game.scene.balloons { draw_lines_of_force(pen, game, balloon) }
  if game.scene.is_on_rug() and game.scene.cat.velocity.x != 0.0 { draw_sparks(pen, game) }
}

// Dots stream from her to a balloon, and are brighter the more of her weight it would bear.
fn draw_lines_of_force(pen: Pen, game: Game, balloon: Balloon) {
  strength = game.scene.attraction_to(balloon).grams() / F64(game.scene.weight())
  span = balloon.center - game.scene.cat.center()
  across = Vector(span.y, -span.x)
  pen.at(game.scene.cat.center(), () => {
    pen.fade(strength * 2.5 - 0.08)
    for bow in [-0.5, 0.0, 0.5] {
      for dot in 0..14 {
        along = (F64(dot) + (game.seconds() * 3.0).floor_mod(1.0)) / 14.0
        place = span * along + across * (bow * along * (1.0 - along))
        pen.dot(place.x, place.y, 1.9, spark_color)
      }
    }
  })
}

fn draw_sparks(pen: Pen, game: Game) {
  cat = game.scene.cat
  for spark in 0..3 {
    seed = game.ticks / 9 * 3 + spark
    pen.at(cat.feet - Vector(cat.facing * (12.0 + noise(seed) * 40.0), 0), () => {
      pen.rotate(-cat.facing * noise(seed + 50))
      pen.stroke("M0 0 l3 -7 -6 -2 4 -9", 1.8, spark_color)
    })
  }
}

// A dial on the balloon that she holds, which is empty just as her grip comes down to her weight.
pub fn draw_spare_grip(pen: Pen, game: Game) {
  :hanging(held) = game.hold else return
  weight = game.scene.weight()
  spare = F64(game.scene.grip() - weight) / F64(full_charge - weight)
  pen.at(game.scene.balloons[held].center - Vector(0, 6), () => {
    pen.dot(0, 0, 19, "rgb(20 10 30 / 0.45)")
    pen.rotate(-pi / 2.0)
    pen.wedge(16, spare * tau, "white")
  })
}
