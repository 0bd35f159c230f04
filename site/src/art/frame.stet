// One frame of everything that moves, from the back to the front.
import ../rules/game { Game }
import ../rules/house { Level }
import ../rules/room { Room, floor_y }
import ../rules/scene { Scene }
import ./balloons { draw_balloons }
import ./cat_figure { draw_cat }
import ./field { draw_field, draw_spare_grip }
import ./foam_pieces { draw_loose_foam }
import ./furniture { draw_backdrop }
import ./pen { Pen }

pub fn draw_frame(pen: Pen, game: Game) {
  draw_shadow(pen, game.scene)
  draw_field(pen, game)
  draw_balloons(pen, game)
  draw_spare_grip(pen, game)
  draw_loose_foam(pen, game.scene.foam)
  draw_cat(pen, game)
}

// A room before she has moved in it.
pub fn draw_still(pen: Pen, room: Room, paper: Level) {
  draw_backdrop(pen, room, paper)
  draw_frame(pen, Game(room))
}

// Her shadow shows what she would land on.
fn draw_shadow(pen: Pen, scene: Scene) {
  feet = scene.cat.feet
  ground = scene.room.landing(feet.x, feet.y, floor_y) else floor_y
  nearness = 1.0 / (1.0 + (ground - feet.y) / 300.0)
  pen.oval(feet.x, ground + 2.0, scene.cat.radius * 1.2 * nearness, 4, "rgb(20 10 30 / 0.3)")
}
