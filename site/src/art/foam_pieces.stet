// Packing peanuts. A piece keeps its own tint and angle wherever it goes.
import ../rules/foam { Foam, place_on_fur }
import ../rules/vector { Vector }
import ./pen { Pen }

const tints: List<Text> = ["#ffffff", "#f4f1e6", "#d8f5e0", "#ffffff", "#ffe3ea"]
const peanut = "M-5 1.6 C-2 -5 2 5 5 -1.6"

pub fn draw_loose_foam(pen: Pen, foam: Foam) {
  for index, piece in foam.pieces {
    match piece {
      :resting(position) => draw_peanut(pen, index, position)
      :flying(position, _) =>
        draw_peanut(pen, index, position, spin: (position.x + position.y) / 14.0)
      :worn(_) => continue
    }
  }
}

// This draws about the cat's middle.
pub fn draw_worn_foam(pen: Pen, foam: Foam) {
  for index, piece in foam.pieces {
    if piece is :worn(order) { draw_peanut(pen, index, place_on_fur(order)) }
  }
}

fn draw_peanut(pen: Pen, index: Int, position: Vector, spin: F64 = 0.0) {
  pen.at(position, () => {
    pen.rotate(F64(index) * 1.9 + spin)
    pen.stroke(peanut, 8.4, "#a9a6b4")
    pen.stroke(peanut, 6.6, tints[index % tints.size])
  })
}
