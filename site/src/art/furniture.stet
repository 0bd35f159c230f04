// The things in a room that never move. Each is drawn from the top left corner of its ledge.
import ../rules/house { Level }
import ../rules/room { Furniture, Ledge, Room, floor_y, radiator_height, radiator_width }
import ../rules/vector { Vector }
import ./pen { Pen }
import ./walls { draw_walls }

const dark_wood = "#5e3826"
const wood = "#8a5636"
const light_wood = "#b57b4b"
const brass = "#f0c469"
const shadow = "rgb(20 10 30 / 0.2)"

pub fn draw_backdrop(pen: Pen, room: Room, paper: Level) {
  draw_walls(pen, paper)

  // What's lower stands in front, so that every ledge can be seen.
  pieces = room.furniture.sorted_by(piece => piece.ledge.top.to_int_clamped())
  behind = pieces.count(piece => piece.ledge.top <= room.wardrobe.top)
  for piece in pieces[..behind] { pen.at(piece.ledge.corner(), () => draw_piece(pen, piece)) }
  pen.at(room.wardrobe.corner(), () => draw_wardrobe(pen, room.wardrobe))
  for piece in pieces[behind..] { pen.at(piece.ledge.corner(), () => draw_piece(pen, piece)) }
  for rug in room.rugs { pen.at(rug.corner(), () => draw_rug(pen, rug)) }
  for radiator in room.radiators {
    pen.at(radiator.foot - Vector(radiator_width / 2.0, radiator_height), () => draw_radiator(pen))
  }
}

fn draw_piece(pen: Pen, piece: Furniture) {
  // One that's too small for its details is drawn larger, and squeezed.
  (width, height) = (max(piece.ledge.width(), 110.0), max(floor_y - piece.ledge.top, 50.0))
  pen.scale(piece.ledge.width() / width, (floor_y - piece.ledge.top) / height)
  match piece.kind {
    :boxes => draw_box(pen, width, height)
    :dresser => draw_dresser(pen, width, height)
    :shelf => draw_shelf(pen, width)
    :cat_tree => draw_cat_tree(pen, width, height)
  }
}

fn draw_wardrobe(pen: Pen, ledge: Ledge) {
  (width, height) = (ledge.width(), floor_y - ledge.top)
  middle = width / 2.0
  pen.glow(Vector(middle, -10), 170, "255 220 130", 0.5)
  pen.box(2, 12, width + 4.0, height - 12.0, shadow)
  for x in [16.0, width - 38.0] { pen.box(x, height - 20.0, 22, 22, dark_wood, corner: 4) }
  pen.box(10, 10, width - 20.0, height - 26.0, dark_wood)
  for x in [18.0, middle + 2.0] {
    pen.at(Vector(x, 32), () => draw_door(pen, middle - 20.0, height - 60.0))
  }

  for x in [middle - 9.0, middle + 9.0] { pen.dot(x, height * 0.56, 4.5, brass) }
  pen.box(5, 10, width - 10.0, 12, wood)
  pen.box(0, 0, width, 11, light_wood, corner: 3)
  pen.box(middle - 48.0, -13, 96, 15, "#c8455a", corner: 8)
  pen.stroke("M{middle - 36.0} -8 h72", 2, "#e87c88")
  for x in [middle - 49.0, middle + 49.0] { pen.dot(x, -4, 4, brass) }
}

fn draw_door(pen: Pen, width: F64, height: F64) {
  pen.box(0, 0, width, height, wood, corner: 3)
  panel = width - 30.0
  pen.shape("M15 44 q{panel / 2.0} -50 {panel} 0 V{height * 0.62} H15 z", "#774830")
  pen.box(15, height * 0.68, panel, height * 0.27, "#774830", corner: 3)
}

fn draw_box(pen: Pen, width: F64, height: F64) {
  pen.box(6, 6, width, height - 6.0, shadow)
  pen.box(0, 0, width, height + 2.0, "#a87c50", corner: 2)
  pen.box(0, 0, width, 8, "#c99c68", corner: 2)
  pen.shape("M{width / 2.0 - 10.0} 0 h20 v26 l-5 -3 -5 3 -5 -3 -5 3 z", "#dcc090")
  pen.label("FRAGILE", width / 2.0, height / 2.0 + 16.0, 16, "#8c2f28")
  pen.stroke("M12 30 v-13 m-4 4 l4 -4 4 4 M24 30 v-13 m-4 4 l4 -4 4 4", 1.6, dark_wood)
}

fn draw_dresser(pen: Pen, width: F64, height: F64) {
  for x in [12.0, width - 26.0] { pen.box(x, height - 14.0, 14, 16, dark_wood, corner: 3) }
  pen.box(5, 4, width - 10.0, height - 16.0, "#4f8f88", corner: 3)
  drawer = (height - 30.0) / 3.0
  for row in 0..3 {
    y = 15.0 + F64(row) * drawer
    pen.box(13, y, width - 26.0, drawer - 5.0, "#6aaea4", corner: 3)
    pen.dot(width / 2.0, y + drawer / 2.0 - 2.0, 4, brass)
  }

  pen.box(0, 0, width, 9, light_wood, corner: 3)
}

// A shelf has slats, since static can pull foam through it.
fn draw_shelf(pen: Pen, width: F64) {
  for x in [26.0, width - 26.0] {
    pen.stroke("M{x} 10 v30 l{(width / 2.0 - x).sign() * 24.0} -28", 5, "#2b2230")
  }

  pen.box(0, 5, width, 14, shadow)
  pen.box(0, 4, width, 9, wood, corner: 2)
  for slat in 0..(width / 10.0).to_int_clamped() {
    pen.box(F64(slat) * 10.0 + 1.0, 0, 8, 6, "#cf9760", corner: 1.5)
  }
}

fn draw_cat_tree(pen: Pen, width: F64, height: F64) {
  left = width / 2.0 - 15.0
  pen.box(left, 0, 30, height, "#b99c6c")
  for turn in 2..(height / 8.0).to_int_clamped() {
    pen.stroke("M{left + 1.0} {turn * 8} l28 -4", 1.5, "#8e744c")
  }

  pen.box(left - 40.0, height - 12.0, 110, 14, wood, corner: 5)
  pen.stroke("M28 16 v50", 1.5, "#e8dcc4")
  pen.dot(28, 72, 8, brass)
  pen.box(4, 6, width - 8.0, 14, wood, corner: 5)
}

// A rug on the floor shows more of itself than one that's seen from the side.
fn draw_rug(pen: Pen, rug: Ledge) {
  width = max(rug.width(), 50.0)
  pen.scale(rug.width() / width, 1)
  depth = if rug.top == floor_y { 34.0 } else { 14.0 }
  for thread in 0..(depth / 4.0).to_int_clamped() {
    pen.stroke("M-6 {thread * 4 + 2} H{width + 6.0}", 1.5, "#f0dcb4")
  }

  pen.box(0, -1, width, depth, "#b03a4e", corner: 3)
  pen.box(6, depth * 0.14, width - 12.0, depth * 0.66, "#7d2745", corner: 2)
  count = (width / 32.0).to_int_clamped()
  for index in 0..count {
    x = 8.0 + (width - 16.0) * (F64(index) + 0.5) / F64(count)
    half = depth * 0.25
    color = if index % 2 == 0 { brass } else { "#5fc2c4" }
    pen.shape("M{x - 11.0} {depth * 0.47} l11 {-half} 11 {half} -11 {half} z", color)
  }
}

fn draw_radiator(pen: Pen) {
  pen.glow(Vector(40, 36), 90, "255 130 90", 0.28)
  pen.stroke("M4 14 h72 M4 58 h72 M12 60 v15 M68 60 v15", 6, "#66727f")
  for fin in 0..6 {
    x = F64(fin) * 13.8
    pen.box(x, 0, 11, 69, "#93a3b1", corner: 5.5)
    pen.box(x + 2.0, 5, 3, 56, "#c4d0d9", corner: 1.5)
  }

  pen.box(79, 8, 7, 12, "#d9594c", corner: 2)
}
