// The shell of a room: its wallpaper, window and floor. None of this affects play.
import ../rules/house { Level }
import ../rules/room { floor_y, room_height, room_width }
import ../rules/vector { Vector }
import ./pen { Pen, noise }

type Pattern = stripes | diamonds | stars | tiles | boards

// `window` and `pictures` are the top left corners of those things.
data Decor { paint: Text, pattern: Pattern, window: Vector, pictures: Vector }

fn Decor.new(paint: Str, pattern: Pattern, window: Vector, pictures: Vector) -> Decor {
  Decor { paint, pattern, window, pictures }
}

table decor_of(level: Level) -> Decor {
  :bedroom => Decor("#35707a", :stripes, Vector(250, 150), Vector(520, 110))
  :landing => Decor("#6d4a72", :diamonds, Vector(960, 140), Vector(640, 80))
  :nursery => Decor("#47609c", :stars, Vector(370, 330), Vector(70, 70))
  :laundry => Decor("#43786c", :tiles, Vector(880, 150), Vector(350, 350))
  :study   => Decor("#74434a", :stripes, Vector(60, 80), Vector(570, 80))
  :attic   => Decor("#574a5e", :boards, Vector(640, 320), Vector(110, 110))
}

const faint_light = "rgb(255 255 255 / 0.055)"
const faint_shade = "rgb(20 10 30 / 0.14)"
const trim = "#d9c9b0"

pub fn draw_walls(pen: Pen, level: Level) {
  decor = decor_of(level)
  pen.box(0, 0, room_width, floor_y, decor.paint)
  for column in 0..=16 {
    pen.at(Vector(F64(column) * 80.0, 0), () => draw_paper(pen, decor.pattern))
  }

  draw_shade(pen)
  pen.at(decor.pictures, () => draw_missing_pictures(pen))
  pen.at(decor.window, () => draw_window(pen))
  draw_floor(pen)
}

// One strip of wallpaper, 80 wide.
fn draw_paper(pen: Pen, pattern: Pattern) {
  for row in 0..9 {
    y = F64(row) * 80.0
    match pattern {
      :stripes => pen.shape("M0 {y} h30 v80 h-30 z M38 {y} h4 v80 h-4 z", faint_light)
      :diamonds => pen.shape("M0 {y} l26 40 -26 40 -26 -40 z", faint_light)
      :stars => for offset in [10.0, 50.0] {
        pen.shape(
          "M{offset} {y + offset} q1 9 10 10 q-9 1 -10 10 q-1 -9 -10 -10 q9 -1 10 -10",
          "#ffffff1c",
        )
      }
      :tiles => pen.shape("M2 {y + 2.0} h76 v36 h-76 z M-38 {y + 42.0} h76 v36 h-76 z", faint_light)
      :boards =>
        pen.shape("M0 {y} h4 v80 h-4 z M{20 + row * 23 % 45} {y} h1 v50 h-1 z", faint_shade)
    }
  }
}

// The wall darkens toward the floor, so that white foam stands out there.
fn draw_shade(pen: Pen) {
  pen.gradient(room_width, floor_y, "rgb(20 10 30 / 0)", "rgb(20 10 30 / 0.38)")
  pen.box(0, 0, room_width, 20, faint_shade)
  pen.box(0, 0, room_width, 13, trim)
  pen.box(0, floor_y - 28.0, room_width, 28, "rgb(20 10 30 / 0.3)")
  pen.box(0, floor_y - 30.0, room_width, 3, "rgb(255 255 255 / 0.12)")
}

// The pictures are packed, and have left their nails and some unfaded wallpaper.
fn draw_missing_pictures(pen: Pen) {
  for (x, y, width, height) in [(0.0, 0.0, 84.0, 110.0), (106.0, 30.0, 66.0, 56.0)] {
    pen.box(x, y, width, height, faint_shade, corner: 2)
    pen.dot(x + width / 2.0, y - 10.0, 2.5, "#241a26")
  }
}

fn draw_window(pen: Pen) {
  pen.glow(Vector(90, 100), 330, "255 214 150", 0.26)
  pen.box(-10, -10, 200, 220, trim, corner: 4)
  pen.gradient(180, 200, "#7fa9d0", "#ffcf9a")
  pen.stroke("M22 44 h40 M34 36 h16 M118 66 h34", 12, "rgb(255 255 255 / 0.55)")
  pen.shape("M0 200 V130 l26 -22 26 22 v-8 h14 v-14 h9 v14 h30 v14 l36 -28 39 30 V200 z", "#9b8aa3")
  pen.box(0, 184, 180, 16, "#6d6480")
  pen.at(Vector(100, 184), () => draw_van(pen))
  pen.stroke("M90 0 v200 M0 96 h180", 6, trim)
  pen.box(-10, 210, 200, 5, faint_shade)
}

fn draw_van(pen: Pen) {
  pen.box(0, -38, 52, 32, "#fbf3e4", corner: 3)
  pen.shape("M53 -28 h12 l8 11 v11 h-20 z", "#d9594c")
  pen.shape("M57 -25 h7 l5 8 h-12 z", "#cfe6f2")
  pen.label("MOVERS", 26, -18, 10, "#d9594c")
  for x in [13.0, 61.0] { pen.dot(x, -5, 5.5, "#332b3d") }
}

fn draw_floor(pen: Pen) {
  pen.box(0, floor_y, room_width, room_height - floor_y, "#4a2f24")
  for row in 0..4 {
    for plank in 0..8 {
      x = F64(plank * 200 - row * 73 % 200)
      lightness = 40.0 - F64(row) * 3.5 + noise(row * 8 + plank) * 4.0
      pen.box(x, floor_y + F64(row) * 18.0, 198, 16.5, "hsl(25 38% {lightness}%)")
    }
  }
}
