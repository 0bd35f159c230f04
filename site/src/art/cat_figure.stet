// The cat. She's drawn about her middle, or the belly that she hangs by, facing right. She's
// mirrored when she faces left.
import math { pi, tau }
import ../rules/attraction { full_charge }
import ../rules/cat { clean_radius }
import ../rules/game { Game }
import ../rules/vector { Vector }
import ./foam_pieces { draw_worn_foam }
import ./pen { Pen, noise }

const ginger = "#f6a44f"
const dark_ginger = "#d97b2e"
const cream = "#fff1dc"
const pink = "#f0868c"
const ink = "#35222a"

// A hanging cat's hind paws are drawn up to this far below the place that the rules call her feet.
// With her body at this angle from the upright, they're level with it.
const dangle = 36.0
const trailing_angle = 1.42

type Mood = calm | worried | asleep

// `frizz` is her share of a full charge, and `seconds` drives her tail and her blinking.
data Look { mood: Mood, frizz: F64, seconds: F64 }

pub fn draw_cat(pen: Pen, game: Game) {
  cat = game.scene.cat
  frizz = F64(game.scene.charge) / F64(full_charge)
  look = Look { mood: mood_of(game), frizz, seconds: game.seconds() }
  pen.glow(cat.center(), cat.radius + 60.0, "139 233 255", 0.5 * frizz)
  pen.at(if game.hold is :hanging(_) { cat.belly() } else { cat.center() }, () => {
    if look.mood == :asleep { draw_snores(pen, look.seconds) }
    if game.hold is :hanging(held) {
      up = game.scene.balloons[held].center - cat.belly()
      tilt = up.x.atan2(-up.y)
      pen.rotate(tilt)
      pen.scale(cat.facing, 1)
      draw_hanging(pen, game, look, (trailing_angle - tilt * cat.facing) * trailing_share(game))
    } else {
      pen.scale(cat.facing, 1)
      if look.mood == :asleep {
        draw_curled(pen, game, look)
      } else {
        draw_running(pen, game, look)
      }
    }
  })
}

fn mood_of(game: Game) -> Mood {
  if game.finish is not none and game.scene.cat.velocity.x == 0.0 { return :asleep }
  if game.is_slipping() or game.scene.cat.velocity.y > 700.0 { :worried } else { :calm }
}

fn draw_running(pen: Pen, game: Game, look: Look) {
  cat = game.scene.cat
  pace = min(cat.velocity.x.abs() / 200.0, 1.0)
  stride = if cat.is_on_ground { (cat.feet.x / 15.0).sin() * 11.0 * pace } else { 12.0 }
  pen.rotate((cat.velocity.y / 1400.0).clamp(-0.5, 0.5))

  sole = cat.radius - 3.5
  draw_leg(pen, Vector(-10, 6), Vector(-9.0 - stride * 0.5, sole), dark_ginger)
  draw_leg(pen, Vector(16, 6), Vector(17.0 + stride * 0.5, sole), dark_ginger)
  pen.at(Vector(3.0 - cat.radius, -3), () => draw_tail(pen, look))
  draw_leg(pen, Vector(-17, 6), Vector(-18.0 - stride, sole), ginger)
  draw_leg(pen, Vector(9, 6), Vector(9.0 + stride, sole), ginger)
  draw_body(pen, look)
  draw_worn_foam(pen, game.scene.foam)
  pen.at(Vector(9.0 + cat.radius * 0.5, -13.0 + stride * 0.12), () => draw_head(pen, look))
}

// How far she has to trail her hind legs behind her, from 0 to 1, to keep them out of a ledge.
fn trailing_share(game: Game) -> F64 {
  feet = game.scene.cat.feet
  top = game.scene.room.landing(feet.x, feet.y, feet.y + dangle) else return 0.0
  max(1.0 - (top - feet.y) / dangle, 0.0).sqrt()
}

// `bend` is the angle by which her body is swung back from her forelegs.
fn draw_hanging(pen: Pen, game: Game, look: Look, bend: F64) {
  pen.at(Vector {}, () => {
    pen.rotate(bend)
    pen.at(Vector(0, 18), () => draw_hindquarters(pen, game, look))
  })

  for side in [-1.0, 1.0] {
    draw_leg(pen, Vector(side * 13.0, 6), Vector(side * 21.0, -clean_radius - 9.0), ginger)
  }

  pen.at(Vector(1, -5), () => draw_head(pen, look))
}

fn draw_hindquarters(pen: Pen, game: Game, look: Look) {
  radius = game.scene.cat.radius
  kick = (look.seconds * (if look.mood == :worried { 24.0 } else { 3.0 })).sin() * 4.0
  for side in [-1.0, 1.0] {
    draw_leg(pen, Vector(side * 8.0, 14), Vector(side * 12.0, radius + 9.0 + side * kick), ginger)
  }

  pen.rotate(-pi / 2.0)
  pen.at(Vector(3.0 - radius, 0), () => {
    pen.rotate(-0.9)
    draw_tail(pen, look)
  })

  draw_body(pen, look)
  draw_worn_foam(pen, game.scene.foam)
}

fn draw_curled(pen: Pen, game: Game, look: Look) {
  pen.scale(1, 1.0 + (look.seconds * 2.2).sin() * 0.03)
  draw_body(pen, look)
  draw_worn_foam(pen, game.scene.foam)
  pen.stroke("M-23 2 q-6 13 24 11", 8, dark_ginger)
  pen.at(Vector(20, 0), () => draw_head(pen, look))
}

fn draw_snores(pen: Pen, seconds: F64) {
  for snore in 0..3 {
    risen = (seconds * 0.3 + F64(snore) / 3.0).floor_mod(1.0)
    pen.label("z", risen * 30.0, -34.0 - risen * 60.0, 20, "rgb(255 255 255 / {1.0 - risen})")
  }
}

fn draw_leg(pen: Pen, hip: Vector, paw: Vector, color: Str) {
  pen.stroke("M{hip.x} {hip.y} L{paw.x} {paw.y}", 7, color)
  pen.oval(paw.x + 0.5, paw.y, 4.6, 3.8, cream)
}

// Charge turns her tail into a bottle brush.
fn draw_tail(pen: Pen, look: Look) {
  sway = (look.seconds * 2.6).sin() * 7.0 * (1.0 - look.frizz * 0.7)
  for joint in 0..=9 {
    along = F64(joint) / 9.0
    place = Vector(-15.0 * (along * 2.0).sin() + sway * along * along, -30.0 * along.pow(1.3))
    color = if joint >= 8 { cream } else if joint % 4 < 2 { ginger } else { dark_ginger }
    pen.at(place, () => draw_fur(pen, Vector(4.2, 4.2), 7, 5.0 * look.frizz, color))
  }
}

fn draw_body(pen: Pen, look: Look) {
  quiver = 1.0 + (look.seconds * 14.0).sin() * 0.1
  draw_fur(pen, Vector(25, 15), 24, 11.0 * look.frizz * quiver, ginger)
  pen.oval(4, 8, 14, 6, cream)
  pen.stroke("M-15 -10 l2 7 M-7 -13 l1.5 9 M1 -13 l1 7", 3.2, dark_ginger)
}

// An oval of fur, with tufts that stand out from it by up to `length`.
fn draw_fur(pen: Pen, radii: Vector, tufts: Int, length: F64, color: Str) {
  pen.oval(0, 0, radii.x, radii.y, color)
  points = List.filled_by(2 * tufts, index => {
    angle = tau * F64(index) / F64(2 * tufts)
    out = if index % 2 == 0 { length * (0.6 + 0.4 * noise(index)) } else { -1.0 }
    Vector(angle.cos() * (radii.x + out), angle.sin() * (radii.y + out))
  })

  pen.polygon(points, color)
}

fn draw_head(pen: Pen, look: Look) {
  pen.shape("M-15 -3 L-14 -23 L-2 -11 z M15 -3 L15 -23 L3 -11 z", ginger)
  draw_fur(pen, Vector(16, 13.5), 16, 5.5 * look.frizz, ginger)
  pen.shape("M-12.5 -9 L-12 -18 L-6.5 -12 z M13 -9 L13 -18 L7.5 -12 z", pink)
  pen.stroke("M-2.5 -11.5 v3 M1.5 -12 v4.5 M5.5 -11.5 v3", 1.7, dark_ginger)
  pen.oval(2, 7, 8, 5.5, cream)
  for x in [-5.0, 9.0] { pen.at(Vector(x, -1), () => draw_eye(pen, look)) }
  pen.shape("M-0.4 3.4 h4.8 l-2.4 3 z", pink)
  pen.stroke("M-8 5 l-13 -2 M-8 8 l-12 3 M12 5 l13 -2 M12 8 l12 3", 0.9, cream)
  if look.mood == :worried {
    pen.oval(2, 9.5, 2, 2.4, ink)
  } else {
    pen.stroke("M-2 8 q2.4 2 4 -1.4 q1.6 3.4 4 1.4", 1, ink)
  }
}

fn draw_eye(pen: Pen, look: Look) {
  is_blinking = look.seconds.floor_mod(3.7) > 3.57
  if look.mood == :asleep or is_blinking {
    pen.stroke("M-3.4 0 q3.4 3.4 6.8 0", 1.4, ink)
    return
  }

  size = 3.9 + look.frizz * 1.1
  pen.dot(0, 0, size, "#f3fbd8")
  pen.dot(0.7, 0, if look.mood == :worried { 1.7 } else { size - 1.3 }, ink)
  pen.dot(1.6, -1.2, 1, "white")
}
