import test_tabs { BoundingBox, BrowserTab, css, wait }
import ./builder { in_house }
import ./phones { is_within, open_phone }
import ./player {
  choose_room, color_in, figure, grams_on_bar, grams_shown, hold_key, number, open_game, pixel_in,
  reach_first_balloon,
}
import ./rules/cat { Steer }
import ./rules/foam { Piece, place_on_fur }
import ./rules/game { Game }
import ./rules/house { Level }
import ./rules/referee { place_of }
import ./rules/vector { Vector }
import ./twin { Turn, Twin, first_climb, leap_right }
import ./wins { win }

with test_tabs

test "the wardrobe, the box, the rug and the radiator are drawn where the rules have them" {
  tab = open_game()
  expect color_in(tab, "#backdrop", 1040, 255) == "#b57b4b"
  expect color_in(tab, "#backdrop", 630, 554) == "#c99c68"
  expect color_in(tab, "#backdrop", 400, 652) == "#b03a4e"
  expect color_in(tab, "#backdrop", 38, 610) == "#93a3b1"
}

test "the cat, the balloons and the foam are drawn where the rules have them" {
  tab = open_game()
  expect color_in(tab, "#actors", 282, 628) == "#f6a44f"
  expect color_in(tab, "#actors", 680, 340) == "#f85973"
  expect color_in(tab, "#actors", 890, 260) == "#f8d359"
  expect color_in(tab, "#actors", 805, 615) != "clear"

  // Above the heap there's only a sign, which fades after her first move.
  expect color_in(tab, "#actors", 805, 595) == "#fff4de"
  tab.press("space")
  wait(5100ms)
  expect color_in(tab, "#actors", 805, 595) == "clear"
}

test "the bedroom's signs fade after a win that's quicker than they are" {
  set_time_limit(120s)
  var twin = Twin(:bedroom)
  wait(50ms)
  expect color_in(twin.tab, "#actors", 1090, 190) == "#fff4de"

  twin = Twin.in_tab(twin.tab, :bedroom)
  win(edit twin, :bedroom)
  expect figure(twin.tab, "time") == "3.9 s"
  expect color_in(twin.tab, "#actors", 1090, 190) == "clear"
}

test "the balloons glow only while she could hold one" {
  tab = open_game()
  hold_key(tab, "right", 700ms)
  expect grams_shown(tab, "on-touch") < grams_shown(tab, "weight")
  expect color_in(tab, "#actors", 948, 260) == "clear"
  hold_key(tab, "left", 1s)
  expect grams_shown(tab, "on-touch") >= grams_shown(tab, "weight")
  expect color_in(tab, "#actors", 948, 260) != "clear"
}

// The area of the dial's white wedge, from a grid of samples over the first balloon.
fn dial_area(tab: BrowserTab) -> Int {
  var area = 0
  for x in 662..704 by 3 {
    for y in 326..380 by 3 {
      if color_in(tab, "#actors", F64(x), F64(y)).ends_with("ff") { area += 9 }
    }
  }

  area
}

test "the dial on her balloon shows the grip that she has to spare" {
  set_time_limit(120s)
  tab = open_game()
  reach_first_balloon(tab)
  wait(500ms)

  // The whole dial has an area of about 800.
  spare = grams_on_bar(tab, "now") - grams_on_bar(tab, "mark")
  expect spare > 1500
  expect (dial_area(tab) - 800 * spare / (12_000 - grams_on_bar(tab, "mark"))).abs() < 45
}

test "foam is drawn where it lies, and then in the pile by the radiator" {
  tab = open_game()
  choose_room(tab, "2. The Landing")
  wait(100ms)
  expect color_in(tab, "#actors", 825, 635) != "clear"
  expect color_in(tab, "#actors", 1135, 635) == "clear"
  hold_key(tab, "right", 1400ms)
  hold_key(tab, "left", 1400ms)
  hold_key(tab, "right", 4s)
  expect color_in(tab, "#actors", 825, 635) == "clear"
  expect color_in(tab, "#actors", 1135, 635) != "clear"
}

test "the foam that she wears is drawn on her" {
  tab = open_game()
  choose_room(tab, "2. The Landing")
  hold_key(tab, "right", 1400ms)
  hold_key(tab, "left", 4s)
  expect number(tab, "worn") == 47

  // Against the wall her middle is at 41, 609, and these are on the lower half of the ball.
  tints: List<Text> = ["#ffffff", "#f4f1e6", "#d8f5e0", "#ffe3ea"]
  samples = List.filled_by(12, step => color_in(tab, "#actors", 19.0 + 4.0 * F64(step), 632))
  expect samples.count(color => tints.has(color)) >= 5
}

// The places where no foam is drawn. Foam is solid and pale, even at its edge or in her glow.
fn without_foam(tab: BrowserTab, places: [Vector]) -> List<Vector> {
  places.filter(place => {
    color = pixel_in(tab, "#actors", place.x, place.y)
    color.a < 255 or min(color.r, min(color.g, color.b)) < 150
  })
}

// She's drawn in front of the loose foam, with her head and tail sticking out.
fn in_view(game: Game, pieces: [Piece]) -> List<Vector> {
  cat = game.scene.cat
  pieces.filter_map(place_of).filter(place => (place - cat.center()).length() > cat.radius + 30.0)
}

// Looks for each flying piece in each frame, and returns how many it looked for.
fn watch_foam_fly(edit twin: Twin, turns: [Turn]) -> Int {
  var sightings = 0
  twin.play(turns, (tab, game) => {
    places = in_view(game, game.scene.foam.pieces.filter(piece => piece is :flying(_, _)))
    expect without_foam(tab, places) == []
    sightings += places.size
  })

  sightings
}

// Looks for the pieces on a cat who is upright. `is_shown` picks them by their place when she faces
// right, and leaves out those that her head or tail hides.
fn expect_coat(twin: Twin, is_shown: fn(Vector) -> Bool) {
  cat = twin.game.scene.cat
  offsets = List.filled_by(twin.game.scene.foam.worn(), place_on_fur).filter(is_shown)
  places = offsets.map(offset => cat.center() + Vector(offset.x * cat.facing, offset.y))
  expect places.size >= 3 and without_foam(twin.tab, places) == []
}

test "foam is drawn where it is: in a heap, flying to her, on her, falling, and in the pile" {
  set_time_limit(180s)
  var twin = Twin(:attic)
  expect without_foam(twin.tab, in_view(twin.game, twin.game.scene.foam.pieces)) == []

  sweep = [
    Turn { steer: :right, frames: 12 },
    Turn { steer: :left, frames: 40 },
    Turn { frames: 8 },
  ]
  expect watch_foam_fly(edit twin, sweep) >= 50
  expect twin.game.scene.foam.worn() > 38
  expect_coat(twin, offset => offset.x < 0.0 or offset.y > 10.0)

  // She runs on through the radiator, and leaves the foam falling behind her.
  expect watch_foam_fly(edit twin, [Turn { steer: :right, frames: 68 }]) >= 100
  expect twin.game.scene.foam.worn() == 0
  expect without_foam(twin.tab, in_view(twin.game, twin.game.scene.foam.pieces)) == []
}

// Whether the tints that only foam has can all be seen on her, whichever way up she is.
fn shows_her_foam(twin: Twin) -> Bool {
  middle = twin.game.scene.cat.center()
  var unseen: List<Text> = ["#f4f1e6", "#d8f5e0", "#ffe3ea"]
  for x in -24..=24 by 4 {
    for y in -24..=40 by 4 {
      color = color_in(twin.tab, "#actors", middle.x + F64(x), middle.y + F64(y))
      unseen.retain(tint => tint != color)
      if unseen.is_empty() { return true }
    }
  }

  false
}

test "she and her foam are drawn where she is as she climbs, hangs and sleeps" {
  set_time_limit(180s)
  var twin = Twin(:bedroom)
  twin.play(first_climb, expect_cat)
  expect twin.game.hold is :hanging(_) and shows_her_foam(twin)
  twin.play([leap_right, leap_right, Turn { frames: 20 }], expect_cat)
  expect twin.game.finish is not none and twin.game.scene.cat.velocity.x == 0.0
  expect_coat(twin, offset => offset.x < 0.0 and offset.y < 2.0)
}

fn expect_cat(tab: BrowserTab, game: Game) {
  middle = game.scene.cat.center()
  expect pixel_in(tab, "#actors", middle.x, middle.y).a == 255
}

test "a balloon in a draft is drawn where it pulls from" {
  var twin = Twin(:nursery)
  twin.play([Turn { frames: 30 }], (tab, game) => {
    center = game.scene.balloons[1].center
    expect color_in(tab, "#actors", center.x, center.y) == "#f8d359"
  })

  expect twin.game.scene.balloons[1].center.x > 500.0
}

test "on an upright phone, an arrow points to the wardrobe just while none of it is in view" {
  set_time_limit(120s)
  (level, way) = each((Level.bedroom, Steer.right), (Level.laundry, Steer.left))
  var twin = Twin.in_tab(open_phone(390, 664), level)
  stage = twin.tab.bounding_box(css(".stage"))
  expect is_within(twin.tab.bounding_box(css(".arrow")), stage)

  // She's in the middle of the view when she's in the middle of the room, and it's at an end when
  // she's within 320 of that.
  shown = 720.0 * stage.width / stage.height
  var seen = Set<Bool>()
  twin.play([Turn { steer: way, frames: 36 }], (tab, game) => {
    left = (1280.0 - shown) * ((game.scene.cat.feet.x - 320.0) / 640.0).clamp(0, 1)
    is_in_view = if way == :left { left < 250.0 } else { left + shown > 1030.0 }
    expect tab.count(css(".arrow")) == if is_in_view { 0 } else { 1 }
    expect is_in_view or tab.name_of(css(".arrow")) == "The wardrobe is to the {way.name}"
    seen.add(is_in_view)
  }, stride: 2)

  expect seen.size == 2

  twin.tab.press("r")
  twin.tab.resize(664, 390)
  wait(100ms)
  expect twin.tab.count(css(".arrow")) == 0
}

// The arrow's place in the room, when she's at `cat_x`.
fn arrow_in_room(tab: BrowserTab, cat_x: F64) -> BoundingBox {
  (stage, arrow) = (tab.bounding_box(css(".stage")), tab.bounding_box(css(".arrow")))
  expect is_within(arrow, stage)
  scale = 720.0 / stage.height
  left = (1280.0 - stage.width * scale) * ((cat_x - 320.0) / 640.0).clamp(0, 1)
  BoundingBox {
    x: left + (arrow.x - stage.x) * scale,
    y: (arrow.y - stage.y) * scale,
    width: arrow.width * scale,
    height: arrow.height * scale,
  }
}

// Whether a sign's paper is drawn at a place in the room, even if a narrow screen leaves it out.
fn has_sign_at(tab: BrowserTab, x: F64, y: F64) -> Bool {
  canvas = tab.bounding_box(css("#actors"))
  color = tab.color_at(css("#actors"), x / 1280.0 * canvas.width, y / 720.0 * canvas.height)
  (color.r, color.g, color.b) == (0xff, 0xf4, 0xde)
}

fn expect_no_sign_under_arrow(tab: BrowserTab, game: Game) {
  if tab.count(css(".arrow")) == 0 { return }
  balloon = game.scene.balloons[0].center
  expect has_sign_at(tab, balloon.x, balloon.y - 90.0)

  // A sign is wider than the arrow and 34 high, so it would be under one of its sides.
  arrow = arrow_in_room(tab, game.scene.cat.feet.x)
  for x in [arrow.x, arrow.x + arrow.width] {
    for step in 0..=8 {
      expect not has_sign_at(tab, x, arrow.y + arrow.height * F64(step) / 8.0)
    }
  }
}

test "the arrow hides none of the bedroom's signs, at the start or as she runs to the right" {
  set_time_limit(180s)
  (width, height) = each((390, 664), (360, 640), (320, 568), (375, 600), (430, 930))
  var twin = Twin.in_tab(open_phone(width, height), :bedroom)
  expect twin.tab.name_of(css(".arrow")) == "The wardrobe is to the right"
  twin.play(
    [Turn { frames: 2 }, Turn { steer: :right, frames: 36 }],
    expect_no_sign_under_arrow,
    stride: 3,
  )
  expect twin.tab.count(css(".arrow")) == 0
}

test "in a room with no signs, the arrow is level with the top of the wardrobe" {
  set_time_limit(120s)
  tab = open_phone(390, 664)
  in_house(tab, "Copy The Bedroom")
  tab.click("Play")
  arrow = arrow_in_room(tab, 300)
  expect (arrow.y + arrow.height / 2.0).is_near(250, 1)
}
