import test_tabs { BoundingBox, BrowserTab, css, wait }
import ./builder { add_balloon, add_heap, add_long_rug, in_house, open_editor, play_and_jump }
import ./phones { is_within, open_phone, screens }
import ./player {
  color_in, figure, grams_on_bar, grams_shown, hold_agrees_with, hold_key, is_holding, number,
  open_game, reach_first_balloon,
}
import ./rules/game { Game }
import ./rules/referee { grip_by_hand, weight_by_hand, worn_by_hand }
import ./twin { Turn, Twin, first_climb, leap_right }

with test_tabs

fn readings(tab: BrowserTab) -> List<Text> { tab.texts(css("#grip, #weight, #on-touch")) }

// How far along its bar something ends, from 0 to 1.
fn share(tab: BrowserTab, gauge: Str, part: Str) -> F64 {
  bar = tab.bounding_box(css("{gauge} .bar"))
  box = tab.bounding_box(css("{gauge} {part}"))
  (box.x + box.width - bar.x) / bar.width
}

test "she starts clean and uncharged, and the clock waits for her first move" {
  tab = open_game()
  wait(1s)
  expect tab.texts(css(".gauges b")) == ["0%", "0.0 kg", "4.0 kg", "0 on her", "0.0 s"]
  expect tab.texts(css(".gauges small")) == ["0.0 kg on a balloon", "24 loose"]
  expect not tab.screen().words().list().has("g")

  // In half a second she runs 144, which gains 1,728 and leaks 120, out of 12,000.
  hold_key(tab, "right", 500ms)
  expect (figure(tab, "charge"), figure(tab, "time")) == ("13%", "0.5 s")
}

test "the figures and the bars agree with the law while she hangs" {
  tab = open_game()
  reach_first_balloon(tab)
  (charge, worn, grip) = (number(tab, "charge"), number(tab, "worn"), grams_on_bar(tab, "now"))
  expect worn > 0 and grams_on_bar(tab, "mark") == 4000 + 5 * worn
  expect grams_on_bar(tab, "promise") == grip

  // Her grip is 6,322 g, and she weighs 4,045.
  expect readings(tab) == ["6.3 kg", "4.1 kg", "6.3 kg on a balloon"]

  // The charge is shown to the nearest percent, and half of one is worth up to 60 grams.
  expect (grip - charge * 120 * 20 / (20 + worn)).abs() <= 60
  expect share(tab, ".grip", ".now").is_near(F64(grip) / 12_000.0, 0.01)
  expect share(tab, ".grip", ".mark").is_near(0.34, 0.01)
  expect share(tab, ".charge", "i").is_near(F64(charge) / 100.0, 0.01)
  expect share(tab, ".foam", "i").is_near(F64(worn) / 24.0, 0.01)
}

test "in every frame, she holds on just when the displayed grip bears her weight" {
  set_time_limit(120s)
  tab = open_game()
  reach_first_balloon(tab)
  always(
    () => hold_agrees_with(tab, "grip") and number(tab, "worn") + number(tab, "loose") == 24,
    () => {
      while grams_shown(tab, "grip") >= grams_shown(tab, "weight") {
        expect color_in(tab, "#actors", 680, 450) != "clear"
        wait(250ms)
      }

      wait(1s)
    },
  )

  // She has dropped onto the box.
  expect color_in(tab, "#actors", 680, 530) != "clear"
  expect share(tab, ".grip", ".promise").is_near(F64(grams_shown(tab, "on-touch")) / 12_000.0, 0.01)
  expect grams_shown(tab, "grip") < grams_shown(tab, "on-touch") / 4
}

test "the radiator empties the charge and the foam together" {
  tab = open_game()
  hold_key(tab, "right", 900ms)
  hold_key(tab, "left", 1200ms)
  expect (figure(tab, "worn"), figure(tab, "loose"), figure(tab, "weight"))
    == ("4 on her", "20 loose", "4.1 kg")
  expect grams_on_bar(tab, "mark") == 4020
  always(
    () => (number(tab, "charge") == 0) == (number(tab, "worn") == 0),
    () => hold_key(tab, "left", 600ms),
  )
  expect (figure(tab, "charge"), figure(tab, "loose")) == ("0%", "24 loose")
}

// Tries every figure. Of those on the same side of her weight, it takes the nearest, or the higher
// of two. So her weight itself gets the lowest that would hold her.
fn kilograms(grams: Int, weight: Int) -> Text {
  figures = List.filled_by(121, step => 100 * step).filter(it => (it < weight) == (grams < weight))
  nearest = figures.min_by(it => ((it - grams).abs(), -it)) else panic("each side has a figure")
  expect (nearest - grams).abs() < 100
  "{(F64(nearest) / 1000.0).to_fixed(1)} kg"
}

fn expect_exact_figures(tab: BrowserTab, game: Game) {
  (grip, weight, worn) =
    (grip_by_hand(game.scene), weight_by_hand(game.scene), worn_by_hand(game.scene))
  on_touch = game.scene.charge * 20 / (20 + worn)
  loose = game.scene.foam.pieces.size - worn
  expect tab.texts(css("#grip, #weight, #on-touch, #worn, #loose")) == [
    kilograms(grip, weight),
    kilograms(weight, weight),
    "{kilograms(on_touch, weight)} on a balloon",
    "{worn} on her",
    "{loose} loose",
  ]
  expect ["now", "mark", "promise"].map(part => grams_on_bar(tab, part)) == [grip, weight, on_touch]
  expect is_holding(tab) == (game.hold is not :free)
  expect share(tab, ".grip", ".now").is_near(F64(grip) / 12_000.0, 0.001)
  expect share(tab, ".grip", ".mark").is_near(F64(weight) / 12_000.0, 0.01)
}

test "every frame shows the grip that decides her hold, as she runs, hangs, leaps and slips" {
  set_time_limit(120s)
  var twin = Twin(:bedroom), holds = List<Text>()
  twin.play(first_climb + [leap_right, Turn { frames: 60 }], (tab, game) => {
    expect_exact_figures(tab, game)
    hold = match game.hold {
      :free => "free"
      :hanging(_) => "hanging"
      :pushing_off(_, _) => "leaping"
    }

    if holds.last() != hold { holds.push(hold) }
  })

  expect holds == ["free", "hanging", "leaping", "free", "hanging", "free"]
}

test "every frame shows the exact figures while she's smothered, and when a radiator clears her" {
  set_time_limit(120s)
  var twin = Twin(:landing)
  twin.play(
    [Turn { steer: :right, frames: 28 }, Turn { steer: :left, frames: 28 }],
    expect_exact_figures,
  )
  expect figure(twin.tab, "worn") == "47 on her"
  twin.play([Turn { steer: :right, frames: 40 }], expect_exact_figures)
  expect figure(twin.tab, "worn") == "0 on her"
}

test "on any screen, a long time fits inside its gauge, and keeps off its edges" {
  set_time_limit(120s)
  tab = open_phone(390, 664)
  tab.set_frame_rate(10)
  tab.press("space")
  wait(10s)
  expect figure(tab, "time").size == "10.0 s".size
  for (width, height) in screens {
    tab.resize(width, height)
    gauge = tab.bounding_box(css(".time"))
    inside = BoundingBox { ..gauge, x: gauge.x + 5.0, width: gauge.width - 10.0 }
    time = tab.bounding_box(css("#time"))
    expect is_within(time, inside) and not tab.overflows_horizontally(css(".time span"))

    // There's room for another digit too, so "100.0 s" needn't be waited for.
    expect is_within(BoundingBox { ..time, width: time.width * 1.21 }, inside)
  }
}

// From a new room's start she runs right and back, clear of both walls, and is left running.
fn run_there_and_back(tab: BrowserTab) {
  tab.click("Play")
  hold_key(tab, "right", 2800ms)
  tab.key_down("left")
  wait(2s)
}

test "a full charge is 12.0 kg on a balloon, and half of that with 20 pieces on" {
  set_time_limit(120s)
  tab = open_editor("New room")
  add_long_rug(tab)
  run_there_and_back(tab)
  expect readings(tab) == ["0.0 kg", "4.0 kg", "12.0 kg on a balloon"]
  tab.key_up("left")

  tab.click("Edit")
  add_heap(tab, 20)
  run_there_and_back(tab)
  expect (figure(tab, "charge"), figure(tab, "worn")) == ("100%", "20 on her")
  expect readings(tab) == ["0.0 kg", "4.1 kg", "6.0 kg on a balloon"]
}

test "she weighs 5.0 kg with 200 pieces on, until she touches a radiator" {
  set_time_limit(120s)
  tab = open_editor("New room")
  add_long_rug(tab)
  add_heap(tab, 200)
  tab.click("Add radiator")
  for _ in 0..20 { tab.press_in("Radiator 1", "shift+left") }
  run_there_and_back(tab)

  // It takes a second lap to gather it all.
  tab.key_up("left")
  hold_key(tab, "right", 1500ms)
  tab.key_down("left")
  wait(1500ms)
  expect figure(tab, "worn") == "200 on her"
  expect readings(tab) == ["0.0 kg", "5.0 kg", "1.1 kg on a balloon"]
  wait(2s)
  expect readings(tab) == ["0.0 kg", "4.0 kg", "0.0 kg on a balloon"]
}

// The nearest tenth is on the wrong side of her weight for just a few ticks, so this has a frame
// for each.
test "in every frame of a slip, she holds on just when the printed grip bears the printed weight" {
  set_time_limit(180s)
  (pieces, first_fall) = each((0, (3900, 4000)), (1, (4000, 4100)), (21, (4100, 4200)))
  tab = open_editor("New room")
  add_long_rug(tab)
  add_balloon(tab, down: 1)
  if pieces > 0 { add_heap(tab, pieces) }
  play_and_jump(tab)
  wait(1s)
  expect is_holding(tab) and number(tab, "worn") == pieces
  while grams_on_bar(tab, "now") > 4400 { wait(100ms) }

  // While she hangs, the grip that she'd have on a balloon is the one that she has.
  tab.set_frame_rate(120)
  always(
    () => hold_agrees_with(tab, "grip") and hold_agrees_with(tab, "on-touch"),
    () => {
      while is_holding(tab) { wait(8ms) }
      expect (grams_shown(tab, "grip"), grams_shown(tab, "weight")) == first_fall
      wait(200ms)
    },
  )
}

test "on any screen, each figure that's shown fits inside its gauge, clear of the others" {
  set_time_limit(120s)
  tab = open_phone(390, 664)
  in_house(tab, "New room")
  add_long_rug(tab)
  run_there_and_back(tab)
  expect figure(tab, "charge") == "100%"
  for (width, height) in screens + [(1280, 800)] {
    tab.resize(width, height)
    for name in ["charge", "grip", "foam", "time"] {
      gauge = tab.bounding_box(css(".gauge.{name}"))
      figures = tab.bounding_boxes(css(".gauge.{name} :is(b, small)"))
      expect figures.all(box => is_within(box, gauge))
    }

    // There's room for a grip of "12.0 kg" too.
    grip = tab.bounding_box(css("#grip"))
    expect grip.x + grip.width * 1.2 < tab.bounding_box(css(".grip span")).x
  }
}
