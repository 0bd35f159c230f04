import test_tabs { BrowserTab, wait }
import ./player { choose_room, color_in, hold_key, number, open_game, reach_first_balloon }

with test_tabs

test "the wardrobe, the box, the rug and the radiator are drawn where the rules have them" {
  tab = open_game()
  expect color_in(tab, "#backdrop", 1040, 255) == "#b57b4b"
  expect color_in(tab, "#backdrop", 630, 554) == "#c99c68"
  expect color_in(tab, "#backdrop", 400, 652) == "#b03a4e"
  expect color_in(tab, "#backdrop", 38, 610) == "#93a3b1"
}

test "the cat, the balloons and the foam are drawn where the rules have them" {
  tab = open_game()
  expect color_in(tab, "#actors", 282, 628) == "#f6a44f"
  expect color_in(tab, "#actors", 680, 340) == "#f85973"
  expect color_in(tab, "#actors", 890, 260) == "#f8d359"
  expect color_in(tab, "#actors", 805, 615) != "clear"

  // Above the heap there's only a sign, which fades after her first move.
  expect color_in(tab, "#actors", 805, 595) == "#fff4de"
  tab.press("space")
  wait(5100ms)
  expect color_in(tab, "#actors", 805, 595) == "clear"
}

test "the balloons glow only while she could hold one" {
  tab = open_game()
  hold_key(tab, "right", 700ms)
  expect number(tab, "on-touch") < number(tab, "weight")
  expect color_in(tab, "#actors", 948, 260) == "clear"
  hold_key(tab, "left", 1s)
  expect number(tab, "on-touch") >= number(tab, "weight")
  expect color_in(tab, "#actors", 948, 260) != "clear"
}

// The area of the dial's white wedge, from a grid of samples over the first balloon.
fn dial_area(tab: BrowserTab) -> Int {
  var area = 0
  for x in 662..704 by 3 {
    for y in 326..380 by 3 {
      if color_in(tab, "#actors", F64(x), F64(y)).ends_with("ff") { area += 9 }
    }
  }

  area
}

test "the dial on her balloon shows the grip that she has to spare" {
  set_time_limit(120s)
  tab = open_game()
  reach_first_balloon(tab)
  wait(500ms)

  // The whole dial has an area of about 800.
  spare = number(tab, "grip") - number(tab, "weight")
  expect spare > 1500
  expect (dial_area(tab) - 800 * spare / (12_000 - number(tab, "weight"))).abs() < 45
}

test "foam is drawn where it lies, and then in the pile by the radiator" {
  tab = open_game()
  choose_room(tab, "2. The Landing")
  wait(100ms)
  expect color_in(tab, "#actors", 825, 635) != "clear"
  expect color_in(tab, "#actors", 1135, 635) == "clear"
  hold_key(tab, "right", 1400ms)
  hold_key(tab, "left", 1400ms)
  hold_key(tab, "right", 4s)
  expect color_in(tab, "#actors", 825, 635) == "clear"
  expect color_in(tab, "#actors", 1135, 635) != "clear"
}

test "the foam that she wears is drawn on her" {
  tab = open_game()
  choose_room(tab, "2. The Landing")
  hold_key(tab, "right", 1400ms)
  hold_key(tab, "left", 4s)
  expect number(tab, "worn") == 47

  // Against the wall her middle is at 41, 609, and these are on the lower half of the ball.
  tints: List<Text> = ["#ffffff", "#f4f1e6", "#d8f5e0", "#ffe3ea"]
  samples = List.filled_by(12, step => color_in(tab, "#actors", 19.0 + 4.0 * F64(step), 632))
  expect samples.count(color => tints.has(color)) >= 5
}
