// What the page shows of play that only a room of a player's own makes possible.
import test_tabs { BrowserTab, css, wait }
import ./builder {
  add_balloon, add_heap, add_long_rug, build_easy_climb, fill_in, open_editor, play_and_jump,
  play_easy_climb,
}
import ./player { color_in, figure, hold_agrees_with, hold_key, is_holding, start_afresh }

with test_tabs

// Whether any of her fur is drawn at this height, near the middle of the room.
fn has_fur_at(tab: BrowserTab, y: F64) -> Bool {
  places = List.filled_by(20, step => 600.0 + 5.0 * F64(step))
  places.any(x => color_in(tab, "#actors", x, y) is "#f6a44f" | "#d97b2e")
}

test "under four balloons, she's on the floor a second after her grip reads below her weight" {
  set_time_limit(120s)
  tab = open_editor("New room")
  add_long_rug(tab)
  for _ in 0..4 { add_balloon(tab, down: 2) }
  play_and_jump(tab)
  wait(8s)
  expect has_fur_at(tab, 550) and not has_fur_at(tab, 628)
  while is_holding(tab) {
    expect hold_agrees_with(tab, "grip")
    wait(50ms)
  }

  expect hold_agrees_with(tab, "grip") and figure(tab, "time") == "12.3 s"
  wait(1s)
  expect color_in(tab, "#actors", 640, 550) != "#f6a44f" and has_fur_at(tab, 628)
}

test "she's drawn on the shelf that stops her, while she holds a balloon and afterward" {
  set_time_limit(120s)
  tab = open_editor("New room")
  tab.click("Add shelf")
  fill_in(tab, "Height", "120")
  add_long_rug(tab)
  add_balloon(tab, down: 2)
  play_and_jump(tab)
  var holds = List<Bool>()
  for _ in 0..10 {
    wait(1s)
    expect has_fur_at(tab, 510) and not has_fur_at(tab, 534) and not has_fur_at(tab, 545)
    expect hold_agrees_with(tab, "grip")
    holds.push(is_holding(tab))
  }

  expect holds == List.filled(8, true) + [false, false]
}

test "she wins on the wardrobe while she holds a balloon over the cushion" {
  set_time_limit(120s)
  tab = open_editor("New room")
  build_easy_climb(tab)
  add_long_rug(tab)
  add_balloon(tab)
  for key in List.filled(10, "shift+right") + ["down", "down"] { tab.press(key) }
  play_easy_climb(tab)
  wait(3s)
  expect figure(tab, "time") == "3.1 s" and tab.is_visible("Play again")
  expect color_in(tab, "#actors", 1130, 430) != "clear"
}

// Whether a flash or its word is drawn above the radiator, on one side of the room's middle.
fn has_flash(tab: BrowserTab, side: F64) -> Bool {
  places = List.filled_by(24, step => 640.0 + side * (50.0 + 2.0 * F64(step)))
  places.any(x => [510.0, 520.0].any(y => color_in(tab, "#actors", x, y).starts_with("#fff")))
}

test "a radiator on a rug flashes only where she first touches it, and keeps her charge at 0%" {
  set_time_limit(120s)
  tab = open_editor("New room")
  add_long_rug(tab)
  tab.click("Add radiator")
  tab.click("Play")
  start_afresh(tab)
  for (key, side, run_up) in [("right", -1.0, 1200ms), ("left", 1.0, 1s)] {
    tab.key_down(key)
    wait(run_up)
    while figure(tab, "charge") != "0%" { wait(50ms) }

    // It takes her 0.39 s to pass.
    for _ in 0..6 {
      wait(50ms)
      expect figure(tab, "charge") == "0%"
    }

    wait(150ms)
    expect figure(tab, "charge") != "0%" and has_flash(tab, side) and not has_flash(tab, -side)
    wait(800ms)
    tab.key_up(key)
  }
}

test "foam that a radiator drops beside low boxes is all loose, and lies still" {
  set_time_limit(120s)
  tab = open_editor("New room")
  add_long_rug(tab)
  tab.click("Add boxes")
  fill_in(tab, "Height", "10")
  add_heap(tab, 100)
  tab.click("Add radiator")
  tab.click("Play")
  tab.set_frame_rate(10)
  start_afresh(tab)
  hold_key(tab, "right", 4s)
  wait(41s)
  expect (figure(tab, "worn"), figure(tab, "loose")) == ("0 on her", "100 loose")

  // These run across both ends of the boxes.
  places = List.filled_by(40, step => 520.0 + 6.0 * F64(step))
  colors = places.map(x => color_in(tab, "#actors", x, 628))
  wait(100ms)
  expect colors.any(color => color != "clear")
  expect places.map(x => color_in(tab, "#actors", x, 628)) == colors
}
