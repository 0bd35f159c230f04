import test_tabs { css, wait }
import ./player {
  color_in, figure, grams_on_bar, hold_key, is_holding, number, open_game, reach_first_balloon,
  run_under_first_balloon, win_bedroom,
}

with test_tabs

test "winning the bedroom stops the clock, and Enter goes on to the landing" {
  tab = open_game()
  win_bedroom(tab)
  time = figure(tab, "time")
  expect figure(tab, "result")
    == "On the wardrobe in {time}, wearing {number(tab, "worn")} pieces of foam."

  // One jump too many mustn't press the card's button.
  tab.press("space")
  wait(1s)
  expect figure(tab, "time") == time

  tab.press("enter")
  wait(100ms)
  expect figure(tab, "room") == "2. The Landing"
  expect (figure(tab, "time"), figure(tab, "loose")) == ("0.0 s", "47 loose")
  expect color_in(tab, "#backdrop", 40, 225) == "#b57b4b"
}

test "a pause keeps her hanging, and she carries on from there" {
  tab = open_game()
  reach_first_balloon(tab)
  tab.press("p")
  grip = grams_on_bar(tab, "now")
  wait(2s)
  expect grams_on_bar(tab, "now") == grip
  tab.click("Resume")
  wait(100ms)
  expect grip - 100 < grams_on_bar(tab, "now") < grip
}

test "a jump key that's still down doesn't end a pause, or throw her off her balloon" {
  set_time_limit(120s)
  tab = open_game()
  run_under_first_balloon(tab)
  tab.key_down("space")
  wait(800ms)
  tab.click("Pause")
  tab.key_repeat("space")
  expect tab.is_visible("Resume")

  tab.click("Resume")
  tab.key_repeat("space")
  wait(500ms)
  expect is_holding(tab)
}

test "only a fresh press does anything: no key's repeat ends a pause, however it began" {
  set_time_limit(120s)
  tab = open_game()
  hold_key(tab, "right", 100ms)
  for key in ["left", "right", "up", "a", "d", "w", "space", "p", "r"] {
    for cause in ["button", "dialog", "another tab"] {
      tab.key_down(key)
      hold_key(tab, if key == "left" { "right" } else { "left" }, 100ms)
      match cause {
        "button" => tab.click("Pause")
        "dialog" => {
          tab.click("Help")
          tab.click("Close")
        }
        else => {
          tab.hide()
          tab.show()
        }
      }

      tab.key_repeat(key)
      expect tab.is_visible("Resume")
      tab.key_up(key)
    }
  }
}

test "leaving the tab pauses the game, and lets go of the keys" {
  tab = open_game()
  tab.key_down("right")
  wait(300ms)
  tab.hide()
  wait(1m)
  tab.show()
  charge = number(tab, "charge")
  tab.click("Resume")
  wait(500ms)
  expect number(tab, "charge") <= charge + 2
  expect number(tab, "worn") == 0
}

test "moving ends a pause" {
  tab = open_game()
  tab.click("Pause")
  expect tab.is_visible("Resume")
  hold_key(tab, "d", 500ms)
  expect not tab.is_visible("Resume") and figure(tab, "charge") == "13%"
}

test "restarting puts the foam back, and Space then jumps instead of restarting again" {
  tab = open_game()
  reach_first_balloon(tab)
  tab.click("Restart the room")
  expect tab.texts(css(".gauges b")) == ["0%", "0.0 kg", "4.0 kg", "0 on her", "0.0 s"]
  hold_key(tab, "space", 400ms)
  expect figure(tab, "time") == "0.4 s"
  expect color_in(tab, "#actors", 300, 500) != "clear"
}

test "the browser's own shortcuts are left alone" {
  tab = open_game()
  tab.key_down("ctrl")
  hold_key(tab, "d", 300ms)
  expect figure(tab, "time") == "0.0 s"
}

test "the sound stays off after a reload" {
  tab = open_game()
  expect tab.attribute("Mute", "aria-pressed") == "false"
  tab.press("m")
  tab.reload()
  expect tab.attribute("Mute", "aria-pressed") == "true"
}

test "random clicks and keys never break the page" {
  set_time_limit(120s)
  tab = open_game()
  reach_first_balloon(tab)
  tab.run_random_steps(40)
}

test "the Command key pauses, so that no key is left held" {
  tab = open_game()
  tab.key_down("right")
  wait(300ms)
  tab.key_down("meta")
  expect tab.is_visible("Resume")
}
