// A page test can't hear, so these put sound.stet's claim to work. site/test/listen.py listens.
import test_tabs { wait }
import ./player { open_game, win_bedroom }

with test_tabs

test "a muted game makes no noise from its first jump to its win" {
  set_time_limit(120s)
  tab = open_game()
  tab.press("m")
  win_bedroom(tab)
  expect tab.is_visible("Next room")
}

test "a noise is cut off however the game is muted, even from another tab" {
  tab = open_game()
  for way in ["key", "button", "another tab"] {
    tab.press("space")
    wait(50ms)
    match way {
      "key" => tab.press("m")
      "button" => tab.click("Mute")
      else => tab.store(:local, "muted", "true")
    }

    expect tab.attribute("Mute", "aria-pressed") == "true"
    tab.press("m")
    tab.press("r")
  }
}
