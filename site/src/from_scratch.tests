// One room is built from nothing and won, by the keyboard alone and by touch alone.
import test_tabs { BrowserTab, css, wait }
import ./builder { corner, slide }
import ./phones { box_around, checked_card, is_within, open_phone }
import ./player { figure, hold_key, open_game }
import ./rules/cat { Cat }
import ./rules/vector { Vector }

with test_tabs

fn expect_room_built(tab: BrowserTab) {
  parts = ["Cat", "Wardrobe", "Rug 1", "Balloon 1", "Balloon 1's second place"]
  expect parts.map(name => corner(tab, name))
    == [(1220, 590), (50, 450), (590, 650), (400, 400), (600, 400)]
}

fn expect_cat_in_view(tab: BrowserTab, width: Int, height: Int) {
  cat = box_around(tab, Cat { feet: Vector(168.0, 450.0) })
  expect is_within(cat, tab.bounding_box(css(".stage")))
  expect not checked_card(tab, width, height).overlaps(cat)
}

fn tab_to(tab: BrowserTab, target: Str, key: Str = "tab") {
  for _ in 0..30 {
    if not tab.is_focused(target) { tab.press(key) }
  }

  expect tab.is_focused(target)
}

fn press_times(tab: BrowserTab, key: Str, count: Int) {
  for _ in 0..count { tab.press(key) }
}

test "a room is built and won by the keyboard alone" {
  set_time_limit(240s)
  tab = open_game()
  tab.resize(1000, 700)
  tab.press("l")
  tab_to(tab, "New room")
  tab.press("enter")
  tab_to(tab, "Add rug")
  tab.press("enter")
  press_times(tab, "shift+right", 2)
  tab_to(tab, "Add balloon")
  tab.press("space")
  tab_to(tab, "Drifts")
  tab.press("space")
  press_times(tab, "shift+left", 4)
  press_times(tab, "shift+down", 2)
  tab_to(tab, "Wardrobe", key: "shift+tab")
  press_times(tab, "left", 3)
  press_times(tab, "shift+down", 2)
  tab_to(tab, "Cat", key: "shift+tab")
  press_times(tab, "shift+right", 22)
  expect_room_built(tab)

  tab_to(tab, "Play", key: "shift+tab")
  tab.press("enter")
  for (key, time) in [("left", 2s), ("right", 1s), ("left", 1300ms)] { hold_key(tab, key, time) }
  tab.press("space")
  wait(1700ms)
  tab.press("space")
  hold_key(tab, "left", 1200ms)
  wait(2s)
  expect_cat_in_view(tab, 1000, 700)
  tab_to(tab, css(".finish button", text: "Edit"))
  tab.press("enter")
  expect_room_built(tab)
}

fn hold_pad(tab: BrowserTab, x: F64, time: Duration) {
  tab.finger_down(css("#steer"), x, 40)
  wait(time)
  tab.finger_up()
}

test "a room is built and won on a touch screen, where an arrow shows the way" {
  set_time_limit(240s)
  tab = open_phone(390, 664)
  for button in ["Choose a room", "New room", "Add rug", "Add balloon", "Drifts"] {
    tab.tap(button)
  }

  for (name, across, down) in [
    ("Rug 1", 100.0, 0.0), ("Balloon 1", -200.0, 100.0), ("Wardrobe", -900.0, 150.0),
    ("Cat", 1070.0, 0.0),
  ] {
    slide(tab, name, across, down)
    tab.finger_up()
  }

  expect_room_built(tab)
  tab.tap("Play")
  wait(50ms)
  expect tab.name_of(css(".arrow")) == "The wardrobe is to the left"
  for (x, time) in [(30.0, 2s), (180.0, 1s), (30.0, 1300ms)] { hold_pad(tab, x, time) }
  tab.tap(css("#jump"))
  wait(1700ms)
  tab.tap(css("#jump"))
  hold_pad(tab, 30, 1200ms)
  wait(2s)
  expect tab.count(css(".arrow")) == 0
  expect_cat_in_view(tab, 390, 664)

  tab.tap(css(".finish button", text: "Share"))
  tab.tap("Done")
  tab.tap("Play again")
  expect figure(tab, "time") == "0.0 s" and tab.count(css(".arrow")) == 1
}
