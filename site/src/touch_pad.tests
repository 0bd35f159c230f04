import test_tabs { BrowserTab, css, open_blank_tab, wait }
import ./player { figure, number, reach_first_balloon }

with test_tabs

fn open_phone(width: Int, height: Int) -> BrowserTab {
  tab = open_blank_tab()
  tab.add_touch_screen()
  tab.resize(width, height)
  tab.visit("/")
  tab.set_frame_rate(20)
  tab
}

test "one thumb rubs to and fro while the other jumps" {
  tab = open_phone(390, 760)
  wait(1s)
  tab.finger_down(css("#steer"), 170, 40)
  wait(500ms)
  expect figure(tab, "charge") == "13%"
  tab.finger_move(css("#steer"), 30, 40)
  wait(700ms)
  expect number(tab, "charge") > 25 and number(tab, "worn") == 0

  tab.finger_down(css("#jump"), 40, 40, finger: 2)
  expect tab.count(css(".down")) == 2
  tab.finger_up(finger: 2)
  expect tab.count(css("#steer .down:first-child")) == 1 and tab.count(css(".down")) == 1
}

test "a touch that's interrupted lets go" {
  tab = open_phone(390, 760)
  tab.finger_down(css("#steer"), 170, 40)
  expect tab.count(css(".down")) == 1
  tab.cancel_touch()
  expect tab.count(css(".down")) == 0
}

test "the room and the pads fit a phone or a tablet, either way up" {
  (width, height) = each((360, 640), (844, 390), (768, 1024), (1024, 768))
  tab = open_phone(width, height)
  expect not tab.overflows_horizontally(css("html"))
  for part in [".stage", "#jump"] {
    box = tab.bounding_box(css(part))
    expect box.y + box.height <= F64(height)
  }
}

test "the floor is on the screen of a small phone that's on its side" {
  room = open_phone(667, 331).bounding_box(css(".stage"))
  expect room.y + room.height <= 331.0
}

test "the room doesn't move when her tenth piece of foam lands" {
  tab = open_phone(667, 375)
  room = tab.bounding_box(css(".stage"))
  reach_first_balloon(tab)
  wait(1s)
  expect number(tab, "worn") >= 10
  expect tab.bounding_box(css(".stage")) == room
}
