import test_tabs { css, wait }
import ./phones { checked_layouts, open_phone, screens }
import ./player { choose_room, figure, hold_key, number, reach_first_balloon }
import ./rules/layout { Layout }
import ./rules/link { Invitation }

with test_tabs

test "one thumb rubs to and fro while the other jumps" {
  tab = open_phone(390, 760)
  wait(1s)
  tab.finger_down(css("#steer"), 170, 40)
  wait(500ms)
  expect figure(tab, "charge") == "13%"
  tab.finger_move(css("#steer"), 30, 40)
  wait(700ms)
  expect number(tab, "charge") > 25 and number(tab, "worn") == 0

  tab.finger_down(css("#jump"), 40, 40, finger: 2)
  expect tab.count(css(".down")) == 2
  tab.finger_up(finger: 2)
  expect tab.count(css("#steer .down:first-child")) == 1 and tab.count(css(".down")) == 1
}

test "a touch that's interrupted lets go" {
  tab = open_phone(390, 760)
  tab.finger_down(css("#steer"), 170, 40)
  expect tab.count(css(".down")) == 1
  tab.cancel_touch()
  expect tab.count(css(".down")) == 0
}

test "the room and the pads fit a phone or a tablet, either way up" {
  (width, height) = each((360, 640), (844, 390), (768, 1024), (1024, 768))
  tab = open_phone(width, height)
  expect not tab.overflows_horizontally(css("html"))
  for part in [".stage", "#jump"] {
    box = tab.bounding_box(css(part))
    expect box.y + box.height <= F64(height)
  }
}

test "the floor is on the screen of a small phone that's on its side" {
  room = open_phone(667, 331).bounding_box(css(".stage"))
  expect room.y + room.height <= 331.0
}

test "the room doesn't move when her tenth piece of foam lands" {
  set_time_limit(120s)
  tab = open_phone(667, 375)
  room = tab.bounding_box(css(".stage"))
  reach_first_balloon(tab)
  wait(1s)
  expect number(tab, "worn") >= 10
  expect tab.bounding_box(css(".stage")) == room
}

test "the steering pad is clear of the bedroom's radiator, and both thumbs work beside the room" {
  tab = open_phone(667, 375)
  expect not tab.bounding_box(css("#steer")).overlaps(tab.bounding_box(css(".stage")))

  width = tab.bounding_box(css("#steer")).width
  wait(1s)
  tab.finger_down(css("#steer"), width * 0.75, 40)
  wait(500ms)
  expect figure(tab, "charge") == "13%"
  tab.finger_move(css("#steer"), width * 0.25, 40)
  wait(700ms)
  expect number(tab, "charge") > 25

  tab.finger_down(css("#jump"), 22, 40, finger: 2)
  expect tab.count(css("#steer .down:first-child, #jump .down")) == 2
}

test "Jump is clear of the landing's radiator, and each button is still big enough for a thumb" {
  tab = open_phone(568, 320)
  choose_room(tab, "2. The Landing")
  expect not tab.bounding_box(css("#jump")).overlaps(tab.bounding_box(css(".stage")))
  expect tab.bounding_boxes(css(".pad > span")).count(box => min(box.width, box.height) >= 44.0)
    == 3
}

test "on any screen, the room, the gauges and the pads are in view, and stay where they are" {
  set_time_limit(120s)
  tab = open_phone(390, 760)
  at_first = checked_layouts(tab)

  // This makes the figures and the advice about as long as they get. The attic has 63 pieces.
  choose_room(tab, "6. The Attic")
  for _ in 0..2 {
    hold_key(tab, "right", 600ms)
    hold_key(tab, "left", 900ms)
    hold_key(tab, "right", 300ms)
  }

  hold_key(tab, "left", 900ms)
  expect 10 <= number(tab, "worn") <= 53
  expect checked_layouts(tab) == at_first
}

test "on any screen, no pad covers anything, and each is big enough for a thumb" {
  set_time_limit(120s)
  tab = open_phone(390, 760)

  // The attic's advice is among the longest. The layout changes at 640 wide, and at 512 high.
  choose_room(tab, "6. The Attic")

  // A room from a link has more above it.
  if each(false, true) {
    tab.visit(
      "/#" + Invitation { name: "W".repeat(30), layout: Layout.empty(), ticks: 999 }.fragment()
    )
  }

  var sizes = copy screens
  for width in [480, 540, 640, 641, 720, 800, 900, 1200] {
    for height in [280, 350, 420, 512, 513, 800] { sizes.push((width, height)) }
  }

  for (width, height) in sizes {
    tab.resize(width, height)
    buttons = tab.bounding_boxes(css(".pad > span"))
    expect buttons.count(box => min(box.width, box.height) >= 44.0) == 3
    parts = tab.bounding_boxes(css(".stage, #advice, .gauge, .toolbar"))
    for pad in tab.bounding_boxes(css(".pad")) {
      expect parts.filter(part => part.overlaps(pad)).map(part => (width, height, part)) == []
    }

    // A room of any other shape is cropped.
    room = tab.bounding_box(css(".stage"))
    if width > height { expect (room.width - room.height * 16.0 / 9.0).abs() < 1.0 }
  }
}
