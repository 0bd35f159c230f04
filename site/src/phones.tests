// Helpers for the tests of the layout on screens of every size.
import test_tabs { BoundingBox, BrowserTab, css, open_blank_tab }
import ./rules/cat { Cat }

// Phones and tablets, either way up, with and without the browser's own bars.
pub const screens: List<(Int, Int)> = [
  (320, 568), (360, 560), (375, 553), (390, 664), (430, 930), (600, 900), (768, 1024),
  (568, 320), (640, 280), (667, 331), (667, 375), (740, 360), (844, 340), (932, 430), (960, 530),
  (1024, 690),
]

pub fn is_within(inner: BoundingBox, outer: BoundingBox) -> Bool {
  outer.x <= inner.x
    and inner.x + inner.width <= outer.x + outer.width
    and outer.y <= inner.y
    and inner.y + inner.height <= outer.y + outer.height
}

pub fn open_phone(width: Int, height: Int) -> BrowserTab {
  tab = open_blank_tab()
  tab.add_touch_screen()
  tab.resize(width, height)
  tab.visit("/")
  tab.set_frame_rate(20)
  tab
}

// Where she is on the screen as she sleeps, with her ears, her whiskers and her foam.
pub fn box_around(tab: BrowserTab, cat: Cat) -> BoundingBox {
  room = tab.bounding_box(css(".stage"))
  scale = room.height / 720.0

  // A narrow screen shows the end of the room that she's at.
  left = if cat.feet.x < 640.0 { room.x } else { room.x + room.width - 1280.0 * scale }
  reach = cat.radius + 20.0
  BoundingBox {
    x: left + (cat.feet.x - reach) * scale,
    y: room.y + (cat.center().y - reach) * scale,
    width: 2.0 * reach * scale,
    height: (reach + cat.radius + 8.0) * scale,
  }
}

// Expects all of the card to be on the screen, with nothing over it, and returns where it is.
pub fn checked_card(tab: BrowserTab, width: Int, height: Int) -> BoundingBox {
  card = tab.bounding_box(css(".notice"))
  expect is_within(card, BoundingBox { x: 0, y: 0, width: F64(width), height: F64(height) })
  expect tab.bounding_boxes(css(".notice :is(h2, p, button)")).all(part => is_within(part, card))
  expect not tab.overflows_horizontally(css(".notice"))

  // It keeps off the pads too, or one jump too many would press its buttons.
  others = tab.bounding_boxes(css(".pad, #advice, .gauge, .toolbar"))
  expect others.filter(other => other.overlaps(card)).map(other => (width, height, other)) == []

  // These steps fail if a corner is cut off.
  tab.point_at(css(".notice"), 6, 6)
  tab.point_at(css(".notice"), card.width - 6.0, card.height - 6.0)
  card
}

// Expects all that a player needs to be in view on each screen, and returns where it is.
pub fn checked_layouts(tab: BrowserTab) -> List<List<BoundingBox>> {
  var layouts = List<List<BoundingBox>>()
  for (width, height) in screens {
    tab.resize(width, height)
    screen = BoundingBox { x: 0, y: 0, width: F64(width), height: F64(height) }
    parts = tab.bounding_boxes(css(".toolbar, .gauge, .stage, .pad"))
    header = tab.bounding_boxes(css("#room, #to-beat, .masthead button"))
    expect header.all(
      part => is_within(part, screen) and header.count(it => it.overlaps(part)) == 1
    )
    expect parts.filter(part => not is_within(part, screen)).map(part => (screen, part)) == []

    gauges = tab.bounding_boxes(css(".gauge"))
    figures = tab.bounding_boxes(css(".gauge :is(b, small)")).filter(box => box.width > 0.0)
    for box in figures {
      expect gauges.any(gauge => is_within(box, gauge))
      expect figures.count(other => other.overlaps(box)) == 1
    }

    layouts.push(parts)
  }

  layouts
}
