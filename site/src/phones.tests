// Helpers for the tests of the layout on touch screens.
import test_tabs { BoundingBox, BrowserTab, open_blank_tab }

// Phones and tablets, either way up, with and without the browser's own bars.
pub const screens: List<(Int, Int)> = [
  (320, 568), (360, 560), (375, 553), (390, 664), (430, 930), (600, 900), (768, 1024),
  (568, 320), (640, 280), (667, 331), (667, 375), (740, 360), (844, 340), (932, 430), (960, 530),
  (1024, 690),
]

pub fn is_within(inner: BoundingBox, outer: BoundingBox) -> Bool {
  outer.x <= inner.x
    and inner.x + inner.width <= outer.x + outer.width
    and outer.y <= inner.y
    and inner.y + inner.height <= outer.y + outer.height
}

pub fn open_phone(width: Int, height: Int) -> BrowserTab {
  tab = open_blank_tab()
  tab.add_touch_screen()
  tab.resize(width, height)
  tab.visit("/")
  tab.set_frame_rate(20)
  tab
}
