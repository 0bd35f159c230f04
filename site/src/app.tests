import test_tabs { BrowserTab, css, open_tab }

with test_tabs

// The color of a canvas at a place in the room, as it's written in CSS.
pub fn color_in(tab: BrowserTab, canvas: Str, x: F64, y: F64) -> Text {
  scale = tab.bounding_box(css(canvas)).width / 1280.0
  color = tab.color_at(css(canvas), x * scale, y * scale)
  if color.a == 0 { "clear" } else { "#{color.r.hex(2)}{color.g.hex(2)}{color.b.hex(2)}" }
}

test "the wardrobe, the box, the rug and the radiator are drawn where the rules have them" {
  tab = open_tab("/")
  expect color_in(tab, "#backdrop", 1040, 255) == "#b57b4b"
  expect color_in(tab, "#backdrop", 630, 554) == "#c99c68"
  expect color_in(tab, "#backdrop", 400, 652) == "#b03a4e"
  expect color_in(tab, "#backdrop", 38, 610) == "#93a3b1"
}

test "the cat, the balloons and the foam are drawn where the rules have them" {
  tab = open_tab("/")
  expect color_in(tab, "#actors", 282, 628) == "#f6a44f"
  expect color_in(tab, "#actors", 680, 340) == "#f85973"
  expect color_in(tab, "#actors", 890, 260) == "#f8d359"
  expect color_in(tab, "#actors", 805, 615) != "clear"
  expect color_in(tab, "#actors", 805, 595) == "clear"
}
