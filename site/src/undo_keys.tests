// The keys for Undo and Redo, while the cursor is in one of the editor's fields.
import test_tabs { BrowserTab, css, wait }
import ./builder { corner, fill_in, in_house, open_editor, start_afresh }
import ./player { figure, hold_key }

with test_tabs

const record = "Fastest 3.0 s · Roundest 0 pieces"

// A room that's won by a jump from its boxes, which are left selected.
fn open_won_room() -> BrowserTab {
  tab = open_editor("New room")
  tab.click("Wardrobe")
  fill_in(tab, "Height", "200")
  tab.click("Add boxes")
  for _ in 0..7 { tab.press("shift+right") }
  tab.click("Play")
  start_afresh(tab)
  tab.key_down("right")
  wait(1800ms)
  hold_key(tab, "space", 1500ms)
  tab.key_up("right")
  wait(1s)
  tab.click(css(".finish button", text: "Edit"))
  expect figure(tab, "best") == record
  tab.click("Boxes 1")
  tab
}

fn width_drawn(tab: BrowserTab, name: Str) -> Int {
  share = tab.bounding_box(name).width / tab.bounding_box(css(".board")).width
  (share * 1280.0).round().to_int_clamped()
}

fn expect_boxes(tab: BrowserTab, width: Int, best: Str) {
  expect (width_drawn(tab, "Boxes 1"), tab.value("Width")) == (width, "{width}")
  expect figure(tab, "best") == best
}

fn expect_link_and_record(tab: BrowserTab) {
  tab.click("Share")
  expect tab.value("Link").has('#') and figure(tab, "best") == record
  tab.reload()
  in_house(tab, "Edit My room")
  expect figure(tab, "best") == record
}

test "once a width is entered, Ctrl+Z undoes it and brings the record back" {
  set_time_limit(120s)
  tab = open_won_room()
  fill_in(tab, "Width", "200")
  tab.press("ctrl+z")
  expect_boxes(tab, 120, record)
  tab.press("ctrl+shift+z")
  expect_boxes(tab, 200, "Not won yet")
  tab.press("ctrl+z")
  expect_boxes(tab, 120, record)
  expect tab.is_focused("Width")
  expect_link_and_record(tab)
}

test "Ctrl+Z puts back what dropped off a shelf that was narrowed" {
  set_time_limit(120s)
  tab = open_editor("Copy The Attic")
  tab.click("Shelf 1")
  fill_in(tab, "Width", "100")
  expect corner(tab, "Rug 2") == (220, 650)
  tab.press("ctrl+z")
  tab.click("Play")
  tab.click("Edit")
  expect width_drawn(tab, "Shelf 1") == 470
  expect ["Rug 2", "Radiator 1"].map(name => corner(tab, name)) == [(220, 440), (10, 360)]
}

test "Ctrl+Z takes back a width that hasn't been entered, and the record never goes" {
  set_time_limit(120s)
  tab = open_won_room()
  always(
    () => figure(tab, "best") == record,
    () => {
      tab.type("Width", "200")
      for _ in 0..4 {
        if tab.value("Width") != "120" { tab.press("ctrl+z") }
      }

      expect_boxes(tab, 120, record)
    },
  )
  expect_link_and_record(tab)
}
