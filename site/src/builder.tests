// Helpers for the tests of a player's own rooms.
import json
import test_tabs { BoundingBox, BrowserTab, css, wait }
import ./player { hold_key, open_game, start_afresh }
import ./rules/game { Finish }
import ./rules/house { Level }
import ./rules/layout { Layout }
import ./rules/own_room { Name, OwnRoom }

// A copy of one of the house's rooms, which was won in this many seconds with 2 pieces.
pub fn won_copy(name: Name, level: Level, seconds: Size) -> OwnRoom {
  var room = OwnRoom(name, Layout.of_level(level))
  room.add_finish(Layout.of_level(level), Finish { ticks: seconds * 120, foam: 2 })
  room
}

pub fn save_text(tab: BrowserTab, number: Int, text: Str) {
  tab.store_file("rooms/{number.zero_pad(9)}", text.bytes)
}

pub fn save_room(tab: BrowserTab, number: Int, room: OwnRoom) {
  save_text(tab, number, json.encode(room))
}

pub fn open_house(tab: BrowserTab) {
  if tab.count(css(".picker")) == 0 { tab.click("Choose a room") }
}

// Opens the house, and reads the name and the record of each of the player's rooms.
pub fn own_rooms_shown(tab: BrowserTab) -> List<Text> {
  open_house(tab)
  tab.texts(css("#own .plain"))
}

pub fn in_house(tab: BrowserTab, button: Str) {
  open_house(tab)
  tab.click(button)
}

// `button` is "New room", or one that copies a room.
pub fn open_editor(button: Str) -> BrowserTab {
  tab = open_game()
  in_house(tab, button)
  tab
}

// How many pixels of the editor's board make one of the room's units.
fn board_scale(tab: BrowserTab) -> F64 { tab.bounding_box(css(".board")).width / 1280.0 }

// Where a part is on the board, in the room's units.
fn outline(tab: BrowserTab, name: Str) -> BoundingBox {
  (board, part, scale) = (tab.bounding_box(css(".board")), tab.bounding_box(name), board_scale(tab))
  BoundingBox {
    x: (part.x - board.x) / scale,
    y: (part.y - board.y) / scale,
    width: part.width / scale,
    height: part.height / scale,
  }
}

fn whole(units: F64) -> Int { units.round().to_int_clamped() }

// The left and the top of a part.
pub fn corner(tab: BrowserTab, name: Str) -> (Int, Int) {
  part = outline(tab, name)
  (whole(part.x), whole(part.y))
}

pub fn width_drawn(tab: BrowserTab, name: Str) -> Int { whole(outline(tab, name).width) }

// Takes the mouse to a place in the room.
pub fn point(tab: BrowserTab, x: F64, y: F64) {
  scale = board_scale(tab)
  tab.point_at(css(".board"), x * scale, y * scale)
}

// Puts a finger on the middle of a part, and slides it by this many of the room's units.
pub fn slide(tab: BrowserTab, name: Str, across: F64, down: F64, finger: Int = 1) {
  (part, scale) = (outline(tab, name), board_scale(tab))
  (x, y) = (part.x + part.width / 2.0, part.y + part.height / 2.0)
  tab.finger_down(css(".board"), x * scale, y * scale, finger: finger)
  tab.finger_move(css(".board"), (x + across) * scale, (y + down) * scale, finger: finger)
}

pub fn fill_in(tab: BrowserTab, field: Str, text: Str) {
  tab.type(field, text)
  tab.press("enter")
}

pub fn add_long_rug(tab: BrowserTab) {
  tab.click("Add rug")
  fill_in(tab, "Width", "1280")
}

// `down` counts presses of Shift and the down arrow.
pub fn add_balloon(tab: BrowserTab, down: Int = 0) {
  tab.click("Add balloon")
  for _ in 0..down { tab.press("shift+down") }
}

pub fn add_heap(tab: BrowserTab, pieces: Int) {
  tab.click("Add foam")
  fill_in(tab, "Pieces", "{pieces}")
}

// From a new room's editor, she charges up and jumps from the middle of the room.
pub fn play_and_jump(tab: BrowserTab) {
  tab.click("Play")
  start_afresh(tab)
  hold_key(tab, "right", 2500ms)
  hold_key(tab, "left", 1200ms)
  wait(200ms)
  tab.press("space")
}

// In a new room's editor, lowers the wardrobe and puts boxes beside it.
pub fn build_easy_climb(tab: BrowserTab) {
  tab.click("Wardrobe")
  fill_in(tab, "Height", "200")
  tab.click("Add boxes")
  for _ in 0..7 { tab.press("shift+right") }
}

// From that room's editor, she runs to the boxes and jumps from them to the wardrobe.
pub fn play_easy_climb(tab: BrowserTab) {
  tab.click("Play")
  start_afresh(tab)
  tab.key_down("right")
  wait(1800ms)
  hold_key(tab, "space", 1500ms)
  tab.key_up("right")
}
