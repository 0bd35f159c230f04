// Helpers for the tests of a player's own rooms.
import json
import test_tabs { BrowserTab, css, wait }
import ./player { hold_key, open_game }
import ./rules/game { Finish }
import ./rules/house { Level }
import ./rules/layout { Layout }
import ./rules/own_room { Name, OwnRoom }

// A copy of one of the house's rooms, which was won in this many seconds with 2 pieces.
pub fn won_copy(name: Name, level: Level, seconds: Size) -> OwnRoom {
  var room = OwnRoom(name, Layout.of_level(level))
  room.add_finish(Layout.of_level(level), Finish { ticks: seconds * 120, foam: 2 })
  room
}

pub fn save_text(tab: BrowserTab, number: Int, text: Str) {
  tab.store_file("rooms/{number.zero_pad(9)}", text.bytes)
}

pub fn save_room(tab: BrowserTab, number: Int, room: OwnRoom) {
  save_text(tab, number, json.encode(room))
}

pub fn open_house(tab: BrowserTab) {
  if tab.count(css(".picker")) == 0 { tab.click("Choose a room") }
}

// Opens the house, and reads the name and the record of each of the player's rooms.
pub fn own_rooms_shown(tab: BrowserTab) -> List<Text> {
  open_house(tab)
  tab.texts(css("#own .plain"))
}

pub fn in_house(tab: BrowserTab, button: Str) {
  open_house(tab)
  tab.click(button)
}

// The page's first frames are uneven, so a climb that has to be exact starts after those.
pub fn start_afresh(tab: BrowserTab) {
  wait(100ms)
  tab.press("r")
}

// `button` is "New room", or one that copies a room.
pub fn open_editor(button: Str) -> BrowserTab {
  tab = open_game()
  in_house(tab, button)
  tab
}

// The left and the top of a part in the editor, in the room's units.
pub fn corner(tab: BrowserTab, name: Str) -> (Int, Int) {
  (board, part) = (tab.bounding_box(css(".board")), tab.bounding_box(name))
  scale = 1280.0 / board.width
  (
    ((part.x - board.x) * scale).round().to_int_clamped(),
    ((part.y - board.y) * scale).round().to_int_clamped(),
  )
}

pub fn fill_in(tab: BrowserTab, field: Str, text: Str) {
  tab.type(field, text)
  tab.press("enter")
}

pub fn add_long_rug(tab: BrowserTab) {
  tab.click("Add rug")
  fill_in(tab, "Width", "1280")
}

// `down` counts presses of Shift and the down arrow.
pub fn add_balloon(tab: BrowserTab, down: Int = 0) {
  tab.click("Add balloon")
  for _ in 0..down { tab.press("shift+down") }
}

pub fn add_heap(tab: BrowserTab, pieces: Int) {
  tab.click("Add foam")
  fill_in(tab, "Pieces", "{pieces}")
}

// From a new room's editor, she charges up and jumps from the middle of the room.
pub fn play_and_jump(tab: BrowserTab) {
  tab.click("Play")
  start_afresh(tab)
  hold_key(tab, "right", 2500ms)
  hold_key(tab, "left", 1200ms)
  wait(200ms)
  tab.press("space")
}

// In a new room's editor, lowers the wardrobe and puts boxes beside it.
pub fn build_easy_climb(tab: BrowserTab) {
  tab.click("Wardrobe")
  fill_in(tab, "Height", "200")
  tab.click("Add boxes")
  for _ in 0..7 { tab.press("shift+right") }
}

// From that room's editor, she runs to the boxes and jumps from them to the wardrobe.
pub fn play_easy_climb(tab: BrowserTab) {
  tab.click("Play")
  start_afresh(tab)
  tab.key_down("right")
  wait(1800ms)
  hold_key(tab, "space", 1500ms)
  tab.key_up("right")
}

// Puts a finger on the middle of a part, and slides it by this many of the room's units.
pub fn slide(tab: BrowserTab, name: Str, across: F64, down: F64, finger: Int = 1) {
  (board, part) = (tab.bounding_box(css(".board")), tab.bounding_box(name))
  scale = board.width / 1280.0
  (x, y) = (part.x + part.width / 2.0 - board.x, part.y + part.height / 2.0 - board.y)
  tab.finger_down(css(".board"), x, y, finger: finger)
  tab.finger_move(css(".board"), x + across * scale, y + down * scale, finger: finger)
}
