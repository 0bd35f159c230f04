// Helpers that play the page, and read it, as a person would.
import test_tabs { BrowserTab, TestColor, css, open_tab, wait }

// The game runs in fixed ticks, so it plays the same with few frames, and is quicker to test.
pub fn open_game() -> BrowserTab {
  tab = open_tab("/")
  tab.set_frame_rate(20)
  tab
}

// The page's first frames are uneven, so a climb that has to be exact starts after those.
pub fn start_afresh(tab: BrowserTab) {
  wait(100ms)
  tab.press("r")
}

pub fn figure(tab: BrowserTab, id: Str) -> Text { tab.texts(css("#{id}")).join("|") }

// The whole number that a figure starts with.
pub fn number(tab: BrowserTab, id: Str) -> Int {
  text = figure(tab, id).replace("%", "")
  text.cut(' ').0.to_int() else panic("#{id} has no number")
}

// The grams that a figure in kilograms stands for.
pub fn grams_shown(tab: BrowserTab, id: Str) -> Int {
  kilograms = figure(tab, id).cut_text(" kg").0.to_float() else panic("#{id} isn't in kilograms")
  (kilograms * 1000.0).round().to_int_clamped()
}

// The grip's bar isn't rounded, so it gives the exact grams. `part` is "now", "promise" or "mark".
pub fn grams_on_bar(tab: BrowserTab, part: Str) -> Int {
  style = tab.attribute(css(".grip .{part}"), "style") else panic(".{part} has no style")
  percent = style.cut(':').1?.cut('%').0.trim().to_float() else panic(".{part} has no percentage")
  (percent * 120.0).round().to_int_clamped()
}

pub fn is_holding(tab: BrowserTab) -> Bool { tab.count(css(".holding")) == 1 }

// Whether she's shown to have a hold just if this printed grip bears her printed weight.
pub fn hold_agrees_with(tab: BrowserTab, id: Str) -> Bool {
  is_holding(tab) == (grams_shown(tab, id) >= grams_shown(tab, "weight"))
}

pub fn hold_key(tab: BrowserTab, key: Str, time: Duration) {
  tab.key_down(key)
  wait(time)
  tab.key_up(key)
}

// The color of a canvas at a place in the room.
pub fn pixel_in(tab: BrowserTab, canvas: Str, x: F64, y: F64) -> TestColor {
  scale = tab.bounding_box(css(canvas)).width / 1280.0
  tab.color_at(css(canvas), x * scale, y * scale)
}

// The same, as it's written in CSS.
pub fn color_in(tab: BrowserTab, canvas: Str, x: F64, y: F64) -> Text {
  color = pixel_in(tab, canvas, x, y)
  if color.a == 0 { "clear" } else { "#{color.r.hex(2)}{color.g.hex(2)}{color.b.hex(2)}" }
}

// From the start of the bedroom, charges up and stops where a jump will reach the first balloon.
pub fn run_under_first_balloon(tab: BrowserTab) {
  hold_key(tab, "right", 700ms)
  hold_key(tab, "left", 1s)
  hold_key(tab, "right", 1500ms)
  wait(200ms)
}

pub fn reach_first_balloon(tab: BrowserTab) {
  run_under_first_balloon(tab)
  tab.press("space")
  wait(800ms)
}

// Leaps to the right, and keeps steering that way.
fn leap(tab: BrowserTab) {
  tab.key_down("right")
  tab.press("space")
  wait(1s)
  tab.key_up("right")
}

pub fn win_bedroom(tab: BrowserTab) {
  reach_first_balloon(tab)
  leap(tab)
  leap(tab)
  wait(1s)
}

pub fn choose_room(tab: BrowserTab, name: Str) {
  tab.click("Choose a room")
  tab.click(css(".rooms strong", text: name))
}

// Opens the house, and reads the name and the record of each room that has one.
pub fn records_shown(tab: BrowserTab) -> List<Text> {
  tab.click("Choose a room")
  tab.texts(css(".rooms button:has(.best)"))
}
