import test_tabs { BrowserTab, css, open_tab, wait }
import ./builder { in_house, open_editor, own_rooms_shown, save_room, won_copy }
import ./player {
  choose_room, figure, hold_key, open_game, reach_first_balloon, records_shown, start_afresh,
  win_bedroom,
}
import ./rules/layout { Layout }
import ./rules/link { forged }
import ./rules/thing { Thing }

with test_tabs

const name = "Zoë's <b>den</b> & 50% #1"

fn is_refused(tab: BrowserTab, button: Str) -> Bool {
  tab.click(button)
  is_told = tab.has_text(css(".toast"), "must be won first")
  wait(6s)
  is_told and tab.count(css(".share")) == 0
}

// Presses a Share button, and returns the link's address on this site.
fn shared(tab: BrowserTab, button: Str) -> Text {
  tab.click(button)
  link = tab.value("Link")
  expect link.starts_with("http") and link.size <= 2000
  expect tab.copied() == link and figure(tab, "copied") == "The link is copied."
  tab.click("Done")
  "/#{link.cut('#').1 else panic("a link has a fragment")}"
}

// The bedroom, which its sender has won in this many ticks.
fn link_to_beat(ticks: Size) -> Text {
  "/#" + Invitation { name, layout: Layout.of_level(:bedroom), ticks }.fragment()
}

fn open_as_friend(link: Str) -> BrowserTab {
  tab = open_tab(link, browser: "friend")
  tab.set_frame_rate(20)
  start_afresh(tab)
  tab
}

test "a room can be shared only while it stands as it was won" {
  set_time_limit(180s)
  tab = open_editor("Copy The Bedroom")
  expect is_refused(tab, "Share")
  tab.type("Name", name)
  tab.click("Play")
  start_afresh(tab)
  win_bedroom(tab)
  link = shared(tab, css(".finish button", text: "Share"))

  tab.click(css(".finish button", text: "Edit"))
  tab.press_in("Balloon 1", "right")
  expect is_refused(tab, "Share")
  tab.click("Undo")
  expect shared(tab, "Share") == link
  tab.reload()
  tab.click("Choose a room")
  expect shared(tab, "Share {name}") == link

  friend = open_as_friend(link)
  expect ["room", "loose", "to-beat"].map(id => figure(friend, id))
    == [name, "24 loose", "Time to beat 5.8 s"]
  win_bedroom(friend)
  expect figure(friend, "result") == "On the wardrobe in 5.8 s, wearing 9 pieces of foam."
  expect figure(friend, "challenge") == "The time of 5.8 s wasn't beaten."
  expect own_rooms_shown(friend) == [] and friend.stored_keys(:local) == []
  friend.click("Close")

  friend.click(css(".finish button", text: "Keep"))
  friend.reload()
  expect figure(friend, "room") == "1. The Bedroom"
  expect records_shown(friend) == ["{name} Fastest 5.8 s · Roundest 9 pieces"]
}

test "a time is beaten only by one that's lower as it's shown" {
  set_time_limit(120s)
  (ticks, verdict) =
    each((707, "The time of 5.8 s wasn't beaten."), (708, "You beat the time of 5.9 s!"))
  tab = open_as_friend(link_to_beat(ticks))
  win_bedroom(tab)
  expect figure(tab, "challenge") == verdict
  tab.click("Play again")
  expect figure(tab, "to-beat").starts_with("Time to beat")
  choose_room(tab, "1. The Bedroom")
  expect figure(tab, "to-beat") == "" and tab.address() == "/"
}

test "a room that's kept before a win has no record, can't be shared, and gets the next win" {
  set_time_limit(180s)
  tab = open_as_friend(link_to_beat(120))
  tab.reload()
  tab.click("Keep")
  expect own_rooms_shown(tab) == ["{name} Not won yet"]
  tab.click("Close")
  expect is_refused(tab, "Share")
  start_afresh(tab)
  win_bedroom(tab)
  expect figure(tab, "challenge") == "The time of 1.0 s wasn't beaten."
  expect own_rooms_shown(tab) == ["{name} Fastest 5.8 s · Roundest 9 pieces"]
}

test "Keep is refused at 30 rooms, and the visit goes on" {
  set_time_limit(120s)
  tab = open_game()
  for number in 1..=30 {
    save_room(tab, number, won_copy("Room {number}", :bedroom, 10))
  }

  tab.visit(link_to_beat(120))
  tab.click("Keep")
  expect tab.has_text(css(".toast"), "You can keep 30 rooms.") and tab.is_visible("Keep")
}

test "a damaged link says so, opens the first room that isn't won, and changes nothing" {
  set_time_limit(180s)
  good = link_to_beat(700)
  middle = good.size / 2
  (before, after) = (good.first_bytes(middle), good[middle + 1..].utf8() else panic("it's ASCII"))
  balloons = List.filled(13, Thing { shape: :balloon(none), x: 600, y: 300 })
  records = `{"rooms": {"bedroom": {"fewest_ticks": 900, "most_foam": 12}}}`
  tab = open_game()
  tab.store(:local, "records", records)
  save_room(tab, 1, won_copy("Den", :attic, 10))
  for index, link in [
    good.first_bytes(good.size - 1),
    before + (if good[middle] == 'A' { "B" } else { "A" }) + after,
    before + "%" + after,
    "/#room=",
    "/#" + forged("Den", balloons),
  ] {
    // Some are pasted over a page that's open, and some are opened afresh.
    tab.visit(good)
    expect figure(tab, "room") == name
    if index % 2 == 0 { tab.visit("/?elsewhere") }
    tab.visit(link)
    expect tab.has_text(css(".toast"), "That link is damaged.")
    expect figure(tab, "room") == "2. The Landing" and figure(tab, "to-beat") == ""
    tab.reload()
    expect tab.count(css(".toast")) == 0
  }

  expect tab.stored_keys(:local) == ["records"] and tab.stored(:local, "records") == records
  expect own_rooms_shown(tab) == ["Den Fastest 10.0 s · Roundest 2 pieces"]
}

// A copy of the bedroom, which was shared while the gauge still showed grams.
const old_link =
  "/#room=MuRyDIPfMNt9PrZYGlpvw6sncyA8Yj5kZW48L2I-ICYgNTAlICMxGcICgpWGTtHAjGmqBOVE5E6LrfiywH"
    + "Na4BksARmKAsHbdRjc4BkGBBj6wjXewL7JGHjgGWwCGSYCwQhgGZAB4Bi-GYoCwFAv4BhGGYoCwfIA4OAZqAIZVA"
    + "HB8gDg4Bl6AxkEAcG2HgTgGVgCGYoCwbYeEOAZIAMZigLBth4E4BmiAxmKAg"

test "an old link still opens, and the same keys win it in the same time" {
  set_time_limit(120s)
  tab = open_as_friend(old_link)
  expect figure(tab, "to-beat") == "Time to beat 5.8 s"
  reach_first_balloon(tab)
  expect (figure(tab, "grip"), figure(tab, "on-touch")) == ("6.3 kg", "6.3 kg on a balloon")

  start_afresh(tab)
  win_bedroom(tab)
  expect figure(tab, "result") == "On the wardrobe in 5.8 s, wearing 9 pieces of foam."
}

// The room that `build_easy_climb` makes, with a time of 3.0 s.
const easy_link =
  "/#room=-vnnZYPfMNt9PrZHTXkgcm9vbRloAYKVhk7RwHMQowTlROROi634ssBzWuAYyBmKAsHbdRjc4BkGBBnCAcI13sC"
    + "-yRh44BmiAxkmAg"

test "a climb goes on when its room is kept, and its win is that room's record" {
  set_time_limit(120s)
  tab = open_as_friend(easy_link)
  tab.key_down("right")
  wait(1s)
  tab.click("Keep")
  expect tab.has_text(css(".toast"), "It's now in Your rooms.")
  expect tab.texts(css(".room-buttons button")) == ["Edit", "Share"]
  expect figure(tab, "time") == "1.0 s"

  wait(800ms)
  hold_key(tab, "space", 1500ms)
  tab.key_up("right")
  expect figure(tab, "challenge") == "The time of 3.0 s wasn't beaten."
  expect own_rooms_shown(tab) == ["My room Fastest 3.0 s · Roundest 0 pieces"]
}
