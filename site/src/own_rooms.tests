import json
import test_tabs { css, open_tab, wait }
import ./builder { in_house, own_rooms_shown, save_room, save_text, won_copy }
import ./player {
  choose_room, color_in, figure, open_game, records_shown, start_afresh, win_bedroom,
}

with test_tabs

test "a copy of the bedroom is won by the same keys, and has records of its own" {
  set_time_limit(120s)
  tab = open_game()
  expect own_rooms_shown(tab) == []
  tab.click("Copy The Bedroom")
  expect own_rooms_shown(tab) == ["Copy of The Bedroom Not won yet"]
  tab.click(css("#own .plain"))
  start_afresh(tab)
  win_bedroom(tab)
  expect figure(tab, "result") == "On the wardrobe in 5.8 s, wearing 9 pieces of foam."
  expect figure(tab, "news") == "New fastest and roundest!"
  tab.reload()
  expect figure(tab, "room") == "1. The Bedroom"
  expect records_shown(tab) == ["Copy of The Bedroom Fastest 5.8 s · Roundest 9 pieces"]

  tab.click("Copy Copy of The Bedroom")
  expect own_rooms_shown(tab)[1] == "Copy of Copy of The Bedroom Not won yet"
}

test "each of the player's rooms has its own picture" {
  tab = open_game()
  save_room(tab, 1, won_copy("Left", :landing, 10))
  save_room(tab, 2, won_copy("Right", :bedroom, 10))
  expect own_rooms_shown(tab).size == 2
  expect color_in(tab, "#own > :first-child canvas", 93, 380) == "#774830"
  expect color_in(tab, "#own > :last-child canvas", 1093, 400) == "#774830"
}

test "an unreadable room costs only itself" {
  set_time_limit(120s)
  good = json.encode(won_copy("Second", :attic, 20))
  bad = each(
    good.first_bytes(200),
    good.replace(`"x":700`, `"x":705`),
    good.replace(`"Second"`, `""`),
    good.replace(`"most_foam":2`, `"most_foam":-2`),
  )
  tab = open_game()
  tab.store(:local, "records", `{"rooms": {"bedroom": {"fewest_ticks": 900, "most_foam": 12}}}`)
  save_room(tab, 1, won_copy("First", :study, 10))
  save_text(tab, 2, bad)
  save_room(tab, 3, won_copy("Third", :laundry, 30))
  tab.reload()
  kept: List<Text> = [
    "First Fastest 10.0 s · Roundest 2 pieces",
    "Third Fastest 30.0 s · Roundest 2 pieces",
  ]
  expect own_rooms_shown(tab) == kept and tab.is_visible("1 saved room couldn't be read.")
  tab.click("New room")
  tab.reload()
  expect own_rooms_shown(tab) == kept + ["My room Not won yet"]
  expect tab.texts(css(".best")).first() == "Fastest 7.5 s · Roundest 12 pieces"
}

test "a room is deleted only after a yes, and she leaves it" {
  tab = open_game()
  save_room(tab, 1, won_copy("Den", :study, 10))
  save_room(tab, 2, won_copy("Loft", :attic, 10))
  choose_room(tab, "Den")
  in_house(tab, "Delete Den")
  tab.click("Cancel")
  expect own_rooms_shown(tab).size == 2 and figure(tab, "room") == "Den"
  tab.click("Delete Den")
  tab.click("Delete")
  expect figure(tab, "room") == "1. The Bedroom"
  tab.reload()
  expect own_rooms_shown(tab) == ["Loft Fastest 10.0 s · Roundest 2 pieces"]
}

test "a player keeps 30 rooms, and no more" {
  set_time_limit(120s)
  tab = open_game()
  for number in 1..30 {
    save_room(tab, number, won_copy("Room {number}", :bedroom, 10))
  }

  in_house(tab, "New room")
  in_house(tab, "Copy The Attic")
  expect tab.has_text(css(".toast"), "You can keep 30 rooms.")
  expect own_rooms_shown(tab).size == 30
}

test "two tabs each make a room, and a climb ends if the other changes its room" {
  set_time_limit(120s)
  (first, second) = (open_game(), open_game())
  save_room(first, 1, won_copy("Den", :bedroom, 10))
  in_house(first, "New room")
  wait(50ms)
  in_house(second, "Copy The Attic")
  expect own_rooms_shown(first).size == 3 and own_rooms_shown(second) == own_rooms_shown(first)

  first.click(css("strong", text: "Den"))
  first.press("space")
  wait(300ms)
  save_room(first, 1, OwnRoom("Den", Layout.of_level(:attic)))
  wait(100ms)
  expect (figure(first, "loose"), figure(first, "time")) == ("63 loose", "0.0 s")
}

test "the page says so if a record in the player's room can't be saved" {
  set_time_limit(120s)
  tab = open_game()
  save_room(tab, 1, won_copy("Den", :bedroom, 10))
  choose_room(tab, "Den")
  tab.set_storage_full(true)
  start_afresh(tab)
  expect not tab.screen().contains("saved")
  win_bedroom(tab)
  expect tab.screen().contains("Your changes couldn't be saved on this device.")
}
