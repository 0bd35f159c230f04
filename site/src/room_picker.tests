import test_tabs { css, wait }
import ./player {
  choose_room, figure, grams_on_bar, number, open_game, reach_first_balloon, win_bedroom,
}

with test_tabs

test "a win is still listed after a reload, which opens the next room" {
  tab = open_game()
  win_bedroom(tab)
  record = "Fastest {figure(tab, "time")} · Roundest {number(tab, "worn")} pieces"
  expect figure(tab, "best") == record
  tab.reload()
  expect figure(tab, "room") == "2. The Landing"
  tab.click("Choose a room")
  expect tab.texts(css(".best")) == [record]
  expect tab.texts(css(".rooms small")).first() == record
}

test "a win keeps the record that another tab set during the climb" {
  set_time_limit(120s)
  tab = open_game()
  attic = `{"rooms": {"attic": {"fewest_ticks": 1200, "most_foam": 7}}}`
  tab.store(:local, "records", attic, is_heard: false)
  win_bedroom(tab)
  record = figure(tab, "best")
  tab.reload()
  tab.click("Choose a room")
  expect tab.texts(css(".best")) == [record, "Fastest 10.0 s · Roundest 7 pieces"]
}

test "any room can be chosen, even in the middle of a climb" {
  tab = open_game()
  reach_first_balloon(tab)
  choose_room(tab, "6. The Attic")
  expect (figure(tab, "room"), figure(tab, "loose")) == ("6. The Attic", "63 loose")
  expect not tab.is_visible("Resume") and not tab.is_visible("Close")
}

test "looking at the rooms pauses a climb, and doesn't lose it" {
  tab = open_game()
  reach_first_balloon(tab)
  tab.press("l")
  grip = grams_on_bar(tab, "now")
  wait(1s)
  tab.click("Close")
  expect grams_on_bar(tab, "now") == grip and tab.is_visible("Resume")
}

test "a room can be won when nothing can be saved" {
  tab = open_game()
  tab.set_storage_full(true)
  win_bedroom(tab)
  tab.click("Next room")
  tab.press("space")
  wait(500ms)
  expect figure(tab, "time") == "0.5 s"
}
