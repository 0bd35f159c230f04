import json
import random
import test_tabs { BrowserTab, css, open_blank_tab }
import ./player { choose_room, figure, number, open_game, records_shown, win_bedroom }
import ./twin { Twin }
import ./wins { win }

with test_tabs

test "a win is saved under the room in which it was won, and no other" {
  set_time_limit(180s)
  level = Level.all[each(0..Level.all.size)]
  var twin = Twin(level)
  win(edit twin, level)
  tab = twin.tab
  climb = "Fastest {figure(tab, "time")} · Roundest {number(tab, "worn")} pieces"
  tab.reload()
  expect figure(tab, "room") == if level == :bedroom { "2. The Landing" } else { "1. The Bedroom" }
  expect records_shown(tab) == ["{level.number()}. {level.title} {climb}"]
}

// Each of these is JSON, and none is a record.
const damage: List<Text> = [
  `{"fewest_ticks": -1, "most_foam": 3}`,
  `{"fewest_ticks": 900}`,
  `{"most_foam": 3}`,
  `{"fewest_ticks": "900", "most_foam": 3}`,
  `{"fewest_ticks": 0.5, "most_foam": 3}`,
  `{"fewest_ticks": 900, "most_foam": 1e999}`,
  `{"fewest_ticks": 900, "most_foam": null}`,
  `{"fewest_ticks": 900, "most_foam": 3, "most_foam": 4}`,
  `{}`,
  `null`,
  `true`,
  `7`,
  `"\ud800"`,
  `[900, 3]`,
  "[".repeat(300) + "]".repeat(300),
]

fn record(name: Str, seconds: Int, foam: Int) -> Text {
  "\"{name}\": " + json.fill(`{"fewest_ticks": ?, "most_foam": ?}`, seconds * 120, foam)
}

fn saved_text(entries: [Text]) -> Text { `{"rooms": {` + entries.join(", ") + `}}` }

test "records that can't be read are as good as none" {
  tab = open_blank_tab()
  tab.store(:local, "records", `{"rooms": {"bedroom": {"fewest_ticks": -1}}}`)
  tab.visit("/")
  expect figure(tab, "room") == "1. The Bedroom"
}

fn open_with_one_bad_record() -> BrowserTab {
  tab = open_game()
  bedroom = `"bedroom": {"fewest_ticks": 900, "most_foam": 3}`
  landing = `"landing": {"fewest_ticks": -1}`
  tab.store(:local, "records", saved_text([bedroom, landing, record("attic", 10, 7)]))
  tab.reload()
  tab
}

test "an unreadable record costs only its own room" {
  tab = open_with_one_bad_record()
  expect figure(tab, "room") == "2. The Landing"
  expect records_shown(tab) == [
    "1. The Bedroom Fastest 7.5 s · Roundest 3 pieces",
    "6. The Attic Fastest 10.0 s · Roundest 7 pieces",
  ]
}

test "a win keeps the good records that were saved beside an unreadable one" {
  set_time_limit(120s)
  tab = open_with_one_bad_record()
  choose_room(tab, "1. The Bedroom")
  win_bedroom(tab)
  tab.reload()
  expect records_shown(tab) == [
    "1. The Bedroom Fastest 5.8 s · Roundest 9 pieces",
    "6. The Attic Fastest 10.0 s · Roundest 7 pieces",
  ]
}

test "every good record is shown, and no other, whatever is saved beside it" {
  set_time_limit(120s)
  tab = open_game()
  tab.click("Choose a room")
  var rng = random.new(1)
  for _ in 0..60 {
    var entries: List<Text> = [record("cellar", 1, 2)], expected = List<Text>()
    for level in Level.all {
      // A room may be listed twice, by hand or by some other version of the page.
      climbs = List.filled_by(rng.below(3), _ => (1 + rng.below(99), 2 + rng.below(60)))
      for (seconds, foam) in climbs { entries.push(record(level.name, seconds, foam)) }
      if rng.below(2) == 0 {
        entries.push("\"{level.name}\": {damage[rng.below(damage.size)]}")
      }

      fastest = climbs.map(climb => climb.0).min() else continue
      roundest = climbs.map(climb => climb.1).max() else continue
      expected.push(
        "{level.number()}. {level.title} Fastest {fastest}.0 s · Roundest {roundest} pieces"
      )
    }

    rng.shuffle(edit entries)
    tab.store(:local, "records", saved_text(entries))
    expect tab.texts(css(".rooms button:has(.best)")) == expected
  }
}

test "a win replaces its room's bad record, and keeps each good one, even of a room that's unknown" {
  set_time_limit(120s)
  var entries = List<Text>(), kept = List<Text>()
  for index, bad in damage {
    good = record("room {index}", 10 + index, index)
    entries.extend(["\"bad {index}\": {bad}", good])
    kept.push(good)
  }

  // It's another tab that saves these, and this one doesn't hear of it.
  tab = open_game()
  tab.store(:local, "records", saved_text(entries + [`"bedroom": null`]), is_heard: false)
  win_bedroom(tab)
  stored = json.parse(tab.stored(:local, "records") else "").at("rooms")
  for room in json.parse(saved_text(kept)).at("rooms").entries() {
    expect stored.at(room.name).equals(room.value)
  }

  expect records_shown(tab) == ["1. The Bedroom Fastest 5.8 s · Roundest 9 pieces"]
}

test "text that can't be read as records at all is as good as none" {
  set_time_limit(120s)
  tab = open_game()
  good = saved_text([record("attic", 10, 7)])
  for text in [good, "", "[]", `{}`, `{"rooms": 3}`, `{"rooms": [1]}`, good.first_bytes(58)] {
    tab.store(:local, "records", text)
    tab.reload()
    expect records_shown(tab).size == if text == good { 1 } else { 0 }
  }
}
