import test_tabs { BoundingBox, css, open_tab, wait }
import ./builder { add_heap, add_long_rug, build_easy_climb, open_editor, play_easy_climb }
import ./phones { box_around, checked_card, checked_layouts, is_within, open_phone, screens }
import ./player { figure, hold_key, number, open_game, win_bedroom }
import ./twin { Twin }
import ./wins { win }
import ./rules/cat { Cat, radius_with }
import ./rules/house { Level }
import ./rules/layout { Layout }
import ./rules/link { Invitation }
import ./rules/thing { Thing }
import ./rules/vector { Vector }

with test_tabs

fn sleeping_cat(twin: Twin) -> BoundingBox { box_around(twin.tab, twin.game.scene.cat) }

test "on a small phone she's seen on her cushion, and the card's buttons work" {
  set_time_limit(120s)
  (width, height, button, next) =
    each((640, 280, "Play again", "1. The Bedroom"), (320, 568, "Next room", "2. The Landing"))
  var twin = Twin.in_tab(open_phone(width, height), :bedroom)
  win(edit twin, :bedroom)
  expect not twin.tab.bounding_box(css(".finish")).overlaps(sleeping_cat(twin))
  twin.tab.tap(button)
  expect (figure(twin.tab, "room"), figure(twin.tab, "time")) == (next, "0.0 s")
}

test "in every room and on every screen, she and the whole of the finish card are in view" {
  set_time_limit(180s)
  level = Level.all[each(0..Level.all.size)]
  var twin = Twin.in_tab(open_phone(390, 664), level)
  win(edit twin, level)
  for (width, height) in screens {
    twin.tab.resize(width, height)
    cat = sleeping_cat(twin)
    expect is_within(cat, twin.tab.bounding_box(css(".stage")))
    expect not checked_card(twin.tab, width, height).overlaps(cat)
  }
}

test "on every screen, the whole of the pause card is in view" {
  set_time_limit(120s)
  tab = open_phone(390, 664)
  tab.tap("Pause")
  for (width, height) in screens {
    tab.resize(width, height)
    _ = checked_card(tab, width, height)
  }
}

test "the finish card says which records are new" {
  set_time_limit(120s)
  (stood, news) = each(
    (`{"fewest_ticks": 900, "most_foam": 12}`, "New fastest!"),
    (`{"fewest_ticks": 600, "most_foam": 8}`, "New roundest!"),
    (`{"fewest_ticks": 600, "most_foam": 9}`, ""),
    (`null`, "New fastest and roundest!"),
  )
  tab = open_game()

  // It's another tab that set the record, and this one hasn't heard of it.
  tab.store(:local, "records", `{"rooms": {"bedroom": ` + stood + `}}`, is_heard: false)
  win_bedroom(tab)
  expect figure(tab, "result") == "On the wardrobe in 5.8 s, wearing 9 pieces of foam."
  expect figure(tab, "news") == news
}

test "a win with no foam on has its own heading, and the advice says that she's staying" {
  set_time_limit(120s)
  tab = open_editor("New room")
  build_easy_climb(tab)
  play_easy_climb(tab)
  expect figure(tab, "result") == "On the wardrobe in 3.0 s, wearing 0 pieces of foam."
  expect tab.texts(css(".finish h2")) == ["Not a hair out of place"]
  expect figure(tab, "advice") == "She isn't coming down."
}

test "the finish card's heading goes by the foam that she wears" {
  set_time_limit(240s)
  (pieces, amount, heading) = each(
    (1, "1 piece", "She meant to do that"),
    (9, "9 pieces", "She meant to do that"),
    (10, "10 pieces", "Lightly packed"),
    (19, "19 pieces", "Lightly packed"),
    (20, "20 pieces", "Ready for shipping"),
  )
  tab = open_editor("New room")
  build_easy_climb(tab)
  add_long_rug(tab)
  add_heap(tab, pieces)
  play_easy_climb(tab)
  expect tab.texts(css(".finish h2")) == [heading]
  expect figure(tab, "result").ends_with("wearing {amount} of foam.")
  expect figure(tab, "best").ends_with("Roundest {amount}")
}

test "the attic's card says that it's the last, and Enter opens the house" {
  set_time_limit(120s)
  var twin = Twin(:attic)
  win(edit twin, :attic)
  tab = twin.tab
  expect tab.is_visible("That was the last wardrobe. The van can wait.")
  expect tab.texts(css(".finish button")) == ["Play again", "See the house"]
  tab.press("enter")
  expect tab.texts(css(".picker h2")) == ["The house", "Your rooms"]
  expect tab.is_visible("You have none yet. Start a new one, or copy a room and make it your own.")
}

// A carpeted shelf with 200 pieces on it leads straight to a wardrobe that's 50 from its wall.
fn padded_run(is_on_left: Bool, top: Int) -> Layout {
  (wardrobe, shelf, start) = if is_on_left { (50, 270, 1240) } else { (1010, 0, 40) }
  things: List<Thing> = [
    Thing { shape: :furniture(:shelf, 1010), x: shelf, y: top },
    Thing { shape: :wardrobe(220), x: wardrobe, y: top },
    Thing { shape: :cat, x: start, y: top, on: 0 },
    Thing { shape: :rug(1010), x: shelf, y: top, on: 0 },
    Thing { shape: :heap(100), x: shelf + 400, y: top, on: 0 },
    Thing { shape: :heap(100), x: shelf + 600, y: top, on: 0 },
  ]
  Layout { paper: :study, things }
}

test "in a room from a link, she and the fullest card are in view, however round she is" {
  set_time_limit(300s)
  (is_on_left, top, has_touch) = each((true, 450, true), (false, 170, true), (false, 450, false))
  tab = if has_touch { open_phone(390, 664) } else { open_tab("/") }
  invitation = Invitation {
    name: "W".repeat(30),
    layout: padded_run(is_on_left, top),
    ticks: 99_999,
  }

  tab.visit("/#" + invitation.fragment())
  tab.set_frame_rate(10)
  if has_touch { _ = checked_layouts(tab) }

  (onward, back) = if is_on_left { ("left", "right") } else { ("right", "left") }
  for (key, time) in [
    (onward, 2500ms),
    (back, 2300ms),
    (onward, 2300ms),
    (back, 2s),
    (onward, 3s),
  ] {
    hold_key(tab, key, time)
  }

  wait(1500ms)
  expect number(tab, "worn") == 200 and figure(tab, "challenge").starts_with("You beat")
  tab.click(css(".finish button", text: "Keep"))
  wait(6s)

  // She stops within 8 of the middle of the wardrobe.
  cat = Cat {
    feet: Vector(if is_on_left { 168.0 } else { 1112.0 }, F64(top)),
    radius: radius_with(200),
  }

  for (width, height) in screens + [(1280, 720), (1920, 1080)] {
    tab.resize(width, height)
    expect is_within(box_around(tab, cat), tab.bounding_box(css(".stage")))
    expect not checked_card(tab, width, height).overlaps(box_around(tab, cat))
  }

  if has_touch { _ = checked_layouts(tab) }
}
