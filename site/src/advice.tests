import test_tabs { becomes_true, css, wait }
import ./builder { add_balloon, add_heap, add_long_rug, open_editor }
import ./player {
  choose_room, figure, grams_on_bar, hold_key, number, open_game, reach_first_balloon,
}

with test_tabs

test "the advice follows her up to a balloon and down again" {
  tab = open_game()
  expect figure(tab, "advice") == "Rub up a charge, and climb the balloons."
  reach_first_balloon(tab)
  expect figure(tab, "advice").starts_with("She's holding on.")
  expect becomes_true(5s, () => figure(tab, "advice").ends_with("Leap!"))

  // With ten pieces on she weighs 4,050, and a quarter more than that is 5,062.
  expect 4950 < grams_on_bar(tab, "now") <= 5062
  expect becomes_true(5s, () => figure(tab, "advice").starts_with("Run back and forth"))
}

test "a smothered cat is sent to the radiator, except when she needs the bounce" {
  tab = open_game()
  choose_room(tab, "2. The Landing")
  hold_key(tab, "right", 1400ms)
  hold_key(tab, "left", 1400ms)
  expect figure(tab, "advice").ends_with("Touch a radiator to drop it.")

  choose_room(tab, "6. The Attic")
  hold_key(tab, "right", 600ms)
  hold_key(tab, "left", 2200ms)
  expect number(tab, "worn") > 38 and figure(tab, "advice").ends_with("bounce up to the loft.")
}

test "in a player's room, the advice goes from the rug to the balloon, or finds no radiator" {
  set_time_limit(120s)
  tab = open_editor("New room")
  add_long_rug(tab)
  add_balloon(tab)
  tab.click("Play")
  expect figure(tab, "advice") == "Find a way up the wardrobe."
  tab.key_down("right")
  wait(500ms)
  expect figure(tab, "advice") == "Run back and forth on a rug until the balloons glow."
  wait(1500ms)
  expect figure(tab, "advice") == "She can hold a glowing balloon. More charge will hold longer."
  tab.key_up("right")

  tab.click("Edit")
  add_heap(tab, 40)
  tab.click("Play")
  hold_key(tab, "right", 3s)
  expect figure(tab, "worn") == "40 on her"
  expect figure(tab, "advice") == "The foam is smothering her grip, and there's no radiator."
}

test "the help lists the shortcuts, and its keys don't move her" {
  tab = open_game()
  tab.click("Help")
  expect tab.has_text(css("dl.shortcuts"), "Restart the room")
  hold_key(tab, "right", 200ms)
  tab.press("escape")
  wait(200ms)
  expect not tab.is_visible("Close") and figure(tab, "time") == "0.0 s"
}

test "H lists the keys that work in the editor, or else those that work in play" {
  set_time_limit(120s)
  tab = open_editor("New room")
  tab.press("h")
  expect tab.texts(css(".shortcuts dt")) == ["Choose a room", "Mute", "Help", "Undo", "Redo"]
  tab.click("Close")
  tab.click("Play")
  tab.press("h")
  expect tab.texts(css(".shortcuts dt"))
    == ["Restart the room", "Pause", "Choose a room", "Mute", "Help"]
}
