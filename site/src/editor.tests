import test_tabs { BoundingBox, BrowserTab, css, wait }
import ./builder {
  add_heap, corner, fill_in, in_house, open_editor, own_rooms_shown, save_room, won_copy,
}
import ./phones { is_within, open_phone, screens }
import ./player {
  color_in, figure, hold_key, number, open_game, pixel_in, start_afresh, win_bedroom,
}

with test_tabs

test "a new room has only the cat and a wardrobe, which stay, and it plays with no balloon" {
  set_time_limit(120s)
  tab = open_editor("New room")
  expect tab.count(css(".handle")) == 2
  for name in ["Cat", "Wardrobe"] {
    tab.click(name)
    tab.press("delete")
    expect figure(tab, "hint") == "The {name.lower_ascii()} can be moved, but not removed."
  }

  tab.click("Add rug")
  tab.click("Play")
  hold_key(tab, "right", 1500ms)
  expect number(tab, "charge") > 10 and figure(tab, "grip") == "0.0 kg"
  expect figure(tab, "advice") == "Without both a rug and a balloon, she'll have to jump for it."
  tab.click("Edit")
  expect corner(tab, "Cat") == (170, 590)
}

test "a 13th balloon and a 201st piece are refused, and a heap stops at the wall" {
  set_time_limit(180s)
  tab = open_editor("New room")
  for _ in 0..13 { tab.click("Add balloon") }
  expect figure(tab, "hint") == "A room can have at most 12 balloons."
  expect tab.count(css(".handle")) == 14

  for _ in 0..2 {
    tab.click("Add foam")
    fill_in(tab, "Pieces", "100")
  }

  for more in ["More pieces", "Add foam"] {
    tab.click("Foam 2")
    tab.click(more)
    expect figure(tab, "hint") == "A room can have at most 200 pieces of foam."
  }

  fill_in(tab, "Pieces", "101")
  expect tab.value("Pieces") == "100" and figure(tab, "foam") == "Foam 200 of 200"

  // A heap of 100 is 19 pieces wide.
  for _ in 0..25 { tab.press_in("Foam 2", "shift+right") }
  expect corner(tab, "Foam 2") == (1090, 550)
  expect figure(tab, "hint") == "Everything has to stay wholly inside the room."
  tab.click("Play")
  expect figure(tab, "loose") == "200 loose"
}

test "a new heap gets the foam that's left, and can't be emptied or raised onto nothing" {
  set_time_limit(120s)
  tab = open_editor("New room")
  add_heap(tab, 195)
  tab.click("Add foam")
  expect (tab.value("Pieces"), figure(tab, "foam")) == ("5", "Foam 200 of 200")
  fill_in(tab, "Pieces", "0")
  expect (figure(tab, "hint"), tab.value("Pieces")) == ("A heap has at least one piece.", "5")
  tab.press_in("Foam 2", "up")
  expect figure(tab, "hint") == "There's no furniture above that can hold all of it."
}

test "a size that's refused says why and stays as it was, and Backspace removes a thing" {
  set_time_limit(120s)
  tab = open_editor("New room")
  tab.click("Wardrobe")
  fill_in(tab, "Height", "490")
  expect (figure(tab, "hint"), tab.value("Height")) == ("The wardrobe is 200 to 480 high.", "300")

  tab.click("Add dresser")
  expect (tab.value("Width"), tab.value("Height")) == ("160", "100")
  fill_in(tab, "Width", "4")
  expect (figure(tab, "hint"), tab.value("Width")) == ("Nothing can be smaller than 10.", "160")
  tab.press_in("Dresser 1", "backspace")
  expect tab.count(css(".handle")) == 2
}

test "a new drift goes 200 toward the middle of the room in 6 seconds, and can't take 21" {
  set_time_limit(120s)
  (presses, across) = each((0, 200), (1, -200))
  tab = open_editor("New room")
  tab.click("Add balloon")
  for _ in 0..presses { tab.press("right") }
  tab.click("Drifts")
  (left, top) = corner(tab, "Balloon 1")
  expect corner(tab, "Balloon 1's second place") == (left + across, top)
  expect tab.value("Seconds") == "6"
  fill_in(tab, "Seconds", "21")
  expect (figure(tab, "hint"), tab.value("Seconds")) == ("A drift takes 2 to 20 seconds.", "6")
}

test "sizes snap, what's drawn follows them, and each change is there after a reload" {
  set_time_limit(120s)
  tab = open_editor("New room")
  tab.click("Add boxes")
  fill_in(tab, "Width", "296")
  fill_in(tab, "Height", "204")
  tab.click("Move left")
  expect (tab.value("Width"), tab.value("Height")) == ("300", "200")
  expect color_in(tab, "#plan", 850, 454) == "#c99c68"
  for (field, typed) in [("Width", "4"), ("Height", "0"), ("Width", "9223372036854775807")] {
    fill_in(tab, field, typed)
    expect tab.count(css("#hint.refused")) == 1
    expect (tab.value("Width"), tab.value("Height")) == ("300", "200")
  }

  tab.reload()
  in_house(tab, "Edit My room")
  expect corner(tab, "Boxes 1") == (570, 450)
}

test "a name is 1 to 30 characters, and typing it runs no shortcut" {
  set_time_limit(120s)
  tab = open_editor("New room")
  tab.click("Cat")
  fill_in(tab, "Name", "a small help, drawn up 🐈🐈🐈🐈🐈🐈🐈")
  tab.press("left")
  for name in ["", " ", "x".repeat(31)] {
    fill_in(tab, "Name", name)
    expect figure(tab, "hint") == "A name has 1 to 30 characters."
  }

  expect tab.value("Name") == "a small help, drawn up 🐈🐈🐈🐈🐈🐈🐈"
    and corner(tab, "Cat") == (170, 590)
  expect own_rooms_shown(tab) == ["a small help, drawn up 🐈🐈🐈🐈🐈🐈🐈 Not won yet"]
}

test "a change that can't be saved says so, and is saved with the next that can" {
  set_time_limit(120s)
  tab = open_editor("New room")
  expect figure(tab, "saved") == "Saved"
  tab.set_storage_full(true)
  tab.click("Add rug")
  expect figure(tab, "saved") == "Couldn't be saved"
  tab.set_storage_full(false)
  tab.click("Add radiator")
  expect figure(tab, "saved") == "Saved"
  tab.reload()
  in_house(tab, "Edit My room")
  expect tab.count(css(".handle")) == 4
}

test "on any screen, the editor shows the whole room, and nothing runs off the side" {
  set_time_limit(120s)
  tab = open_phone(390, 664)
  in_house(tab, "Copy The Attic")
  tab.tap("Boxes 1")
  for (width, height) in screens {
    tab.resize(width, height)
    screen = BoundingBox { x: 0, y: 0, width: F64(width), height: F64(height) }
    parts = tab.bounding_boxes(css(".board, #hint, .editor header > *"))
    expect parts.filter(part => not is_within(part, screen)).map(part => (screen, part)) == []
    expect not tab.overflows_horizontally(css("html"))
    expect not tab.overflows_horizontally(css(".tools"))
  }
}

test "small furniture is drawn within its size, and tall furniture behind the wardrobe" {
  set_time_limit(120s)
  tab = open_editor("New room")
  wall = color_in(tab, "#plan", 620, 640)
  tab.click("Add cat tree")
  fill_in(tab, "Width", "30")
  expect corner(tab, "Cat tree 1") == (550, 450) and color_in(tab, "#plan", 610, 644) != "#8a5636"
  expect color_in(tab, "#plan", 565, 644) == "#8a5636" and color_in(tab, "#plan", 620, 640) == wall

  tab.click("Add boxes")
  fill_in(tab, "Width", "1280")
  fill_in(tab, "Height", "600")
  expect color_in(tab, "#plan", 1140, 346) == "#c8455a"
}

test "a new name keeps the records, a move clears them, and Undo brings them back after playing" {
  set_time_limit(180s)
  tab = open_editor("Copy The Bedroom")
  expect tab.attribute("Undo", "aria-disabled") == "true"
  tab.click("Play")
  start_afresh(tab)
  win_bedroom(tab)
  tab.click(css(".finish button", text: "Edit"))
  heaps = ["Foam 1", "Foam 2", "Foam 3"].map(name => corner(tab, name))
  expect heaps == [(590, 630), (770, 610), (920, 630)]
    and color_in(tab, "#plan", 805, 615) == "#f4f1e6"

  record = "Fastest 5.8 s · Roundest 9 pieces"
  name = "Zoë's <b>den</b> & 50% #1"
  fill_in(tab, "Name", name)
  expect figure(tab, "best") == record
  tab.press_in("Balloon 1", "right")
  expect (corner(tab, "Balloon 1"), figure(tab, "best")) == ((650, 290), "Not won yet")

  tab.click("Play")
  expect figure(tab, "room") == name
  hold_key(tab, "right", 300ms)
  tab.click("Edit")
  tab.click("Undo")
  expect (corner(tab, "Balloon 1"), figure(tab, "best")) == ((640, 290), record)
  tab.press("ctrl+shift+z")
  expect figure(tab, "best") == "Not won yet"
  tab.press("ctrl+z")
  tab.reload()
  expect own_rooms_shown(tab) == ["{name} {record}"]
  tab.click("Edit {name}")
  expect corner(tab, "Balloon 1") == (640, 290)
}

test "the attic's shelf takes its rug and radiator up, and one Undo puts all three back" {
  set_time_limit(120s)
  tab = open_editor("Copy The Attic")
  tab.click("Shelf 1")
  fill_in(tab, "Height", "260")
  raised = [(0, 390), (220, 390), (10, 310)]
  expect ["Shelf 1", "Rug 2", "Radiator 1"].map(name => corner(tab, name)) == raised
  tab.click("Remove")
  expect ["Rug 2", "Radiator 1"].map(name => corner(tab, name)) == [(220, 650), (10, 570)]
  tab.click("Undo")
  expect ["Shelf 1", "Rug 2", "Radiator 1"].map(name => corner(tab, name)) == raised
  tab.click("Play")
  expect figure(tab, "loose") == "63 loose"
}

test "the Undo button takes a new rug away, and Redo brings it back with nothing selected" {
  set_time_limit(120s)
  tab = open_editor("New room")
  tab.click("Add rug")
  tab.click("Undo")
  expect tab.count(css(".handle")) == 2
  expect figure(tab, "hint") == "Add something, or pick up anything in the room."
  expect tab.attribute("Redo", "aria-disabled") == "false"

  tab.click("Redo")
  expect tab.is_visible("Rug 1") and tab.count(css(".handle[aria-pressed=true]")) == 0
  expect tab.attribute("Redo", "aria-disabled") == "true"
}

test "each room has its own Undo, which another tab ends only by changing that room" {
  set_time_limit(120s)
  tab = open_game()
  for number in 1..=2 {
    save_room(tab, number, won_copy("Room {number}", :bedroom, 10))
  }

  for number in 1..=2 {
    in_house(tab, "Edit Room {number}")
    tab.click("Add rug")
  }

  save_room(tab, 2, won_copy("Theirs", :attic, 10))
  tab.press("ctrl+z")
  expect tab.value("Name") == "Theirs" and tab.attribute("Undo", "aria-disabled") == "true"
  in_house(tab, "Edit Room 1")
  tab.click("Undo")
  expect figure(tab, "best") == "Fastest 10.0 s · Roundest 2 pieces"
}

test "anything can be chosen from the list, and adjusted by the buttons beside it" {
  set_time_limit(120s)
  tab = open_editor("Copy The Laundry")
  tab.type("Selected", "Wardrobe")
  tab.click("To the other wall")
  tab.click("Less height")
  expect corner(tab, "Wardrobe") == (1030, 200)

  tab.type("Selected", "Balloon 1's second place")
  tab.click("Move right")
  expect corner(tab, "Balloon 1's second place") == (660, 100)
  for (typed, kept) in [("2", "2"), ("1", "2"), ("20", "20"), ("21", "20"), ("", "20")] {
    fill_in(tab, "Seconds", typed)
    tab.click("Move up")
    expect tab.value("Seconds") == kept
  }

  tab.click("Remove")
  expect corner(tab, "Balloon 1") == (650, 370) and not tab.is_checked("Drifts")
}

test "random clicks and keys never break the editor" {
  set_time_limit(180s)
  tab = open_editor("Copy The Nursery")
  tab.click("Balloon 2")
  tab.run_random_steps(60)
}

test "a balloon that's set to drift in 2 or 3 seconds goes there and back 12 or 8 times in 24" {
  set_time_limit(180s)
  (seconds, trips) = each((2, 12), (3, 8))
  tab = open_editor("New room")
  tab.click("Add balloon")
  tab.click("Drifts")
  for _ in 0..4 { tab.press_in("Balloon 1's second place", "shift+right") }
  fill_in(tab, "Seconds", "{seconds}")
  expect ["Balloon 1", "Balloon 1's second place"].map(name => corner(tab, name))
    == [(600, 300), (1000, 300)]
  tab.click("Play")
  tab.set_frame_rate(10)
  start_afresh(tab)

  // Its middle goes from 640 to 1,040, and is looked for a quarter of the way from each end.
  var is_out = false, returns = 0
  for _ in 0..240 {
    wait(100ms)
    if pixel_in(tab, "#actors", if is_out { 740 } else { 940 }, 350).a == 255 {
      if is_out { returns += 1 }
      is_out = not is_out
    }
  }

  expect returns == trips and not is_out
}
