import test_tabs { BrowserTab, css }
import ./builder {
  corner, in_house, open_editor, own_rooms_shown, point, save_room, slide, won_copy,
}
import ./phones { open_phone }
import ./player { color_in, figure, open_game }
import ./rules/own_room { OwnRoom }

with test_tabs

fn drag_through(tab: BrowserTab, places: [(F64, F64)]) {
  for index, (x, y) in places {
    point(tab, x, y)
    if index == 0 { tab.pointer_down() }
  }
}

test "a drag snaps, is seen as it goes, takes what's on top along, and is one change" {
  set_time_limit(120s)
  tab = open_editor("Copy The Attic")
  drag_through(tab, [(150, 470), (300, 300), (253, 422)])
  expect corner(tab, "Shelf 1") == (100, 390)
  expect color_in(tab, "#plan", 118, 350) == "#93a3b1"
  tab.pointer_up()
  expect (corner(tab, "Shelf 1"), corner(tab, "Rug 2")) == ((100, 390), (320, 390))
  tab.click("Undo")
  expect corner(tab, "Shelf 1") == (0, 440) and tab.attribute("Undo", "aria-disabled") == "true"
}

test "a drag puts the cat on furniture, stretches a rug, and moves a drift's second place" {
  set_time_limit(120s)
  tab = open_editor("Copy The Nursery")
  drag_through(tab, [(480, 620), (210, 490)])
  tab.pointer_up()
  expect corner(tab, "Cat") == (180, 480)

  drag_through(tab, [(930, 230), (1279, 1)])
  tab.pointer_up()
  expect corner(tab, "Balloon 2's second place") == (1200, 0)
  expect corner(tab, "Balloon 2") == (360, 200)

  tab.click("Rug 1")
  drag_through(tab, [(700, 667), (800, 600)])
  tab.pointer_up()
  expect tab.value("Width") == "480" and corner(tab, "Rug 1") == (310, 650)
}

test "a drag changes nothing if it's refused, is called off or ends where it began" {
  set_time_limit(120s)
  tab = open_game()
  save_room(tab, 1, won_copy("Den", :bedroom, 10))
  in_house(tab, "Edit Den")
  drag_through(tab, [(300, 620), (900, 620), (1140, 220)])
  tab.pointer_up()
  expect figure(tab, "hint") == "Nothing can start on the wardrobe."

  drag_through(tab, [(300, 620), (500, 620)])
  tab.press("escape")
  tab.pointer_up()
  drag_through(tab, [(300, 620), (500, 620), (302, 620)])
  tab.pointer_up()
  expect corner(tab, "Cat") == (270, 590) and tab.attribute("Undo", "aria-disabled") == "true"
  expect figure(tab, "best") == "Fastest 10.0 s · Roundest 2 pieces"

  // Another tab takes away the heap that's being dragged.
  drag_through(tab, [(935, 640), (400, 640)])
  save_room(tab, 1, OwnRoom("Den", Layout.empty()))
  point(tab, 300, 640)
  tab.pointer_up()
  expect tab.count(css(".handle")) == 2 and corner(tab, "Cat") == (170, 590)
}

test "a shaky tap, a second finger and a touch that's interrupted move nothing" {
  set_time_limit(120s)
  tab = open_phone(390, 664)
  in_house(tab, "Copy The Bedroom")
  slide(tab, "Balloon 1", 15, 0)
  tab.finger_up()
  slide(tab, "Balloon 1", -200, 0)
  tab.cancel_touch()
  expect tab.attribute("Undo", "aria-disabled") == "true"

  slide(tab, "Balloon 1", -200, 100)
  slide(tab, "Balloon 2", 0, 200, finger: 2)
  tab.finger_up(finger: 2)
  tab.finger_up()
  expect (corner(tab, "Balloon 1"), corner(tab, "Balloon 2")) == ((440, 390), (850, 210))
}

test "a name that's been typed is saved when a finger goes on to drag something" {
  set_time_limit(120s)
  tab = open_phone(390, 664)
  in_house(tab, "New room")
  tab.type("Name", "Den")
  slide(tab, "Cat", 200, 0)
  tab.finger_up()
  expect corner(tab, "Cat") == (370, 590)
  tab.reload()
  expect own_rooms_shown(tab) == ["Den Not won yet"]
}
