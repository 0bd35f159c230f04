import test_tabs { BoundingBox, css }
import ./phones { open_phone }
import ./player { figure }
import ./twin { Twin }
import ./wins { win }

with test_tabs

// Where she is on the screen as she sleeps, with her ears, her whiskers and her foam.
fn sleeping_cat(twin: Twin) -> BoundingBox {
  cat = twin.game.scene.cat
  room = twin.tab.bounding_box(css(".stage"))
  scale = room.height / 720.0

  // A narrow screen shows the end of the room that she's at.
  left = if cat.feet.x < 640.0 { room.x } else { room.x + room.width - 1280.0 * scale }
  reach = cat.radius + 20.0
  BoundingBox {
    x: left + (cat.feet.x - reach) * scale,
    y: room.y + (cat.center().y - reach) * scale,
    width: 2.0 * reach * scale,
    height: (reach + cat.radius + 8.0) * scale,
  }
}

test "on a small phone she's seen on her cushion, and the card's buttons work" {
  set_time_limit(120s)
  (width, height, button, next) =
    each((640, 280, "Play again", "1. The Bedroom"), (320, 568, "Next room", "2. The Landing"))
  var twin = Twin.in_tab(open_phone(width, height), :bedroom)
  win(edit twin, :bedroom)
  expect not twin.tab.bounding_box(css(".finish")).overlaps(sleeping_cat(twin))
  twin.tab.tap(button)
  expect (figure(twin.tab, "room"), figure(twin.tab, "time")) == (next, "0.0 s")
}
