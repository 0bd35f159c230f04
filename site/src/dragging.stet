// A drag in the editor. It only shows what would happen until it's let go, so it's one change.
import ./editing
import ./rules/changes { Change }
import ./rules/layout { Layout }
import ./rules/part { Part }
import ./rules/room { room_width }
import ./rules/thing { grid }
import ./rules/vector { Vector }

// A press that strays less than this many pixels is a click or a tap.
const mouse_slack = 3.0
const finger_slack = 7.0

// `is_by_edge` is true if it's a width that's being dragged. `start` is in the window's pixels.
data Drag {
  part: Part,
  is_by_edge: Bool,
  pointer: Int,
  start: Vector,
  layout: Layout,
  change: Change? = none,
}

var latest: Drag? = none

// Any other change ends it, whether that's by a key or by another tab.
live drag = if @latest?.layout == editing.room?.layout { @latest } else { none }

// The last place where it could have been let go.
var allowed: Layout? = none
pub live preview = if @drag is not none { @allowed } else { none }

pub fn begin(event: PointerEvent, part: Part, is_by_edge: Bool = false) {
  layout = editing.room?.layout else return
  if event.button != 0 or (@drag is some(other) and other.pointer != event.id) { return }
  start = Vector(event.client_x, event.client_y)
  @latest = Drag { part, is_by_edge, pointer: event.id, start, layout }
  @allowed = none
}

// The event has to be the whole board's, whose width gives the scale.
pub fn follow(event: PointerEvent) {
  current = copy @drag else return
  moved = Vector(event.client_x, event.client_y) - current.start
  slack = if event.touch { finger_slack } else { mouse_slack }
  if event.id != current.pointer or (current.change is none and moved.length() < slack) { return }

  units = moved * (room_width / event.width)
  change = change_for(current, snapped(units.x), snapped(units.y))
  if change == current.change { return }
  @latest = Drag { ..current, change }
  editing.select(current.part)
  if editing.attempt(change) is some(layout) { @allowed = layout }
}

pub fn finish(event: PointerEvent) {
  if event.id != @latest?.pointer { return }
  change = copy @drag?.change
  cancel()
  if change is some(last) { editing.make(last) }
}

pub fn cancel() { @latest = none }

fn snapped(units: F64) -> Int { (units / F64(grid)).round().to_int_clamped(-999, 999) * grid }

fn change_for(drag: Drag, across: Int, down: Int) -> Change {
  index = drag.part.index
  if drag.part.is_second_place { return :move_drift(index, across, down) }
  if drag.is_by_edge { :stretch(index, across) } else { :drag(index, across, down) }
}
