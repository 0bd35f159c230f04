// The room that's open in the editor, and what's selected in it.
import ./controls
import ./doors
import ./own_rooms
import ./rules/changes { Change, changed }
import ./rules/edits { Direction, Edits }
import ./rules/layout { Layout }
import ./rules/own_room { Name, OwnRoom }
import ./rules/part { Part, parts_of }
import ./rules/thing { Shape }
import ./words { reason_for, reason_for_bad_name }

var id: Text? = none
var choice: Part? = none

// Each room's are kept while she plays it, or is in another.
var edits = Map<Text, Edits>()

// Why the latest change was refused.
pub var reason: Text? = none

pub live room = if @id is some(open_id) { own_rooms.all.get(open_id) } else { none }
pub live parts = parts_of(@room?.layout else Layout.empty())
pub live selected = @parts.first_where(part => part == @choice)

live open_edits = if @id is some(open_id) { @edits.get(open_id) } else { none }
pub live can_undo = @room is some(current) and @open_edits?.can_undo(current) == true
pub live can_redo = @room is some(current) and @open_edits?.can_redo(current) == true

pub fn open(room_id: Str) {
  controls.step_away()
  doors.enter_own(room_id)
  @id = room_id
  @choice = none
  @reason = none
}

pub fn close() { @id = none }

pub fn select(part: Part?) {
  if part != @choice { @reason = none }
  @choice = part
}

fn save(next: OwnRoom) {
  (some(open_id), some(current)) = (copy @id, copy @room) else return
  @edits.get_or_insert(open_id, Edits(current)).record(current, next)
  own_rooms.replace(open_id, next)
  @reason = none
}

pub fn take_step(direction: Direction) {
  (some(open_id), some(current)) = (copy @id, copy @room) else return
  next = @edits.get_or_insert(open_id, Edits(current)).step(current, direction) else return
  own_rooms.replace(open_id, next)
  @reason = none

  // When a thing comes or goes, the others' places in the layout shift.
  select(if next.layout.things.size == current.layout.things.size { @selected } else { none })
}

// What a change would lead to. If it's refused, this says why.
pub fn attempt(change: Change) -> Layout? {
  @reason = none
  changed(try @room?.layout, change) catch refusal {
    @reason = reason_for(refusal)
    return none
  }
}

// Returns false if it's refused.
pub fn make(change: Change) -> ignorable Bool {
  layout = attempt(change) else return false
  save(@room?.rebuilt(layout) else return false)
  true
}

pub fn rename(text: Str) {
  name = Name.of(text) else {
    @reason = reason_for_bad_name
    return
  }

  if @room is some(current) { save(current.renamed(name)) }
}

pub fn add(shape: Shape) {
  index = @room?.layout.things.size else return
  if make(:add(shape)) { select(Part { index }) }
}

pub fn nudge(across: Int, down: Int) {
  part = @selected else return
  if part.is_second_place {
    make(:move_drift(part.index, across, down))
  } else {
    make(:nudge(part.index, across, down))
  }
}

// A balloon that loses its second place is still.
pub fn remove() {
  part = @selected else return
  if part.is_second_place {
    if make(:reshape(part.index, :balloon(none))) { select(Part { index: part.index }) }
  } else if make(:remove(part.index)) {
    select(none)
  }
}
