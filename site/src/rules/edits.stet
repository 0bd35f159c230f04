// The changes to one room that can be undone and redone.
import extra/undo
import ./own_room { OwnRoom }

const most_steps = 100

// `latest` is the room as these changes left it.
pub type Edits { history: undo.History<OwnRoom>, latest: OwnRoom }

pub fn Edits.new(room: OwnRoom) -> Edits {
  Edits { history: undo.History<OwnRoom>.new(max_steps: most_steps), latest: room }
}

// Once another tab has changed the room, Undo would erase its work. A win is no change.
fn Edits.lead_to(self, room: OwnRoom) -> Bool {
  @latest.name == room.name and @latest.layout == room.layout
}

pub fn Edits.can_undo(self, room: OwnRoom) -> Bool { @lead_to(room) and @history.can_undo() }
pub fn Edits.can_redo(self, room: OwnRoom) -> Bool { @lead_to(room) and @history.can_redo() }

pub fn Edits.record(edit self, before: OwnRoom, after: OwnRoom) {
  if after == before { return }
  if not @lead_to(before) { @history.clear() }
  @history.record(before)
  @latest = after
}

pub type Direction = undo | redo

// Returns the room as it is after a step, if there's one to take.
pub fn Edits.step(edit self, room: OwnRoom, direction: Direction) -> OwnRoom? {
  if not @lead_to(room) { return none }
  var version = room
  has_moved = match direction {
    :undo => @history.undo(edit version)
    :redo => @history.redo(edit version)
  }

  if not has_moved { return none }
  @latest = room.restored(version)
  @latest
}
