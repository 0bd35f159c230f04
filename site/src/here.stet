// The room that she's in, with its name and its records.
import router
import widgets/toasts
import ./own_rooms
import ./rules/game { Finish }
import ./rules/house { Level }
import ./rules/layout { Layout }
import ./rules/own_room { OwnRoom }
import ./rules/records { NewRecords }
import ./rules/room { Room }
import ./saved

// A room of the player's has the layout that it had when she went in. A guest's came in a link, and
// is only here, with the records that this player has set in it.
pub type Place = house(Level) | own(id: Text, layout: Layout) | guest(OwnRoom)

pub fn Place.room(self) -> Room {
  match self {
    :house(level) => level.room()
    :own(_, layout) => layout.room()
    :guest(room) => room.layout.room()
  }
}

pub fn Place.paper(self) -> Level {
  match self {
    :house(level) => level
    :own(_, layout) => layout.paper
    :guest(room) => room.layout.paper
  }
}

pub fn usual_place() -> Place { :house(saved.bests.first_unfinished() else Level.bedroom) }

pub var place = usual_place()

// The sender's time in ticks, for as long as she stays in a room that came in a link.
pub var time_to_beat: Size? = none

// The records that the latest win set.
pub var news = NewRecords {}

pub live title: Text = match @place {
  :house(level) => level.title
  :own(id, _) => own_rooms.all.get(id)?.name else ""
  :guest(room) => room.name
}

pub live best = match @place {
  :house(level) => saved.bests.best(level)
  :own(id, layout) => own_rooms.all.get(id)?.best_on(layout)
  :guest(room) => room.best
}

// This starts no climb, which `doors.enter` does as well.
pub fn move_to(next: Place) {
  if next != @place { @time_to_beat = none }
  set_place(next)
}

pub fn set_time_to_beat(ticks: Size) { @time_to_beat = ticks }

// The climb goes on, in what's now the player's own room.
pub fn keep() {
  :guest(room) = copy @place else return
  id = own_rooms.add(room) else return
  set_place(:own(id, room.layout))
  toasts.show("It's now in Your rooms.")
}

// A reload opens a link's room again only until she has left it, or it's been kept.
fn set_place(next: Place) {
  if @place is :guest(_) and next is not :guest(_) { router.replace("/") }
  @place = next
}

pub fn add_finish(finish: Finish) {
  match copy @place {
    :house(level) => @news = saved.add_finish(level, finish)
    :own(id, layout) => @news = own_rooms.add_finish(id, layout, finish)
    :guest(visited) => {
      var room = visited
      @news = room.add_finish(visited.layout, finish)
      @place = :guest(room)
    }
  }
}
