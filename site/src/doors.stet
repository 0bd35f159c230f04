// The ways into a room, each of which starts a fresh climb.
import ./controls
import ./here { Place, usual_place }
import ./own_rooms
import ./play
import ./rules/link { Invitation }
import ./rules/own_room { OwnRoom }

pub fn enter(place: Place) {
  here.move_to(place)
  play.start()
  controls.resume()
}

pub fn restart() { enter(here.place) }

pub fn visit(invitation: Invitation) {
  enter(:guest(OwnRoom(invitation.name, invitation.layout)))
  here.set_time_to_beat(invitation.ticks)
}

pub fn enter_own(id: Str) {
  enter(if own_rooms.all.get(id) is some(room) { :own(id, room.layout) } else { usual_place() })
}

// A room may be changed or deleted while she's in it, by this tab or another.
task follow_own_room {
  restart on own_rooms.all

  if here.place is :own(id, layout) and own_rooms.all.get(id)?.layout != layout { enter_own(id) }
}
