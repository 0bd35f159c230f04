// The game that's being played, and the buttons that are steering it.
import router
import widgets/toasts
import ./art/effects { Effects }
import ./input { Button, Input }
import ./own_rooms
import ./rules/game { Event, Finish, Game }
import ./rules/house { Level }
import ./rules/layout { Layout }
import ./rules/link { Invitation }
import ./rules/own_room { OwnRoom }
import ./rules/records { NewRecords }
import ./rules/room { Room, tick }
import ./saved
import ./sound { make_noise }

// A hidden tab gets no frames, so a longer gap than this many seconds counts as this.
const longest_frame = 0.1

// A room of the player's has the layout that it had when she went in. A guest's came in a link, and
// is only here, with the records that this player has set in it.
pub type Place = house(Level) | own(id: Text, layout: Layout) | guest(OwnRoom)

pub fn Place.room(self) -> Room {
  match self {
    :house(level) => level.room()
    :own(_, layout) => layout.room()
    :guest(room) => room.layout.room()
  }
}

pub fn Place.paper(self) -> Level {
  match self {
    :house(level) => level
    :own(_, layout) => layout.paper
    :guest(room) => room.layout.paper
  }
}

pub fn usual_place() -> Place { :house(saved.bests.first_unfinished() else Level.bedroom) }

pub var place = usual_place()
pub var game = Game(@place.room())
pub var marks = Effects()
pub var held = Input()
pub var is_paused = false

// The records that the latest win set.
pub var news = NewRecords {}

// The sender's time in ticks, for as long as she stays in a room that came in a link.
pub var time_to_beat: Size? = none

// Time that has passed on the screen, but doesn't yet add up to a tick.
var spare_seconds = 0.0

pub live title: Text = match @place {
  :house(level) => level.title
  :own(id, _) => own_rooms.all.get(id)?.name else ""
  :guest(room) => room.name
}

pub live best = match @place {
  :house(level) => saved.bests.best(level)
  :own(id, layout) => own_rooms.all.get(id)?.best_on(layout)
  :guest(room) => room.best
}

pub fn enter(next: Place) {
  if next != @place { @time_to_beat = none }
  move_to(next)
  @game = Game(next.room())
  @marks = Effects()
  @spare_seconds = 0.0
  resume()
}

// A reload opens a link's room again only until she has left it, or it's been kept.
fn move_to(next: Place) {
  if @place is :guest(_) and next is not :guest(_) { router.replace("/") }
  @place = next
}

pub fn visit(invitation: Invitation) {
  enter(:guest(OwnRoom(invitation.name, invitation.layout)))
  @time_to_beat = invitation.ticks
}

// The climb goes on, in what's now the player's own room.
pub fn keep() {
  :guest(room) = copy @place else return
  id = own_rooms.add(room) else return
  move_to(:own(id, room.layout))
  toasts.show("It's now in Your rooms.")
}

pub fn enter_own(id: Str) {
  enter(if own_rooms.all.get(id) is some(room) { :own(id, room.layout) } else { usual_place() })
}

// A room may be changed or deleted while she's in it, by this tab or another.
task follow_own_room {
  restart on own_rooms.all

  if @place is :own(id, layout) and own_rooms.all.get(id)?.layout != layout { enter_own(id) }
}

pub fn advance(seconds: F64) {
  if @is_paused { return }
  @spare_seconds += min(seconds, longest_frame)
  while @spare_seconds >= tick {
    @spare_seconds -= tick
    events = @game.step(@held.controls())
    @marks.follow(@game, events)
    for event in events { respond_to(event) }
  }
}

fn respond_to(event: Event) {
  make_noise(event, @game.scene.foam.worn())
  if event == :arrived and @game.finish is some(finish) {
    @news = match copy @place {
      :house(level) => saved.add_finish(level, finish)
      :own(id, layout) => own_rooms.add_finish(id, layout, finish)
      :guest(room) => add_guest_finish(room, finish)
    }
  }
}

fn add_guest_finish(take room: OwnRoom, finish: Finish) -> NewRecords {
  records_set = room.add_finish(copy room.layout, finish)
  @place = :guest(room)
  records_set
}

pub fn press(source: Str, button: Button) {
  if button == :jump and not @held.is_down(source) { @game.press_jump() }
  @held.press(source, button)
  resume()
}

pub fn release(source: Str) { @held.release(source) }

pub fn pause() {
  @is_paused = true
  @held = Input()
}

pub fn resume() { @is_paused = false }

// A key that's let go in another window or a dialog is never reported, so this lets go of them all.
pub fn step_away() {
  if @game.is_under_way() { pause() } else { @held = Input() }
}

task pause_when_away {
  loop {
    await Window.wait_for(["blur"])
    step_away()
  }
}
