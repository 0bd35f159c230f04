// What can be done with a room that isn't one of the house's, above it and on its finish card.
import ./editing
import ./play

pub view RoomButtons() {
  if play.place is :own(id, _) { <button on.click={editing.open(id)}>"Edit"</button> }
}
