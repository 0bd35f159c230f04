// What can be done with a room that isn't one of the house's, above it and on its finish card.
import ./editing
import ./here
import ./own_rooms
import ./sharing { share }

pub view RoomButtons() {
  match here.place {
    :house(_) => {}
    :own(id, _) => {
      <button on.click={editing.open(id)}>"Edit"</button>
      <button on.click={if own_rooms.all.get(id) is some(room) { share(room) }}>
        "Share"
      </button>
    }
    :guest(_) => <button disabled={own_rooms.is_loading} on.click={here.keep()}>"Keep"</button>
  }
}
