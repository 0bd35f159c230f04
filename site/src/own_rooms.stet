// The player's own rooms, as the browser keeps them. Each is saved by itself, so that one which
// can't be read costs no other, and two tabs can each work on their own.
import page
import storage
import widgets/toasts
import ./rules/game { Finish }
import ./rules/layout { Layout }
import ./rules/own_room { OwnRoom, most_rooms }
import ./rules/records { NewRecords }

live store = storage.records<OwnRoom>("rooms")

pub live all = @store.all
pub live is_loading = @store.is_loading
pub live is_unavailable = @store.is_unavailable
pub live has_failed = @store.has_failed
pub live unreadable = @store.unreadable.size

// An id begins with a number that counts up, so these are oldest first.
pub live ids = @all.keys().sorted()

// Returns the room's id, or else says why it can't be kept.
pub fn add(room: OwnRoom) -> Text? {
  if @all.size >= most_rooms {
    toasts.show("You can keep {most_rooms} rooms. Delete one to make space.", kind: :warning)
    return none
  }

  latest = @ids.filter_map(id => id.cut('-').0.to_int()).max() else 0
  id = "{(latest + 1).zero_pad(9)}-{page.uuid()}"
  @store.set(id, room)
  id
}

pub fn replace(id: Str, room: OwnRoom) {
  if @all.get(id) != room { @store.set(id, room) }
}

pub fn delete(id: Str) { @store.remove(id) }

pub fn add_finish(id: Str, played: Layout, finish: Finish) -> NewRecords {
  var news = NewRecords {}
  @store.change(id, it => news = it.add_finish(played, finish))
  news
}
