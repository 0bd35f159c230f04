// A picture of each room, with the player's records there.
import browser
import icons { Icon }
import widgets/dialog
import ./art/frame { draw_still }
import ./art/pen { keep_painted }
import ./doors
import ./editing
import ./here { Place }
import ./own_rooms
import ./rules/house { Level }
import ./rules/layout { Layout }
import ./rules/own_room { OwnRoom }
import ./rules/records { Best }
import ./saved
import ./sharing { share }
import ./words { best_text, not_won }

action ask_to_delete(id: Text, name: Text) {
  skip if running

  detail = "Its layout and its records will be gone for good."
  if await dialog.confirm(
    "Delete “{name}”?",
    detail: detail,
    accept: "Delete",
    is_destructive: true,
  ) {
    own_rooms.delete(id)
  }
}

pub view RoomPicker(on.close) {
  fn enter(place: Place) {
    editing.close()
    doors.enter(place)
    on.close()
  }

  fn open_editor(id: Str) {
    editing.open(id)
    on.close()
  }

  fn start(room: OwnRoom) { open_editor(own_rooms.add(room) else return) }

  <dialog.Dialog class="picker" aria-label="The house" on.close={on.close()}>
    <h2>"The house"</h2>
    <div class="rooms">
      for level in Level.all {
        <Tile
          place={:house(level)}
          title="{level.number()}. {level.title}"
          best={saved.bests.best(level)}
          idea={level.idea}
          on.enter={enter(:house(level))}
        >
          <Action
            label="Copy"
            name={level.title}
            icon={icons.copy_icon}
            disabled={own_rooms.is_loading}
            on.click={start(OwnRoom.copy_of(level.title, Layout.of_level(level)))}
          />
        </Tile>
      }
    </div>
    <header>
      <h2>"Your rooms"</h2>
      <button
        class="primary"
        disabled={own_rooms.is_loading}
        on.click={start(OwnRoom("My room", Layout.empty()))}
      >
        <Icon name={icons.plus}/>"New room"
      </button>
    </header>
    if own_rooms.is_unavailable {
      <p class="muted">"This browser wouldn't open your saved rooms."</p>
    } else if own_rooms.ids.is_empty() and not own_rooms.is_loading {
      <p class="muted">
        "You have none yet. Start a new one, or copy a room and make it your own."
      </p>
    }
    <div id="own" class="rooms" tabindex="-1">
      for id in own_rooms.ids {
        room = own_rooms.all.get(id) else continue
        <Tile
          place={:own(id, room.layout)}
          title={room.name}
          best={room.best}
          idea={not_won}
          on.enter={enter(:own(id, room.layout))}
        >
          <Action label="Edit" name={room.name} icon={icons.pencil} on.click={open_editor(id)}/>
          <Action label="Share" name={room.name} icon={icons.share_2} on.click={share(room)}/>
          <Action
            label="Copy"
            name={room.name}
            icon={icons.copy_icon}
            on.click={start(OwnRoom.copy_of(room.name, room.layout))}
          />
          <Action
            label="Delete"
            name={room.name}
            icon={icons.trash}
            on.click={ask_to_delete(id, room.name)}
          />
        </Tile>
      }
    </div>
    if own_rooms.unreadable > 0 {
      <p class="muted">"{own_rooms.unreadable.with_noun("saved room")} couldn't be read."</p>
    }
    <footer><button on.click={on.close()}>"Close"</button></footer>
  </dialog.Dialog>
}

// `idea` stands in for the records of a room that has none, and `children` are its other buttons.
view Tile(place: Place, title: Str, best: Best?, idea: Str, children: view(), on.enter) {
  <div class="tile">
    <button
      class="plain"
      autofocus={place == here.place}
      aria-current={place == here.place}
      on.click={on.enter()}
    >
      <canvas
        key={place}
        width="640"
        height="360"
        aria-hidden="true"
        on.mount={await keep_painted(element, pen => draw_still(pen, place.room(), place.paper()))}
      ></canvas>
      <strong>{title}</strong>
      if best is some(records) {
        <small class="best">{best_text(records)}</small>
      } else {
        <small>{idea}</small>
      }
    </button>
    <div class="actions">children()</div>
  </div>
}

view Action(label: Str, name: Str, icon: icons.Drawing, ...button) {
  <button class="ghost small" aria-label="{label} {name}" ...><Icon name={icon}/>{label}</button>
}
