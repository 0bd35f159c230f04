// The screen on which a room is built.
import icons { Icon }
import ./board { Board }
import ./commands { Tool }
import ./dragging
import ./editing
import ./inspector { Inspector }
import ./own_rooms
import ./rules/layout { foam_limit }
import ./rules/own_room { OwnRoom }
import ./rules/thing { Shape }
import ./sharing { share }
import ./typing
import ./words { best_text, not_won, noun_for }

pub view Editor(room: OwnRoom) {
  live layout = dragging.preview else room.layout
  live foam = room.layout.things.sum(thing => thing.pieces())

  <div
    class="editor"
    on.beforeinput={typing.replace_browser_undo(event.handle)}
    on.input={typing.begin()}
    on.change={typing.enter()}
    on.keydown.enter={typing.enter()}
    on.focusout={typing.end()}
    on.pointerdown={typing.leave_field(event)}
  >
    <header>
      <Tool command={:rooms} icon={icons.house}/>
      <input
        aria-label="Name"
        value={room.name[..]}
        data-entered={room.name[..]}
        on.change={editing.rename(value)}
      />
      <Tool command={:undo} icon={icons.undo_2} aria-disabled={not editing.can_undo}/>
      <Tool command={:redo} icon={icons.redo_2} aria-disabled={not editing.can_redo}/>
      <button on.click={share(room)}>"Share"</button>
      <button class="primary" autofocus on.click={editing.close()}>
        <Icon name={icons.play}/>"Play"
      </button>
    </header>
    <div class="view">
      <Board layout={@layout}/>
      <p id="hint" role="status" class.refused={editing.reason is not none}>
        if editing.reason is some(reason) {
          {reason}
        } else if editing.selected is none {
          "Add something, or pick up anything in the room."
        } else {
          "Drag it, or move it with the arrows."
        }
      </p>
      <p class="facts">
        <span id="best">
          if room.best is some(best) { {best_text(best)} } else { {not_won} }
        </span>
        <span id="foam">"Foam {@foam} of {foam_limit}"</span>
        <span id="saved" role="status" class.refused={own_rooms.has_failed}>
          if own_rooms.has_failed { "Couldn't be saved" } else { "Saved" }
        </span>
      </p>
    </div>
    <div class="tools">
      <div class="palette" role="group" aria-label="Things to add">
        <Add shape={:rug(300)} icon={icons.rectangle_horizontal}/>
        <Add shape={:balloon(none)} icon={icons.balloon}/>
        // A new heap is smaller if that's all the foam that's left.
        <Add shape={:heap((foam_limit - @foam).clamp(1, 9))} icon={icons.popcorn}/>
        <Add shape={:radiator} icon={icons.heater}/>
        <Add shape={:furniture(:boxes, 120)} icon={icons.package}/>
        <Add shape={:furniture(:dresser, 160)} icon={icons.rows_3}/>
        <Add shape={:furniture(:shelf, 200)} icon={icons.library}/>
        <Add shape={:furniture(:cat_tree, 180)} icon={icons.tree_palm}/>
      </div>
      <Inspector layout={@layout}/>
    </div>
  </div>
}

view Add(shape: Shape, icon: icons.Drawing) {
  <button aria-label="Add {noun_for(shape).lower_ascii()}" on.click={editing.add(shape)}>
    <Icon name={icon}/>"+ {noun_for(shape)}"
  </button>
}
