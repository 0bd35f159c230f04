// The Static Cat: rub up a charge, cling to the balloons, and reach the top of the wardrobe.
import widgets/dialog
import widgets/shortcuts
import widgets/toasts
import widgets/tooltips
import ./advice { Advice, Help }
import ./commands { Toolbar }
import ./controls
import ./editing
import ./editor { Editor, editor_key_down, undo_key_down }
import ./gauges { Gauges }
import ./here
import ./input { button_for }
import ./room_buttons { RoomButtons }
import ./room_picker { RoomPicker }
import ./sharing { ShareDialog }
import ./stage { Stage }
import ./touch_pad { TouchPad }
import ./words { clock_text }

var listener = shortcuts.Listener()

fn key_down(event: KeyEvent) {
  // A Mac doesn't report a key that's let go while Command is down.
  if event.meta { controls.step_away() }
  if editing.room is not none {
    if undo_key_down(event) { return }
    editor_key_down(event)
  } else if event.ctrl or event.alt or event.meta {
    return
  } else if button_for(event.code) is some(button) {
    event.prevent_default()

    // A pause lets go of every key, so a repeat would pass for a fresh press.
    if not event.repeat { controls.press(event.code, button) }
    return
  }

  if not event.repeat and @listener.press(event, commands.shortcut_list()) is some(command) {
    commands.run(command)
  }
}

fn key_up(event: KeyEvent) {
  // Some browsers would click the focused button when a jump's Space comes up.
  if controls.held.is_down(event.code) { event.prevent_default() }
  controls.release(event.code)
}

view Page() {
  <main
    class="dark"
    class.editing={editing.room is not none}
    on.keydown={key_down(event)}
    on.keyup={key_up(event)}
  >
    if editing.room is some(room) { <Editor room={room}/> } else { <Playing/> }
    if commands.panel == :rooms { <RoomPicker on.close={commands.close_panel()}/> }
    if commands.panel == :help { <Help on.close={commands.close_panel()}/> }
    <ShareDialog/>
    <dialog.ConfirmDialog/>
    <toasts.ToastList/>
    <tooltips.Tooltips/>
  </main>
}

view Playing() {
  <header class="masthead" class.custom={here.place is not :house(_)}>
    <h1>"The " <em>"Static"</em> " Cat"</h1>
    <div class="names">
      <p id="room">
        if here.place is :house(level) { "{level.number()}. " }
        {here.title}
      </p>
      if here.time_to_beat is some(ticks) { <p id="to-beat">"Time to beat {clock_text(ticks)}"</p> }
    </div>
    <div class="room-buttons"><RoomButtons/></div>
    <Toolbar/>
  </header>
  <Gauges/>
  <Stage/>
  <Advice/>
  <TouchPad/>
}
