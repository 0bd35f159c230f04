// What each key does, in play and in the editor. A dialog keeps its keys to itself.
import widgets/shortcuts
import ./commands { Command, editor_commands, play_commands, shared_commands, shortcuts_for }
import ./controls
import ./dragging
import ./editing
import ./input { button_for }
import ./rules/thing { grid }
import ./typing

var listener = shortcuts.Listener()

pub fn key_down(event: KeyEvent) {
  // A Mac doesn't report a key that's let go while Command is down.
  if event.meta { controls.step_away() }
  if editing.room is none { key_in_play(event) } else { key_in_editor(event) }
}

pub fn key_up(event: KeyEvent) {
  // Some browsers would click the focused button when a jump's Space comes up.
  if controls.held.is_down(event.code) { event.prevent_default() }
  controls.release(event.code)
}

fn key_in_play(event: KeyEvent) {
  if has_modifier(event) { return }
  button = button_for(event.code) else return run_shortcut(event, play_commands + shared_commands)
  event.prevent_default()

  // A pause lets go of every key, so a repeat would pass for a fresh press.
  if not event.repeat { controls.press(event.code, button) }
}

fn key_in_editor(event: KeyEvent) {
  // The listener would leave these to a field that has the cursor, so they don't go through it.
  pressed = shortcuts.keys_of(event)
  if editor_commands.first_where(it => pressed == it.keys) is some(command) {
    undo_or_redo(event, command)
  } else if edit_for(event.key) is some(wanted) {
    edit_selected(event, wanted)
  } else {
    run_shortcut(event, shared_commands)
  }
}

// Shift doesn't count, since it only lengthens a step.
fn has_modifier(event: KeyEvent) -> Bool { event.ctrl or event.alt or event.meta }

fn run_shortcut(event: KeyEvent, offered: [Command]) {
  if not event.repeat and @listener.press(event, shortcuts_for(offered)) is some(command) {
    commands.run(command)
  }
}

fn undo_or_redo(event: KeyEvent, command: Command) {
  event.prevent_default()
  if event.repeat { return }
  if not typing.is_under_way() {
    commands.run(command)
  } else if command == :undo {
    typing.take_back()
  }
}

// What a key does to the part that's selected. A nudge is counted in steps.
type Edit = nudge(across: Int, down: Int) | remove | cancel_drag

table edit_for(key: Str) -> Edit? {
  "ArrowLeft"             => :nudge(-1, 0)
  "ArrowRight"            => :nudge(1, 0)
  "ArrowUp"               => :nudge(0, -1)
  "ArrowDown"             => :nudge(0, 1)
  "Delete" or "Backspace" => :remove
  "Escape"                => :cancel_drag
  else                    => none
}

// A part that has the focus selects itself at one of these, before the key reaches `key_down`.
pub fn moves_or_removes(event: KeyEvent) -> Bool {
  edit_for(event.key) is some(:nudge(_, _) | :remove)
}

// The part needn't have the focus, so a thing can be moved as soon as it's added.
fn edit_selected(event: KeyEvent, wanted: Edit) {
  if event.in_text_field or has_modifier(event) or editing.selected is none { return }
  step = if event.shift { 5 * grid } else { grid }
  match wanted {
    :nudge(across, down) => editing.nudge(across * step, down * step)
    :remove => if not event.repeat { editing.remove() }
    :cancel_drag => dragging.cancel()
  }

  event.prevent_default()
}
