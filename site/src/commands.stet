// What the toolbar's buttons and the shortcut keys do.
import icons { Icon }
import widgets/shortcuts
import ./controls
import ./doors
import ./editing
import ./saved

pub table Command | label: Str         | keys: Str {
  restart         | "Restart the room" | "r"
  pause           | "Pause"            | "p"
  rooms           | "Choose a room"    | "l"
  mute            | "Mute"             | "m"
  help            | "Help"             | "h"
  undo            | "Undo"             | "mod+z"
  redo            | "Redo"             | "mod+shift+z"
}

// These work only in play, on both screens, and only in the editor.
pub const play_commands: List<Command> = [:restart, :pause]
pub const shared_commands: List<Command> = [:rooms, :mute, :help]
pub const editor_commands: List<Command> = [:undo, :redo]

pub type Panel = rooms | help

pub var panel: Panel? = none

fn open(next: Panel) {
  controls.step_away()
  @panel = next
}

pub fn close_panel() { @panel = none }

pub fn shortcuts_for(offered: [Command]) -> List<shortcuts.Command<Command>> {
  offered.map(id => shortcuts.Command { id, label: id.label, keys: id.keys })
}

// Those that work on the screen that's showing, for the help to list.
pub fn on_this_screen() -> List<Command> {
  if editing.room is none {
    play_commands + shared_commands
  } else {
    shared_commands + editor_commands
  }
}

pub fn run(command: Command) {
  match command {
    :restart => doors.restart()
    :pause => if controls.is_paused { controls.resume() } else { controls.pause() }
    :rooms => open(:rooms)
    :mute => saved.toggle_sound()
    :help => open(:help)
    :undo => editing.take_step(:undo)
    :redo => editing.take_step(:redo)
  }
}

pub view Toolbar() {
  <div class="toolbar">
    <Tool command={:rooms} icon={icons.house}/>
    <Tool command={:restart} icon={icons.rotate_ccw}/>
    <Tool command={:pause} icon={icons.pause} aria-pressed={controls.is_paused}/>
    <Tool
      command={:mute}
      icon={if saved.is_muted { icons.volume_x } else { icons.volume_2 }}
      aria-pressed={saved.is_muted}
    />
    <Tool command={:help} icon={icons.circle_question_mark}/>
  </div>
}

pub view Tool(command: Command, icon: icons.Drawing, ...button) {
  <button
    class="ghost icon"
    aria-label={command.label}
    data-tip={command.label}
    data-tip-keys={if command.keys.size == 1 { command.keys.upper_ascii() }}
    on.click={run(command)}
    ...
  >
    <Icon name={icon}/>
  </button>
}
