// Typing in the editor's fields that hasn't been entered yet. The browser's own undo isn't used for
// it, since that goes on past Enter, to text that the room no longer has. So each field keeps what
// the room does have in `data-entered`.
import browser

// The field that has been typed in since its last entry.
var unentered: HTMLInputElement? = none

fn focused_field() -> HTMLInputElement? { document.active_element?.as<HTMLInputElement>() }

pub fn is_under_way() -> Bool { @unentered?.matches(":focus") == true }

pub fn begin() { @unentered = focused_field() }
pub fn end() { @unentered = none }

// What doesn't read as a number can't be entered, and stays in its field.
pub fn enter() {
  field = @unentered else return
  if field.type != "number" or field.value.to_int() is not none { end() }
}

pub fn take_back() {
  field = @unentered.take() else return
  field.value = field.get_attribute("data-entered") else panic("each field has what was entered")
}

// That can also be asked for from the browser's menus, which no key handler hears.
pub fn replace_browser_undo(handle: EventHandle) {
  input = browser.event_of(handle)?.as<InputEvent>() else return
  if input.input_type is "historyUndo" | "historyRedo" { input.prevent_default() }
  if input.input_type == "historyUndo" { take_back() }
}

// A finger doesn't always take the focus from a field, and what was typed there would be lost.
pub fn leave_field(event: PointerEvent) {
  is_on_field = browser.event_of(event.handle)?.target?.as<HTMLInputElement>() is not none
  if not is_on_field and focused_field() is some(field) { field.blur() }
}
