// Sends a room to a friend, and opens the one that a friend has sent.
import browser
import router
import widgets/dialog
import widgets/toasts
import ./commands
import ./controls
import ./doors
import ./editing
import ./here
import ./rules/link { Invitation, invitation_to }
import ./rules/own_room { OwnRoom }

// The link that's being shown, and whether it was copied, once the browser has said.
var shown: Text? = none
var is_copied: Bool? = none

pub fn share(room: OwnRoom) {
  invitation = invitation_to(room) else {
    toasts.show(
      "This room must be won first, as it now stands. Then nobody gets an impossible one."
    )
    return
  }

  controls.step_away()
  link = "{window.origin}{window.location.pathname}#{invitation.fragment()}"
  @shown = link
  copy_link(link)
}

action copy_link(link: Text) {
  restart if running

  @is_copied = none
  @is_copied = await Clipboard.write(link)
}

pub view ShareDialog() {
  link = @shown else return

  <dialog.Dialog class="share" aria-label="Share this room" on.close={@shown = none}>
    <h2>"Share this room"</h2>
    <p>"The link holds the whole room, and your fastest time for a friend to beat."</p>
    <textarea aria-label="Link" readonly value={link}></textarea>
    <p id="copied" role="status">
      match @is_copied {
        some(true) => "The link is copied."
        some(false) => "This browser wouldn't copy it. Select the link, and copy it yourself."
        none => "Copying…"
      }
    </p>
    <footer>
      <button on.click={copy_link(link)}>"Copy again"</button>
      <button class="primary" autofocus on.click={@shown = none}>"Done"</button>
    </footer>
  </dialog.Dialog>
}

// A link may also be pasted over a page that's already open, and Back may then leave it.
task open_link {
  restart on router.fragment()

  if router.fragment().is_empty() and here.place is not :guest(_) { return }
  @shown = none
  commands.close_panel()
  editing.close()
  if Invitation.read(router.fragment()) is some(invitation) { return doors.visit(invitation) }

  if not router.fragment().is_empty() {
    toasts.show("That link is damaged. Ask for it to be sent again.", kind: :warning, duration: 15s)
    router.replace("/")
  }

  doors.enter(here.usual_place())
}
