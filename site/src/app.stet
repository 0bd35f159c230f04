// The Static Cat: rub up a charge, cling to the balloons, and reach the top of the wardrobe.
import ./gauges { Gauges }
import ./input { button_for }
import ./play
import ./stage { Stage }

fn key_down(event: KeyEvent) {
  if event.ctrl or event.alt or event.meta { return }
  button = button_for(event.code) else return
  event.prevent_default()
  play.press(event.code, button)
}

fn key_up(event: KeyEvent) {
  // Some browsers would click the focused button when a jump's Space comes up.
  if play.held.is_down(event.code) { event.prevent_default() }
  play.release(event.code)
}

view Page() {
  <main class="dark" on.keydown={key_down(event)} on.keyup={key_up(event)}>
    <h1>"The Static Cat"</h1>
    <Gauges/>
    <Stage/>
  </main>
}
