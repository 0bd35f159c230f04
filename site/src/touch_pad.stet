// Controls for thumbs. Left and right share one pad, so that a thumb can rub to and fro on it.
import icons { Icon }
import ./controls
import ./input { Button }

fn finger(event: PointerEvent) -> Text { "pointer {event.id}" }

fn steer(event: PointerEvent) {
  button: Button = if event.x < event.width / 2.0 { :left } else { :right }
  controls.release(finger(event))
  controls.press(finger(event), button)
}

pub view TouchPad() {
  <div
    class="pads"
    on.pointerup={controls.release(finger(event))}
    on.pointercancel={controls.release(finger(event))}
    on.contextmenu={event.prevent_default()}
  >
    <div
      id="steer"
      class="pad"
      role="group"
      aria-label="Run left or right"
      on.pointerdown={steer(event)}
      on.pointermove={if controls.held.is_down(finger(event)) { steer(event) }}
    >
      <span class.down={controls.held.holds(:left)}><Icon name={icons.arrow_left}/></span>
      <span class.down={controls.held.holds(:right)}><Icon name={icons.arrow_right}/></span>
    </div>
    // A pad that hears moves keeps its pointer, so it's let go even if that has slid off it.
    <div
      id="jump"
      class="pad"
      on.pointerdown={controls.press(finger(event), :jump)}
      on.pointermove={}
    >
      <span class.down={controls.held.holds(:jump)}>"Jump"</span>
    </div>
  </div>
}
