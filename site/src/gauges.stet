// The figures above the room.
import ./play
import ./rules/attraction { full_charge }
import ./rules/readings { grip_reading, weight_reading }
import ./words { clock_text }

fn kilograms_text(tenths: Int) -> Text { "{tenths / 10}.{tenths % 10} kg" }

fn percent(part: Int, whole: Int) -> F64 { 100.0 * F64(part) / F64(max(whole, 1)) }

pub view Gauges() {
  live charge = play.game.scene.charge
  live worn = play.game.scene.foam.worn()
  live loose = play.game.scene.foam.loose()

  <section class="gauges" aria-label="Gauges">
    <div class="gauge charge">
      <p>"Charge " <b id="charge">"{percent(@charge, full_charge).to_fixed(0)}%"</b></p>
      <div class="bar"><i style.width="{percent(@charge, full_charge)}%"></i></div>
    </div>
    <GripGauge/>
    <div class="gauge foam">
      <p>"Foam " <b id="worn">"{@worn} on her"</b> <small id="loose">"{@loose} loose"</small></p>
      <div class="bar"><i style.width="{percent(@worn, @worn + @loose)}%"></i></div>
    </div>
    <div class="gauge time">
      <p><span>"Time "</span> <b id="time">{clock_text(play.game.clock)}</b></p>
    </div>
  </section>
}

// A full charge holds up its own number of grams, so that's the end of this scale.
view GripGauge() {
  live grip = play.game.scene.grip()
  live grip_on_touch = play.game.scene.grip_on_touch()
  live weight = play.game.scene.weight()

  <div
    class="gauge grip"
    class.holding={play.game.hold is not :free}
    class.slipping={play.game.is_slipping()}
  >
    <p>
      "Grip " <b id="grip">{kilograms_text(grip_reading(@grip, @weight))}</b>
      <span>"Weight " <b id="weight">{kilograms_text(weight_reading(@weight))}</b></span>
      <small id="on-touch">
        "{kilograms_text(grip_reading(@grip_on_touch, @weight))} on a balloon"
      </small>
    </p>
    <div class="bar">
      <i class="promise" style.width="{percent(@grip_on_touch, full_charge)}%"></i>
      <i class="now" style.width="{percent(@grip, full_charge)}%"></i>
      <i class="mark" style.left="{percent(@weight, full_charge)}%"></i>
    </div>
  </div>
}
