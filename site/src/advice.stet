// The line of advice under the room, and the help sheet.
import widgets/dialog
import widgets/shortcuts
import ./commands
import ./here { Place }
import ./play
import ./rules/attraction { Attraction, full_charge }
import ./rules/game { Game }
import ./rules/scene { Scene }

fn advice_for(game: Game, place: Place) -> Text {
  scene = game.scene
  if game.finish is not none { return "She isn't coming down." }
  if game.clock == 0 {
    return if place is :house(level) { level.idea } else { "Find a way up the wardrobe." }
  }

  if game.is_slipping() { return "Her grip is nearly down to her weight. Leap!" }
  if game.hold is not :free {
    return "She's holding on. Steer left or right, and jump to leap."
  }

  if place == :house(:attic) and is_below_loft(scene) {
    return "Get round with foam, and then keep jump held to bounce up to the loft."
  }

  if scene.room.rugs.is_empty() or scene.balloons.is_empty() {
    return "Without both a rug and a balloon, she'll have to jump for it."
  }

  if is_smothered(scene) and scene.room.radiators.is_empty() {
    return "The foam is smothering her grip, and there's no radiator."
  }

  if is_smothered(scene) {
    return "The foam is smothering her grip. Touch a radiator to drop it."
  }

  if scene.could_hold() {
    return "She can hold a glowing balloon. More charge will hold longer."
  }

  "Run back and forth on a rug until the balloons glow."
}

// Even a full charge would leave her slipping.
fn is_smothered(scene: Scene) -> Bool {
  scene.is_weak(Attraction(full_charge, 0, scene.foam.worn()).whole_grams())
}

fn is_below_loft(scene: Scene) -> Bool { scene.room.rugs.any(rug => rug.top < scene.cat.feet.y) }

pub view Advice() {
  <div class="advice" class.finished={play.game.finish is not none}>
    <p id="advice" role="status">{advice_for(play.game, here.place)}</p>
    <p class="keys"><kbd>"←"</kbd><kbd>"→"</kbd>" run "<kbd>"Space"</kbd>" jump"</p>
  </div>
}

pub view Help(on.close) {
  <dialog.Dialog class="help" aria-label="How static works" on.close={on.close()}>
    <h2>"How static works"</h2>
    <p>"It's moving day, and the cat wants the top of the wardrobe."</p>
    <ul>
      <li><b>"Rugs"</b>" charge her as she runs across them. The charge slowly leaks away."</li>
      <li>
        <b>"Balloons"</b>
        " bend her jumps. The nearest one's pull is her grip, and she holds on until that falls "
        "below her weight. The striped bar shows the grip that she would have on touching one."
      </li>
      <li><b>"Foam"</b>" flies to her too. Each piece makes her rounder, weaker and bouncier."</li>
      <li><b>"Radiators"</b>" drop her charge and her foam. The pile stays where it falls."</li>
    </ul>
    <p>"Run with ← and →, or A and D. Jump with Space, ↑ or W, and keep it held to bounce."</p>
    <shortcuts.Sheet commands={commands.shortcuts_for(commands.on_this_screen())}/>
    <footer><button class="primary" on.click={on.close()}>"Close"</button></footer>
  </dialog.Dialog>
}
