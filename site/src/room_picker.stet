// A picture of each room, with the player's records there.
import browser
import widgets/dialog
import ./art/frame { draw_frame }
import ./art/furniture { draw_backdrop }
import ./art/pen { Pen, keep_painted }
import ./gauges { clock_text }
import ./play
import ./rules/game { Game }
import ./rules/house { Level }
import ./rules/records { Best }
import ./saved

pub fn best_text(best: Best) -> Text {
  "Fastest {clock_text(best.fewest_ticks)} · Roundest {best.most_foam.with_noun("piece")}"
}

fn draw_preview(pen: Pen, level: Level) {
  draw_backdrop(pen, level)
  draw_frame(pen, Game(level.room()))
}

pub view RoomPicker(on.close) {
  <dialog.Dialog class="picker" aria-label="The house" on.close={on.close()}>
    <h2>"The house"</h2>
    <div class="rooms">
      for level in Level.all {
        <button
          class="plain"
          autofocus={level == play.level}
          aria-current={level == play.level}
          on.click={
            play.enter(level)
            on.close()
          }
        >
          <canvas
            width="640"
            height="360"
            aria-hidden="true"
            on.mount={await keep_painted(element, pen => draw_preview(pen, level))}
          ></canvas>
          <strong>"{level.number()}. {level.title}"</strong>
          if saved.bests.best(level) is some(best) {
            <small class="best">{best_text(best)}</small>
          } else {
            <small>{level.idea}</small>
          }
        </button>
      }
    </div>
    <footer><button on.click={on.close()}>"Close"</button></footer>
  </dialog.Dialog>
}
