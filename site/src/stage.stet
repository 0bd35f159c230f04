// The room on the screen. The backdrop never changes, and what moves is on a canvas over it.
import browser
import ./art/frame { draw_frame }
import ./art/furniture { draw_backdrop }
import ./art/pen { fresh_pen, keep_painted }
import ./art/signs { draw_signs }
import ./cards { Cards }
import ./play
import ./rules/room { room_width }

fn paint_actors(canvas: HTMLCanvasElement) {
  if fresh_pen(canvas) is some(pen) {
    if play.level == :bedroom { draw_signs(pen, play.game, play.marks.won) }
    play.marks.draw(pen, play.game.seconds())
    draw_frame(pen, play.game)
  }
}

fn animate(canvas: HTMLCanvasElement) {
  var last_frame: F64? = none
  loop {
    paint_actors(canvas)
    now = await Window.next_frame()
    play.advance((now - (last_frame else now)) / 1000.0)
    last_frame = now
  }
}

// A narrow screen shows only part of the room. This is how far along it to look, as a percentage.
fn pan() -> F64 {
  (play.game.scene.cat.feet.x / room_width * 200.0 - 50.0).clamp(0, 100)
}

pub view Stage() {
  <div class="stage" style.object-position="{pan()}% 50%">
    <canvas
      id="backdrop"
      key={play.level}
      width="1920"
      height="1080"
      aria-hidden="true"
      on.mount={await keep_painted(element, pen => draw_backdrop(pen, play.level))}
    ></canvas>
    <canvas
      id="actors"
      width="1920"
      height="1080"
      role="img"
      aria-label="{play.level.title}, with a cat, balloons, foam and a tall wardrobe"
      on.mount={await animate(element)}
    ></canvas>
    <Cards/>
  </div>
}
