// The room on the screen. The backdrop never changes, and what moves is on a canvas over it.
import browser
import icons { Icon }
import page
import ./art/frame { draw_frame }
import ./art/furniture { draw_backdrop }
import ./art/pen { fresh_pen, keep_painted }
import ./art/signs { draw_signs, top_of_signs }
import ./cards { Cards }
import ./controls
import ./here
import ./play
import ./rules/room { room_height, room_width }

live has_signs = here.place == :house(:bedroom)

fn paint_actors(canvas: HTMLCanvasElement) {
  if fresh_pen(canvas) is some(pen) {
    if @has_signs { draw_signs(pen, play.game, play.marks.won) }
    play.marks.draw(pen, play.game.seconds())
    draw_frame(pen, play.game)
  }
}

fn animate(canvas: HTMLCanvasElement) {
  var last_frame: F64? = none
  loop {
    paint_actors(canvas)
    now = await Window.next_frame()
    seconds = (now - (last_frame else now)) / 1000.0
    if not controls.is_paused { play.advance(seconds, controls.held.controls()) }
    last_frame = now
  }
}

// A narrow screen shows only part of the room. This is how far along it to look, as a percentage.
fn pan() -> F64 {
  (play.game.scene.cat.feet.x / room_width * 200.0 - 50.0).clamp(0, 100)
}

type Side = left | right

// Where the wardrobe is, if none of it is among the `width_shown` units that are in view.
fn way_to_wardrobe(width_shown: F64) -> Side? {
  wardrobe = play.game.scene.room.wardrobe
  left = (room_width - width_shown) * pan() / 100.0
  if wardrobe.right <= left { return :left }
  if wardrobe.left >= left + width_shown { :right } else { none }
}

// The arrow is level with the wardrobe's top. Where there are signs, it stands above them all
// instead, and stays there so as not to jump when they fade.
fn arrow_level() -> F64 {
  if @has_signs { top_of_signs(play.game) } else { play.game.scene.room.wardrobe.top }
}

pub view Stage() {
  var width_shown = room_width

  task measure {
    await page.watch_rect(".stage", found => {
      if found is some(box) and box.height > 0.0 {
        @width_shown = room_height * box.width / box.height
      }
    })
  }

  <div class="stage" style.object-position="{pan()}% 50%">
    <canvas
      id="backdrop"
      key={here.place}
      width="1920"
      height="1080"
      aria-hidden="true"
      on.mount={
        await keep_painted(
          element,
          pen => draw_backdrop(pen, here.place.room(), here.place.paper()),
        )
      }
    ></canvas>
    <canvas
      id="actors"
      width="1920"
      height="1080"
      role="img"
      aria-label="{here.title}, with a cat and a tall wardrobe"
      on.mount={await animate(element)}
    ></canvas>
    if way_to_wardrobe(@width_shown) is some(side) {
      <div
        class="arrow {side.name}"
        class.above={@has_signs}
        role="img"
        aria-label="The wardrobe is to the {side.name}"
        style.top="{arrow_level() / room_height * 100.0}%"
      >
        <Icon name={if side == :left { icons.arrow_left } else { icons.arrow_right }}/>
      </div>
    }
    <Cards/>
  </div>
}
