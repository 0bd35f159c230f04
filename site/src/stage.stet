// The room on the screen.
import browser
import ./art/furniture { draw_backdrop }
import ./art/pen { fresh_pen }
import ./rules/house { Level }

fn paint_backdrop(canvas: HTMLCanvasElement, level: Level) {
  if fresh_pen(canvas) is some(pen) { draw_backdrop(pen, level) }
}

pub view Stage(level: Level) {
  <div class="stage">
    <canvas
      id="backdrop"
      key={level}
      width="1920"
      height="1080"
      aria-hidden="true"
      on.mount={paint_backdrop(element, level)}
    ></canvas>
  </div>
}
