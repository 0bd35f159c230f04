// The whole room in the editor, standing still, with a button over each part of it.
import browser
import ./art/balloons { draw_drifts }
import ./art/frame { draw_still }
import ./art/pen { keep_painted }
import ./dragging
import ./editing
import ./keys { moves_or_removes }
import ./rules/layout { Layout }
import ./rules/part { Part }
import ./rules/room { room_height, room_width, whole_floor_y }
import ./rules/thing { Bounds, Thing }
import ./words { name_of }

// Where a part is seen.
fn outline_of(layout: Layout, part: Part) -> Bounds {
  thing = layout.things[part.index]
  bounds = thing.bounds()
  match thing.shape {
    :balloon(drift) => {
      way = if part.is_second_place { drift } else { none }
      (x, y) = (thing.x + (way?.across else 0), thing.y + (way?.down else 0))
      Thing { shape: :balloon(none), x, y }.bounds()
    }
    :rug(_) => Bounds { ..bounds, bottom: thing.y + if thing.y == whole_floor_y { 35 } else { 15 } }
    :furniture(:shelf, _) => Bounds { ..bounds, bottom: min(thing.y + 45, whole_floor_y) }
    :furniture(_, _) | :wardrobe(_) => Bounds { ..bounds, bottom: whole_floor_y }
    :cat | :radiator | :heap(_) => bounds
  }
}

fn across(units: Int) -> F64 { 100.0 * F64(units) / room_width }
fn down(units: Int) -> F64 { 100.0 * F64(units) / room_height }

pub view Board(layout: Layout) {
  task paint {
    restart on layout

    await next_draw()
    canvas = document.element("canvas#plan")
    await keep_painted(canvas, pen => {
      draw_still(pen, layout.room(), layout.paper)
      draw_drifts(pen, layout.room())
    })
  }

  // If what a pointer holds goes away, or the editor does, it may never be heard from again.
  task forget_drag {
    restart on editing.room?.layout

    dragging.cancel()
  }

  <div
    class="board"
    role="group"
    aria-label="The room"
    on.pointermove={dragging.follow(event)}
    on.pointerup={dragging.finish(event)}
    on.pointercancel={dragging.cancel()}
    on.contextmenu={event.prevent_default()}
  >
    <canvas id="plan" width="1920" height="1080" aria-hidden="true"></canvas>
    for part in editing.parts key part {
      if part.index < layout.things.size { <Handle layout={layout} part={part}/> }
    }
    if editing.selected is some(part)
        and layout.things.get(part.index)?.kind() is some(:furniture | :rug) {
      box = outline_of(layout, part)
      <div
        class="edge"
        style.left="{across(box.right)}%"
        style.top="{down(box.top + box.bottom) / 2.0}%"
        on.pointerdown={dragging.begin(event, part, is_by_edge: true)}
        // This keeps the pointer, as a Handle's does.
        on.pointermove={}
      ></div>
    }
  </div>
}

view Handle(layout: Layout, part: Part) {
  live box = outline_of(layout, part)

  <button
    class="plain handle"
    aria-label={name_of(layout, part)}
    aria-pressed={editing.selected == part}
    style.left="{across(@box.left)}%"
    style.top="{down(@box.top)}%"
    style.width="{across(@box.right - @box.left)}%"
    style.height="{down(@box.bottom - @box.top)}%"
    // The smaller of two is in front, so that each can be picked.
    style.z-index="{1_000_000 - (@box.right - @box.left) * (@box.bottom - @box.top)}"
    on.pointerdown={dragging.begin(event, part)}
    // What hears moves keeps its pointer until that's let go, even off the board. The moves
    // themselves bubble up to the board, which knows the scale.
    on.pointermove={}
    on.click={editing.select(part)}
    on.keydown={if moves_or_removes(event) { editing.select(part) }}
  ></button>
}
