// The controls for what's selected in the editor.
import icons { Icon }
import ./editing
import ./rules/layout { Layout }
import ./rules/part { Part }
import ./rules/room { whole_floor_y, whole_room_width }
import ./rules/thing { Drift, Shape, Thing, grid }
import ./words { name_of }

pub view Inspector(layout: Layout) {
  live position = editing.parts.find_where(part => part == editing.selected) else -1

  <section class="inspector" aria-label="What's selected">
    <div class="line">
      <select
        aria-label="Selected"
        value={@position}
        on.change={editing.select(editing.parts.get(value))}
      >
        <option value="-1">"Nothing selected"</option>
        for at, part in editing.parts key at {
          if part.index < layout.things.size {
            <option value="{at}">{name_of(layout, part)}</option>
          }
        }
      </select>
      <button
        aria-label="Remove"
        data-tip="Remove"
        class="icon"
        disabled={editing.selected is none}
        on.click={editing.remove()}
      >
        <Icon name={icons.trash}/>
      </button>
    </div>
    part = editing.selected else return
    thing = layout.things.get(part.index) else return
    <div class="line arrows">
      <Nudge way="left" icon={icons.arrow_left} on.click={editing.nudge(-grid, 0)}/>
      <Nudge way="up" icon={icons.arrow_up} on.click={editing.nudge(0, -grid)}/>
      <Nudge way="down" icon={icons.arrow_down} on.click={editing.nudge(0, grid)}/>
      <Nudge way="right" icon={icons.arrow_right} on.click={editing.nudge(grid, 0)}/>
    </div>
    <Settings key={part.index} index={part.index} thing={thing}/>
  </section>
}

view Nudge(way: Str, icon: icons.Drawing, ...button) {
  <button aria-label="Move {way}" ...><Icon name={icon}/></button>
}

// A first drift goes toward the middle of the room.
fn first_drift(balloon: Thing) -> Drift {
  Drift { across: if balloon.x <= whole_room_width / 2 { 200 } else { -200 }, down: 0, seconds: 6 }
}

view Settings(index: Size, thing: Thing) {
  fn reshape(shape: Shape) { editing.make(:reshape(index, shape)) }

  match thing.shape {
    :furniture(kind, width) => <Amount
      label="Width"
      amount={width}
      step={grid}
      on.set={reshape(:furniture(kind, value))}
    />
    :rug(width) => <Amount label="Width" amount={width} step={grid} on.set={reshape(:rug(value))}/>
    :heap(pieces) => <Amount label="Pieces" amount={pieces} on.set={reshape(:heap(value))}/>
    :wardrobe(width) => <button
      on.click={editing.make(:drag(index, whole_room_width - width - 2 * thing.x, 0))}
    >
      <Icon name={icons.arrow_left_right}/>"To the other wall"
    </button>
    :balloon(drift) => {
      <label class="line">
        <input
          type="checkbox"
          role="switch"
          checked={drift is not none}
          on.change={reshape(:balloon(if checked { first_drift(thing) } else { none }))}
        />
        "Drifts"
      </label>
      if drift is some(way) {
        <Amount
          label="Seconds"
          amount={way.seconds}
          on.set={reshape(:balloon(Drift { ..way, seconds: value }))}
        />
      }
    }
    :cat | :radiator => {}
  }
  if thing.kind() is :furniture | :wardrobe {
    <Amount
      label="Height"
      amount={whole_floor_y - thing.y}
      step={grid}
      on.set={editing.make(:set_height(index, value))}
    />
  }
}

// A number to type or to step, which snaps to `step`.
view Amount(label: Str, amount: Int, step: Int = 1, on.set: Int) {
  // A number that's this far out is refused like any other, and can't overflow on the way.
  fn set(typed: Int) {
    on.set((typed.clamp(-9999, 9999) + step / 2).floor_div(step) * step)
  }

  <div class="line amount">
    <span>{label}</span>
    <button class="icon" aria-label="Less {label.lower_ascii()}" on.click={set(amount - step)}>
      <Icon name={icons.minus}/>
    </button>
    <input
      type="number"
      aria-label={label}
      step={step}
      value={amount}
      data-entered="{amount}"
      on.change={set(value)}
    />
    <button class="icon" aria-label="More {label.lower_ascii()}" on.click={set(amount + step)}>
      <Icon name={icons.plus}/>
    </button>
  </div>
}
