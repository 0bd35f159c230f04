// The phrases that views share: times and records, what the editor calls things, and its reasons.
import ./rules/layout {
  Layout, Refusal, foam_limit, furthest_from_wall, highest_wardrobe, lowest_wardrobe,
  quickest_drift, slowest_drift,
}
import ./rules/own_room { longest_name }
import ./rules/part { Part }
import ./rules/records { Best, whole_tenths }
import ./rules/thing { Shape, grid }

pub fn clock_text(ticks: Size) -> Text {
  tenths = whole_tenths(ticks)
  "{tenths / 10}.{tenths % 10} s"
}

pub fn best_text(best: Best) -> Text {
  "Fastest {clock_text(best.fewest_ticks)} · Roundest {best.most_foam.with_noun("piece")}"
}

// This stands in for the records of a player's room that has none.
pub const not_won: Text = "Not won yet"

pub fn noun_for(shape: Shape) -> Text {
  match shape {
    :cat => "Cat"
    :wardrobe(_) => "Wardrobe"
    :furniture(:boxes, _) => "Boxes"
    :furniture(:dresser, _) => "Dresser"
    :furniture(:shelf, _) => "Shelf"
    :furniture(:cat_tree, _) => "Cat tree"
    :rug(_) => "Rug"
    :radiator => "Radiator"
    :balloon(_) => "Balloon"
    :heap(_) => "Foam"
  }
}

pub fn name_of(layout: Layout, part: Part) -> Text {
  name = name_in(layout, part.index)
  if part.is_second_place { "{name}'s second place" } else { name }
}

// Such as "Rug 2".
fn name_in(layout: Layout, index: Size) -> Text {
  thing = layout.things[index]
  noun = noun_for(thing.shape)
  if thing.kind().most == 1 { return noun }
  "{noun} {layout.things[..index].count(other => noun_for(other.shape) == noun) + 1}"
}

pub fn reason_for(refusal: Refusal) -> Text {
  match refusal {
    :too_many(kind) => "A room can have at most {kind.most} {kind.plural}."
    :too_much_foam => "A room can have at most {foam_limit} pieces of foam."
    :empty_heap => "A heap has at least one piece."
    :too_small => "Nothing can be smaller than {grid}."
    :outside => "Everything has to stay wholly inside the room."
    :off_grid => "Everything snaps to {grid} units."
    :unsupported => "That has to stand on the floor, or wholly on one piece of furniture."
    :needed(kind) => "The {kind.name} can be moved, but not removed."
    :wardrobe_size => "The wardrobe is {lowest_wardrobe} to {highest_wardrobe} high."
    :wardrobe_place => "The wardrobe stands within {furthest_from_wall} of a side wall."
    :on_wardrobe => "Nothing can start on the wardrobe."
    :drift_time => "A drift takes {quickest_drift} to {slowest_drift} seconds."
    :nothing_above => "There's no furniture above that can hold all of it."
  }
}

pub const reason_for_bad_name: Text = "A name has 1 to {longest_name} characters."
