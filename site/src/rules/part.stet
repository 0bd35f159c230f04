// What can be picked up in the editor: a thing, or the second place of a balloon that drifts.
import ./layout { Layout }

pub data Part { index: Size, is_second_place: Bool = false }

pub fn parts_of(layout: Layout) -> List<Part> {
  var found = List<Part>()
  for index, thing in layout.things {
    found.push(Part { index })
    if thing.shape is :balloon(some(_)) { found.push(Part { index, is_second_place: true }) }
  }

  found
}
