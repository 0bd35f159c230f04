// A room of the player's own. Its records are kept with its layout, so that they can't be parted.
import json { Json }
import ./game { Finish }
import ./layout { Layout }
import ./records { Best, NewRecords, after_win, better_of }

pub const most_rooms = 30
pub const longest_name = 30

pub type Name = Text where it.char_count() <= longest_name and not it.is_blank()

pub type OwnRoom {
  pub readonly name: Name,
  pub readonly layout: Layout,
  pub readonly best: Best? = none,
}

pub OwnRoom is Json

pub fn OwnRoom.new(name: Name, layout: Layout) -> OwnRoom {
  claim result.best is none

  OwnRoom { name, layout }
}

// A copy starts with no records. If the name has no room to say that it's a copy, it doesn't.
pub fn OwnRoom.copy_of(name: Name, layout: Layout) -> OwnRoom {
  claim result.best is none and result.layout == layout

  OwnRoom(Name.of("Copy of {name}") else name, layout)
}

// The records for a climb of `played`, which another tab may since have changed.
pub fn OwnRoom.best_on(self, played: Layout) -> Best? {
  claim result is none or (played == @layout and result == @best)
  claim if played == @layout { result == @best }

  if played == @layout { @best } else { none }
}

pub fn OwnRoom.add_finish(edit self, played: Layout, finish: Finish) -> ignorable NewRecords {
  claim @name == old @name and @layout == old @layout
  claim if played != @layout { @best == old @best }
  claim if played == @layout {
    @best == Best {
      fewest_ticks: min(finish.ticks, old @best?.fewest_ticks else finish.ticks),
      most_foam: max(finish.foam, old @best?.most_foam else 0),
    }
  }

  if played != @layout { return NewRecords {} }
  (best, news) = after_win(@best, finish)
  @best = best
  news
}

pub fn OwnRoom.renamed(self, name: Name) -> OwnRoom {
  claim result.name == name and result.layout == @layout and result.best == @best

  OwnRoom { ..self, name }
}

pub fn OwnRoom.rebuilt(self, layout: Layout) -> OwnRoom {
  claim result.name == @name and result.layout == layout
  claim result.best == if layout == @layout { @best } else { none }

  OwnRoom { ..self, layout, best: @best_on(layout) }
}

// Another version of this room, with the records that it had. If only the name differs, then those
// that have been set since count too.
pub fn OwnRoom.restored(self, version: OwnRoom) -> OwnRoom {
  claim result.name == version.name and result.layout == version.layout
  claim if version.layout != @layout { result.best == version.best }

  best = @best_on(version.layout) else return version
  OwnRoom { ..version, best: better_of(best, version.best) }
}
