import ./game { Finish }
import ./house { Level }
import ./layout { Layout }
import ./own_room { Name }
import ./records { Best }

type Step = rebuild(Level) | rename(is_long: Bool) | win(ticks: u8, foam: u8) | undo | redo

// The model keeps every version in a list. Versions that only a new name parts share one `records`,
// which is a place in a list of them.
data Version { name: Name, level: Level, records: Int }

test "undo and redo agree with a plain list of versions" (steps: List<Step>) {
  var room = OwnRoom("A", Layout.of_level(:attic))
  var edits = Edits(room), at = 0, records: List<Best?> = [none]
  var versions: List<Version> = [Version { name: "A", level: :attic, records: 0 }]
  for step in steps {
    (before, now) = (copy room, copy versions[at])
    var next = copy now
    match step {
      :rebuild(level) => {
        room = room.rebuilt(Layout.of_level(level))
        edits.record(before, room)
        if level != now.level {
          next = Version { ..now, level, records: records.size }
          records.push(none)
        }
      }
      :rename(is_long) => {
        next.name = if is_long { "Bb" } else { "A" }
        room = room.renamed(next.name)
        edits.record(before, room)
      }
      :win(ticks, foam) => {
        room.add_finish(before.layout, Finish { ticks, foam })
        stood = records[now.records] else Best { fewest_ticks: 999, most_foam: 0 }
        records[now.records] = Best {
          fewest_ticks: min(stood.fewest_ticks, ticks),
          most_foam: max(stood.most_foam, foam),
        }
      }
      :undo => {
        room = edits.step(before, :undo) else before
        at = max(at - 1, 0)
      }
      :redo => {
        room = edits.step(before, :redo) else before
        at = min(at + 1, versions.size - 1)
      }
    }

    if next != now {
      at += 1
      versions.truncate(at)
      versions.push(next)
    }

    expect room.name == versions[at].name and room.layout == Layout.of_level(versions[at].level)
    expect room.best == records[versions[at].records]
    expect (edits.can_undo(room), edits.can_redo(room)) == (at > 0, at < versions.size - 1)
  }
}

test "the last 100 changes can be undone, and redone" {
  var room = OwnRoom("0", Layout.empty())
  var edits = Edits(room)
  for number in 1..=105 {
    next = room.renamed("{number}")
    edits.record(room, next)
    room = next
  }

  for _ in 0..110 { room = edits.step(room, :undo) else room }
  expect room.name == "5"
  for _ in 0..110 { room = edits.step(room, :redo) else room }
  expect room.name == "105"
}

test "what another tab has changed isn't undone" {
  first = OwnRoom("First", Layout.empty())
  var edits = Edits(first)
  edits.record(first, first.renamed("Mine"))
  theirs = first.renamed("Theirs")
  expect not edits.can_undo(theirs) and edits.step(theirs, :undo) is none

  edits.record(theirs, first.renamed("Mine again"))
  expect edits.step(first.renamed("Mine again"), :undo) == theirs and not edits.can_undo(theirs)
}
