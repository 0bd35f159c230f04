// The best that the player has done in each room.
import json { Json }
import ./game { Finish }
import ./house { Level }
import ./room { ticks_per_second }

// These pull against each other, so they usually come from different climbs.
pub data Best { fewest_ticks: Size, most_foam: Size }
Best is Json

pub fn better_of(best: Best, other: Best?) -> Best {
  so_far = other else best
  Best {
    fewest_ticks: min(so_far.fewest_ticks, best.fewest_ticks),
    most_foam: max(so_far.most_foam, best.most_foam),
  }
}

// A time as it's shown.
pub fn whole_tenths(ticks: Size) -> Size { ticks / (ticks_per_second / 10) }

// Two times that are shown alike are a tie, whatever their ticks.
pub fn beats(finish: Finish, ticks: Size) -> Bool {
  claim result == (finish.ticks * 10 / 120 < ticks * 10 / 120)

  whole_tenths(finish.ticks) < whole_tenths(ticks)
}

// Which of a room's records a climb has set.
pub data NewRecords { is_fastest: Bool = false, is_roundest: Bool = false }

pub fn NewRecords.new(finish: Finish, stood: Best?) -> NewRecords {
  best = stood else return NewRecords { is_fastest: true, is_roundest: true }
  NewRecords {
    is_fastest: beats(finish, best.fewest_ticks),
    is_roundest: finish.foam > best.most_foam,
  }
}

// A room's records once a win is added to those that stood, and which of them it has set.
pub fn after_win(stood: Best?, finish: Finish) -> (Best, NewRecords) {
  climb = Best { fewest_ticks: finish.ticks, most_foam: finish.foam }
  (better_of(climb, stood), NewRecords(finish, stood))
}

// A room is saved under its name, so that rooms can be added or reordered.
pub type Records { rooms: Map<Text, Best> = Map() }
pub Records is Json

pub fn Records.new() -> Records { Records {} }

pub fn Records.read(text: Str) -> Records? { json.try_decode<Records>(text) else salvage(text) }

// Reads each room's record by itself, so that one which can't be read costs only its own room.
fn salvage(text: Str) -> Records? {
  lenient = json.Options { allow_duplicates: true, keep_deeper_raw: true }
  saved = json.parse_with(text, lenient) catch _ { return none }
  var records = Records()
  for room in try saved.at("rooms").as_object() {
    best = json.try_decode<Best>(room.value.json()) else continue
    records.rooms[room.name] = better_of(best, records.rooms.get(room.name))
  }

  records
}

pub fn Records.best(self, level: Level) -> Best? { @rooms.get(level.name) }

pub fn Records.add(edit self, level: Level, finish: Finish) -> ignorable NewRecords {
  claim @best(level) is some(best)
    and best.fewest_ticks <= finish.ticks
    and best.most_foam >= finish.foam

  // No record is made up: each is this climb's or the one that stood, and no other room's changes.
  spec stood = old @best(level)
  claim @best(level) is some(best)
    and (best.fewest_ticks == finish.ticks or best.fewest_ticks == stood?.fewest_ticks)
    and (best.most_foam == finish.foam or best.most_foam == stood?.most_foam)
  claim every other: Level {
    if other != level { @best(other) == old @best(other) }
  }

  // No record is ever lost or made worse.
  claim every name, before in old @rooms {
    @rooms.get(name) is some(after)
      and after.fewest_ticks <= before.fewest_ticks
      and after.most_foam >= before.most_foam
  }

  (best, news) = after_win(@best(level), finish)
  @rooms[level.name] = best
  news
}

pub fn Records.first_unfinished(self) -> Level? {
  Level.all.first_where(level => @best(level) is none)
}
