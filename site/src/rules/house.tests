import random
import ./driver { Fidget, Move, let_foam_settle, play, play_fidget, play_for, random_fidget }
import ./game { Event, Game }
import ./room { ticks_per_second }
import ./vector { Vector }

const study_climb: List<Move> = [
  :rub(380.0, 80.0), :walk(200.0), :jump(:straight), :jump(:right), :jump(:right),
  :rub(580.0, 710.0), :jump(:right),
]

const study_cleanup: List<Move> = [
  :pause(720), :walk(1050.0), :pause(480), :walk(900.0), :pause(240),
]

fn route(level: Level) -> List<Move> {
  match level {
    :bedroom => [:rub(220.0, 480.0), :walk(680.0), :jump(:straight), :jump(:right), :jump(:right)]
    :landing => [
      :rub(1050.0, 690.0), :walk(1240.0),
      :rub(690.0, 900.0), :walk(790.0), :jump(:straight), :jump(:left), :jump(:left), :jump(:left),
    ]
    :nursery => [
      :rub(600.0, 330.0), :walk(230.0), :await_balloon(1, Vector(650.0, 240.0)), :jump(:straight),
      :await_balloon(1, Vector(400.0, 250.0)), :jump(:right),
      :await_balloon(1, Vector(930.0, 240.0)), :jump(:right),
    ]
    :laundry => [
      :rub(900.0, 800.0), :await_balloon(0, Vector(690.0, 430.0)), :jump(:left),
      :await_balloon(0, Vector(690.0, 160.0)), :jump(:left), :jump(:left),
    ]
    :study => study_climb + study_cleanup + study_climb + [Move.jump(:right)]
    :attic => [
      :rub(880.0, 580.0), :walk(260.0), :pause(120), :bounce_up(440.0), :walk(40.0), :pause(120),
      :rub(280.0, 440.0), :jump(:straight), :jump(:right), :jump(:right), :jump(:right),
    ]
  }
}

// A person takes a moment on each balloon, so the routes have to work with some hesitation.
fn played(level: Level, moves: [Move], hesitation: Int = 60) -> Game {
  var game = Game(level.room())
  for move in moves {
    play(edit game, move)
    if move is :jump(_) and game.hold is :hanging(_) { play(edit game, :pause(hesitation)) }
  }

  game
}

test "every room can be won, by a quick player or a slow one" {
  level = Level.all[each(0..Level.all.size)]
  expect played(level, route(level), hesitation: each(20, 60, 120)).finish is not none
}

test "every room's foam lies still until it's disturbed" {
  level = Level.all[each(0..Level.all.size)]
  expect played(level, [:pause(10)]).scene.foam == Game(level.room()).scene.foam
}

test "a cat who sweeps the landing's rug can't hold on until she has been to the radiator" {
  game = played(:landing, [:rub(1050.0, 690.0), :walk(790.0), :jump(:straight)], hesitation: 0)
  expect game.scene.foam.worn() == 47 and game.hold == :free
}

test "a slow first climb of the study ends smothered, and clears the way for the second" {
  first = played(:study, study_climb, hesitation: 120)
  expect first.scene.foam.worn() > 50 and first.hold == :free
  second = played(:study, study_climb + study_cleanup + study_climb, hesitation: 120)
  expect second.scene.foam.worn() == 0 and second.hold == :hanging(2)
}

test "foam that's left in the attic's loft can be fetched down, so she's never stranded" {
  var game = played(:attic, route(:attic)[..6])
  for move in [Move.walk(520.0), :pause(240), :rub(880.0, 580.0), :walk(140.0), :bounce_up(440.0)] {
    play(edit game, move)
  }

  expect game.scene.cat.feet.y == 440.0 and game.scene.foam.worn() > 30
}

// Aimless play seldom climbs far, so it starts from somewhere along the way to the wardrobe.
test "no play in any room breaks a rule" (level: Level, progress: u8, fidgets: List<Fidget>) {
  set_time_limit(120s)
  moves = route(level)
  var game = played(level, moves[..progress % (moves.size + 1)])
  for fidget in fidgets { play_fidget(edit game, fidget) }
  let_foam_settle(edit game)
}

test "long play from every stage of every room keeps the rules, and its foam then settles" {
  set_time_limit(120s)
  level = Level.all[each(0..Level.all.size)]
  var stage = Game(level.room()), rng = random.new(level.number()), seen = Set<Event>()
  for move in route(level) {
    play(edit stage, move)

    // It takes a long wait to slip from a balloon.
    for idle_ticks in [0, 10 * ticks_per_second] {
      var game = copy stage
      var events = play_for(edit game, idle_ticks)
      for _ in 0..20 {
        events.append(play_fidget(edit game, random_fidget(edit rng)))
      }

      for event in events { seen.add(event) }
      let_foam_settle(edit game)
    }
  }

  // Otherwise the referee would have had nothing to judge.
  expect [Event.caught, :slipped, :gathered_foam, :zapped].all(event => seen.has(event))
}
