import ./room { Ledge, Mooring, Spill, floor_y, is_in_room, sample_room }
import ./vector { Vector }

// The sample room, with a balloon over the rug and some foam at the rug's left end.
fn game_with(pieces: Size) -> Game {
  moorings: List<Mooring> = [Mooring { home: Vector(300.0, 430.0) }]
  spills: List<Spill> = [Spill { foot: Vector(60.0, floor_y), pieces }]
  Game(Room { ..sample_room(), moorings, spills })
}

fn Game.wait(edit self, ticks: Int, controls: Controls = Controls {}) -> List<Event> {
  var events = List<Event>()
  for _ in 0..ticks { events.append(@step(controls)) }
  events
}

fn Game.go_to(edit self, x: F64) {
  steer: Steer = if x > @scene.cat.feet.x { :right } else { :left }
  while (x - @scene.cat.feet.x) * steer.sign > 20.0 { _ = @step(Controls { steer }) }
  _ = @wait(20)
}

fn hanging_game(pieces: Size) -> Game {
  var game = game_with(pieces)
  for x in [480.0, 70.0, 480.0, 300.0] { game.go_to(x) }
  game.press_jump()
  expect game.wait(60) == [:jumped, :caught]
  game
}

test "without charge, she falls straight past a balloon" {
  var game = Game(Room { ..game_with(0).scene.room, start: Vector(300.0, floor_y) })
  game.press_jump()
  expect game.wait(240) == [:jumped]
}

test "she hangs until the very tick in which her grip falls below her weight" {
  // She leaks 8 in a tick, and 20 pieces halve her grip and add 100 grams.
  (pieces, least_charge) = each((0, 4000), (20, 8200))
  var game = hanging_game(pieces)
  expect game.scene.foam.worn() == pieces
  expect game.wait((game.scene.charge - least_charge) / 8) == []
  expect game.hold == :hanging(0)
  expect game.wait(1) == [:slipped]

  // She falls at once, and doesn't hover on a pull that nearly holds her.
  height = game.scene.cat.feet.y
  expect game.wait(24) == []
  expect game.scene.cat.feet.y > height + 30.0
  expect not game.wait(240).has(:caught)
}

test "a leap keeps its hold until the distance breaks it, and isn't a slip" {
  var game = hanging_game(0)
  game.press_jump()
  expect game.wait(1) == [:jumped]
  expect game.hold is :pushing_off(0, _)
  expect game.wait(50, controls: Controls { steer: :left }) == []
  expect game.hold == :free
}

test "left and jump, pressed together, leap to the left" {
  var game = hanging_game(0)
  _ = game.wait(30, controls: Controls { steer: :right })
  game.press_jump()
  expect game.wait(1, controls: Controls { steer: :left }) == [:jumped]
  expect game.scene.cat.velocity.x < 0.0
}

test "keeping jump held doesn't throw her off a balloon" {
  var game = hanging_game(0)
  expect game.wait(120, controls: Controls { is_jump_held: true }) == []
}

test "a radiator drops her charge and foam at once, and the pile waits for her next attempt" {
  var game = game_with(16)
  for x in [480.0, 70.0, 540.0] { game.go_to(x) }
  expect game.scene.foam.worn() == 16
  expect game.wait(20, controls: Controls { steer: :right }) == [:zapped]
  expect game.wait(360) == []
  expect game.scene.foam.pieces.all(piece => piece is :resting(at) and 500.0 < at.x < 650.0)

  // The left end of the rug is clean now, and the right end isn't.
  game.go_to(70.0)
  expect game.scene.foam.worn() == 0
  game.go_to(490.0)
  expect game.scene.foam.worn() > 0
}

test "landing on the wardrobe finishes once, and she stays there whatever is pressed" {
  wardrobe = Ledge { left: 80.0, right: 280.0, top: 550.0 }
  var game = Game(Room { ..sample_room(), wardrobe })
  game.press_jump()
  expect game.wait(120) == [:jumped, :arrived]
  finish = game.finish
  game.press_jump()
  expect game.wait(360, controls: Controls { steer: :left, is_jump_held: true }) == []
  expect game.finish == finish
  expect (game.scene.cat.feet - Vector(180.0, 550.0)).length() < 10.0
  expect game.scene.cat.velocity == Vector {}
}

test "no play takes her out of the room" (moves: List<(Controls, Bool)>) {
  var game = hanging_game(4)
  for (controls, is_pressed) in moves {
    if is_pressed { game.press_jump() }
    _ = game.wait(20, controls: controls)
    expect is_in_room(game.scene.cat.feet) and is_in_room(game.scene.cat.center())
  }
}
