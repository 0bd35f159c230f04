import ./driver { play, play_for }
import ./room { Ledge, Mooring, Spill, floor_y, is_in_room, sample_room }
import ./vector { Vector }

// The sample room, with a balloon over the rug and some foam at the rug's left end.
fn game_with(pieces: Size) -> Game {
  moorings: List<Mooring> = [Mooring { home: Vector(300.0, 430.0) }]
  spills: List<Spill> = [Spill { foot: Vector(60.0, floor_y), pieces }]
  Game(Room { ..sample_room(), moorings, spills })
}

fn hanging_game(pieces: Size) -> Game {
  var game = game_with(pieces)
  for x in [480.0, 70.0, 480.0, 300.0] { play(edit game, :walk(x)) }
  game.press_jump()
  expect play_for(edit game, 60) == [:jumped, :caught]
  game
}

test "without charge, she falls straight past a balloon" {
  var game = Game(Room { ..game_with(0).scene.room, start: Vector(300.0, floor_y) })
  game.press_jump()
  expect play_for(edit game, 240) == [:jumped]
}

test "she hangs until the very tick in which her grip falls below her weight" {
  // She leaks 8 in a tick, and 20 pieces halve her grip and add 100 grams.
  (pieces, least_charge) = each((0, 4000), (20, 8200))
  var game = hanging_game(pieces)
  expect game.scene.foam.worn() == pieces
  expect play_for(edit game, (game.scene.charge - least_charge) / 8) == []
  expect game.hold == :hanging(0)
  expect play_for(edit game, 1) == [:slipped]

  // She falls at once, and doesn't hover on a pull that nearly holds her.
  height = game.scene.cat.feet.y
  expect play_for(edit game, 24) == []
  expect game.scene.cat.feet.y > height + 30.0
  expect not play_for(edit game, 240).has(:caught)
}

test "a leap keeps its hold until the distance breaks it, and isn't a slip" {
  var game = hanging_game(0)
  game.press_jump()
  expect play_for(edit game, 1) == [:jumped]
  expect game.hold is :pushing_off(0, _)
  expect play_for(edit game, 50, steer: :left) == []
  expect game.hold == :free
}

test "left and jump, pressed together, leap to the left" {
  var game = hanging_game(0)
  play_for(edit game, 30, steer: :right)
  game.press_jump()
  expect play_for(edit game, 1, steer: :left) == [:jumped]
  expect game.scene.cat.velocity.x < 0.0
}

test "keeping jump held doesn't throw her off a balloon" {
  var game = hanging_game(0)
  expect play_for(edit game, 120, is_jump_held: true) == []
}

test "a radiator drops her charge and foam at once, and the pile waits for her next attempt" {
  var game = game_with(16)
  for x in [480.0, 70.0, 540.0] { play(edit game, :walk(x)) }
  expect game.scene.foam.worn() == 16
  expect play_for(edit game, 20, steer: :right) == [:zapped]
  expect play_for(edit game, 360) == []
  expect game.scene.foam.pieces.all(piece => piece is :resting(at) and 500.0 < at.x < 650.0)

  // The left end of the rug is clean now, and the right end isn't.
  play(edit game, :walk(70.0))
  expect game.scene.foam.worn() == 0
  play(edit game, :walk(490.0))
  expect game.scene.foam.worn() > 0
}

test "landing on the wardrobe finishes once, and she stays there whatever is pressed" {
  wardrobe = Ledge { left: 80.0, right: 280.0, top: 550.0 }
  var game = Game(Room { ..sample_room(), wardrobe })
  game.press_jump()
  expect play_for(edit game, 120) == [:jumped, :arrived]
  finish = game.finish
  game.press_jump()
  expect play_for(edit game, 360, steer: :left, is_jump_held: true) == []
  expect game.finish == finish
  expect (game.scene.cat.feet - Vector(180.0, 550.0)).length() < 10.0
  expect game.scene.cat.velocity == Vector {}
}

test "no play takes her out of the room" (moves: List<(Controls, Bool)>) {
  var game = hanging_game(4)
  for (controls, is_pressed) in moves {
    if is_pressed { game.press_jump() }
    play_for(edit game, 20, steer: controls.steer, is_jump_held: controls.is_jump_held)
    expect is_in_room(game.scene.cat.feet) and is_in_room(game.scene.cat.center())
  }
}
