import ./attraction { grams_by_hand }
import ./foam { coat_and_flying_piece, coat_of }
import ./room { Mooring, Spill, floor_y, sample_room }

fn scene_with(balloons: [Vector], charge: Charge, worn: Size = 0) -> Scene {
  moorings = balloons.map(home => Mooring { home })
  spills: List<Spill> = [Spill { foot: Vector(60.0, floor_y), pieces: worn }]
  clean = Scene(Room { ..sample_room(), moorings, spills })
  Scene {
    ..clean,
    cat: Cat { ..clean.cat, radius: radius_with(worn) },
    charge,
    foam: coat_of(worn),
  }
}

fn Scene.run(edit self, steer: Steer, ticks: Int) {
  for _ in 0..ticks {
    from_x = @cat.feet.x
    _ = @roam(steer, has_hold: @grip() >= @weight())
    @rub(from_x)
  }
}

test "running on a rug builds charge" {
  var scene = scene_with([], 0)
  scene.run(:right, 30)
  before = scene.charge

  // At full speed she covers 2.75 in a tick, which gains 33 and leaks 2.
  scene.run(:right, 100)
  expect scene.charge - before == 3100
}

test "standing on a rug, jumping over it and running on bare boards only leak" {
  var scene = scene_with([], 1000)
  scene.run(:straight, 50)
  expect scene.charge == 900
  expect scene.jump()
  scene.run(:right, 50)
  expect scene.charge == 800
  scene.cat = Cat { feet: Vector(750.0, floor_y) }
  scene.run(:right, 50)
  expect scene.charge == 700
}

test "her grip is the pull of the nearest balloon" {
  // Her middle is at 626, and her paws meet a balloon at 72, so these gaps are 210 and 70.
  scene = scene_with([Vector(100.0, 344.0), Vector(100.0, 484.0)], 8000)
  expect scene.nearest_balloon() == 1
  expect (scene.grip(), scene.grip_on_touch()) == (2000, 8000)
  expect scene_with([], 8000).grip() == 0
}

test "one more piece of foam never gives her a hold that she didn't have" {
  // With 36 pieces on, her ball of foam is just short of this balloon.
  (thinner, rounder) = (
    scene_with([Vector(100.0, 525.0)], full_charge, worn: 36),
    scene_with([Vector(100.0, 525.0)], full_charge, worn: 37),
  )
  expect thinner.grip() < thinner.weight()
  expect rounder.grip() < thinner.grip()
}

// A cat in the air, with a balloon and a flying piece of foam both at `place`.
fn aloft(feet: Vector, place: Vector, worn: Size) -> Scene {
  bare = scene_with([place], 9000, worn: worn + 1)
  Scene {
    ..bare,
    cat: Cat { feet, radius: radius_with(worn), is_on_ground: false },
    foam: coat_and_flying_piece(worn, place),
  }
}

// These two are measured by how the tick's movement differs from a plain fall.
fn pull_on_her(take scene: Scene) -> F64 {
  scene.run(:straight, 1)
  (scene.cat.velocity * (120.0 / 1500.0) - Vector(0.0, 1.0)).length() * F64(scene.weight())
}

fn pull_on_piece(take scene: Scene) -> F64? {
  scene.stir_foam()
  some(:flying(_, velocity)) = scene.foam.pieces.last() else return none
  (velocity * 120.0 - Vector(0.0, 900.0)).length()
}

test "wherever things are, each piece on her weakens every pull" (across: i8, down: i8) {
  // The halves keep it off the one point from which a pull has no direction.
  feet = Vector(300.0, 400.0)
  place = feet + Vector(F64(across) * 2.0 + 0.5, F64(down) * 1.5 - 60.5)
  for worn in 0..100 {
    (thinner, rounder) = (aloft(feet, place, worn), aloft(feet, place, worn + 1))
    expect rounder.grip() <= thinner.grip()
    expect pull_on_her(rounder) < pull_on_her(thinner)

    // A piece that has stuck to her has no pull to measure.
    if pull_on_piece(thinner) is some(stronger) and pull_on_piece(rounder) is some(weaker) {
      expect weaker < stronger
    }
  }
}

test "a piece sticks as soon as it touches the outside of her ball" {
  // 30 pieces make her 72 high, and a piece's radius is 5.
  (height, worn) = each((77.0, 31), (78.5, 30))
  var scene = aloft(Vector(300.0, 400.0), Vector(300.0, 400.0 - height), 30)
  scene.stir_foam()
  expect scene.foam.worn() == worn
}

test "a round cat meets a radiator sooner than a clean one" {
  // Its left side is at 600, and 30 pieces take her radius from 24 to 36.
  (worn, first_touch) = each((0, 576.0), (30, 564.0))
  var scene = scene_with([], 0, worn: worn)
  scene.cat.feet.x = first_touch - 0.1
  expect not scene.is_at_radiator()
  scene.cat.feet.x = first_touch
  expect scene.is_at_radiator()
}

// How far to the right she has gone, half a second into a jump straight up. Any later, a full
// charge would have swung her past the balloon and back.
fn bend(balloon_x: F64, charge: Charge) -> F64 {
  var scene = scene_with([Vector(balloon_x, 450.0)], charge)
  scene.cat.feet.x = 300.0
  expect scene.jump()
  scene.run(:straight, 60)
  scene.cat.feet.x - 300.0
}

test "charge bends a jump toward a balloon, and bends it less from further off" {
  expect bend(480.0, 0) == 0.0
  expect 10.0 < bend(480.0, 6000) < bend(480.0, full_charge)
  expect 0.0 < bend(560.0, full_charge) < bend(480.0, full_charge)
  expect bend(120.0, full_charge) < -10.0
}

test "every balloon pulls her by the law, at every distance across the room" {
  // Her belly is at 100, 200, so one balloon is level with her and the other straight above.
  (worn, radius, weight) = each((0, 24.0, 4000.0), (30, 36.0, 4150.0))
  above = Vector(100.0, 200.0 - 72.0 - 70.5)
  for gap in 0..1090 {
    var scene = scene_with([Vector(100.0 + 72.5 + F64(gap), 200.0), above], 9000, worn: worn)
    scene.cat = Cat { feet: Vector(100.0, 224.0), radius, is_on_ground: false }
    scene.run(:straight, 1)

    // A pull that equals her weight is worth one gravity.
    grams = scene.cat.velocity * (120.0 / 1500.0 * weight)
    expect grams.x.is_near(grams_by_hand(9000, gap, worn), 1e-6)
    expect (weight - grams.y).is_near(grams_by_hand(9000, 70, worn), 1e-6)
  }
}

test "wherever she meets a balloon, she swings round to hang beneath it" {
  var scene = scene_with([Vector(400.0, 300.0)], full_charge)
  scene.cat.feet = each(Vector(400.0, 260.0), Vector(330.0, 320.0), Vector(480.0, 400.0))
  for _ in 0..240 { scene.hang(0, :straight) }
  expect (scene.cat.center() - Vector(400.0, 364.0)).length() < 1.0
  expect scene.charge == full_charge - 240 * 8
}
