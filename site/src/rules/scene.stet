// Everything in a room that moves, and the static between those things.
import ./attraction {
  Attraction, Charge, Gap, Pieces, full_charge, gap_between, grams_never_grow, is_weaker, measures,
  rounding_keeps_order, weakens_with_foam, weight_with,
}
import ./balloon { Balloon, balloon_radius }
import ./cat { Cat, Steer, clean_radius, gravity, radius_with }
import ./foam { Foam, Fur }
import ./room { Room, is_in_room }
import ./vector { Vector }

// She gains this much charge for each unit of rug that she crosses.
const charge_per_step = 12.0

// She loses this much charge in each tick, and more to a balloon that she's hanging from.
const leak_to_air = 2
const leak_to_balloon = 8

// Her paws reach this far beyond her fur.
const paw_reach = 8.0

const slipping_speed = 160.0

// Among any number of balloons, she falls at least this share as hard as under the strongest alone.
const least_fall = 2.0 / 3.0

// A touch of a radiator, during which no rug can charge her. A zap may shrink her away from it, and
// that alone doesn't end the touch. It lasts while a ball of her old radius would still reach one.
pub type Touch = apart | touching | shrunk_away(old_radius: F64)

pub type Scene {
  pub readonly room: Room,
  pub readonly cat: Cat,
  pub readonly charge: Charge,
  pub readonly foam: Foam,
  pub readonly balloons: List<Balloon>,
  pub readonly touch: Touch,
}
  // No piece of foam is ever lost or made.
  claim @foam.pieces.size == @room.spills.sum(spill => spill.pieces)
  // The cat never leaves the room, so she can't carry any foam out of it.
  claim is_in_room(@cat.feet)
  // She's always as round as her foam makes her.
  claim @cat.radius == radius_with(@foam.worn())

pub fn Scene.new(room: Room) -> Scene {
  balloons = room.moorings.map(mooring => Balloon(mooring))
  cat = Cat { feet: room.start }
  touch: Touch = if room.has_radiator_at(cat.center(), cat.radius) { :touching } else { :apart }
  Scene { room, cat, charge: 0, foam: Foam(room.spills), balloons, touch }
}

pub fn Scene.weight(self) -> Int {
  claim result == 4000 + 5 * @foam.worn()

  weight_with(@foam.worn())
}

// The pull of the nearest balloon in grams, which is the figure that the page displays.
pub fn Scene.grip(self) -> Int {
  claim if @nearest_balloon() is some(nearest) {
    result == @attraction_to(@balloons[nearest]).whole_grams()
  } else {
    result == 0
  }

  // So she never falls while some other balloon would have held her.
  claim every balloon in @balloons { @attraction_to(balloon).whole_grams() <= result }

  nearest = @nearest_balloon() else return 0
  prove every balloon in @balloons {
    @attraction_to(balloon).whole_grams() <= @attraction_to(@balloons[nearest]).whole_grams()
  } by {
    grams_never_grow(@charge, @gap_to(@balloons[nearest]), @gap_to(balloon), @foam.worn())
  }

  @attraction_to(@balloons[nearest]).whole_grams()
}

// The grip that she would have if she touched a balloon now.
pub fn Scene.grip_on_touch(self) -> Int { Attraction(@charge, 0, @foam.worn()).whole_grams() }

pub fn Scene.could_hold(self) -> Bool { @grip_on_touch() >= @weight() }

// Whether a grip is less than a quarter above her weight.
pub fn Scene.is_weak(self, grip: Int) -> Bool { grip * 4 < @weight() * 5 }

pub fn Scene.attraction_to(self, balloon: Balloon) -> Attraction {
  // It's the law at the real gap from her fur, which is 24 from her belly whatever she wears. Her
  // paws reach 8 beyond that, and a balloon's radius is 40.
  spec belly = Vector { x: @cat.feet.x, y: @cat.feet.y - 24.0 }
  claim any gap: Gap {
    measures(gap, belly, balloon.center, 24.0 + 8.0 + 40.0)
      and result == Attraction(@charge, gap, @foam.worn())
  }

  Attraction(@charge, @gap_to(balloon), @foam.worn())
}

fn Scene.gap_to(self, balloon: Balloon) -> Gap {
  gap_between(@cat.belly(), balloon.center, clean_radius + paw_reach + balloon_radius)
}

pub fn Scene.nearest_balloon(self) -> Size? {
  claim (result is none) == @balloons.is_empty()
  claim if result is some(nearest) {
    every other in 0..@balloons.size { @gap_to(@balloons[nearest]) <= @gap_to(@balloons[other]) }
  }

  gaps = @balloons.map(balloon => @gap_to(balloon))
  gaps.find(try gaps.min())
}

pub fn Scene.is_on_rug(self) -> Bool { @cat.is_on_ground and @room.has_rug_at(@cat.feet) }

pub spec fn Scene.stands_on_rug(self) -> Bool {
  @cat.is_on_ground and any rug in @room.rugs { rug.bears(@cat.feet) }
}

// Whether a cat who wore this many pieces would touch a radiator, with her feet where they are.
pub spec fn Scene.meets_radiator(self, foam: Pieces) -> Bool {
  any radiator in @room.radiators { radiator.overlaps(@middle_with(foam), radius_with(foam)) }
}

spec fn Scene.middle_with(self, foam: Pieces) -> Vector {
  Vector { x: @cat.feet.x, y: @cat.feet.y - radius_with(foam) }
}

pub fn Scene.is_at_radiator(self) -> Bool {
  claim result == @meets_radiator(@foam.worn())

  @room.has_radiator_at(@cat.center(), @cat.radius)
}

pub fn Scene.is_on_wardrobe(self) -> Bool { @room.wardrobe.is_under(@cat.feet) }

pub fn Scene.jump(edit self) -> Bool { @cat.jump() }

// A tick of running or flying. Returns true if she bounced.
pub fn Scene.roam(edit self, steer: Steer, has_hold: Bool) -> Bool {
  claim not @cat.has_sunk(old @cat, @room)
  claim if not has_hold and old @cat.is_coming_down() {
    @cat.feet.y >= old @cat.feet.y and (@cat.is_coming_down() or result)
  }

  pull = if @cat.is_on_ground { Vector {} } else { @pull_of_balloons(has_hold) }
  @cat.steer(steer)
  @cat.fall(pull, @foam.worn(), @room)
}

// Her charge after a tick in which she has roamed from `from_x`. A rug adds to it, and some leaks.
pub fn Scene.rub(edit self, from_x: F64) {
  claim @charge >= old @charge - leak_to_air
  claim if @charge > old @charge { @stands_on_rug() and @cat.feet.x != from_x }
  claim if @touch is not :apart { @charge <= old @charge }

  is_charging = @touch is :apart and @is_on_rug()
  rubbed = if is_charging { (@cat.feet.x - from_x).abs() * charge_per_step } else { 0.0 }
  @charge = (@charge + rubbed.to_int_clamped(0, full_charge) - leak_to_air).clamp(0, full_charge)
}

// The balloons' pulls add up. But once she's coming down without a hold, they can't stop her.
fn Scene.pull_of_balloons(self, has_hold: Bool) -> Vector {
  claim if not has_hold and @cat.is_coming_down() { result.y >= -gravity }

  var force = Vector {}, strongest = 0.0
  for balloon in @balloons {
    grams = @attraction_to(balloon).grams()
    force += (balloon.center - @cat.belly()).resized(grams)
    strongest = max(strongest, grams)
  }

  per_gram = gravity / F64(@weight())
  pull = force * per_gram
  if has_hold or @cat.velocity.y < 0.0 { return pull }
  Vector(pull.x, limited_lift(pull.y, strongest * per_gram))
}

// Limits the upward part of a pull, which is negative, so that enough of gravity is left over to
// keep her falling. `strongest` is the pull of the strongest balloon by itself. `max` would pass
// on a NaN, and then no proof could say that she falls.
fn limited_lift(pull_y: F64, strongest: F64) -> F64 {
  // This is nothing if that balloon has just come near enough to bear her whole weight.
  fall_under_strongest = (gravity - strongest).max_ignoring_nan(0.0)
  slowest_fall = fall_under_strongest * least_fall
  pull_y.max_ignoring_nan(slowest_fall - gravity)
}

// A tick of hanging from a balloon, which takes up some of whatever speed she loses.
pub fn Scene.hang(edit self, held: Size, steer: Steer) {
  velocity = @cat.velocity
  @cat.swing_under(@balloons[held].center, balloon_radius + clean_radius, steer, @room)
  @balloons[held].velocity += (velocity - @cat.velocity) * 0.2
  @charge = max(@charge - leak_to_balloon, 0)
}

pub fn Scene.push_off(edit self, held: Size, steer: Steer) {
  @cat.leap(steer, F64(@grip()) / F64(@weight()))
  @balloons[held].velocity -= @cat.velocity * 0.3
}

// When her grip has only just failed, the pull all but balances her, and she would seem to hang on.
// So the balloon springs up and she starts down.
pub fn Scene.slip_off(edit self, held: Size) {
  @cat.velocity.y = slipping_speed
  @balloons[held].velocity.y -= slipping_speed / 2.0
}

pub fn Scene.float_balloons(edit self, seconds: F64, held: Size?, steer: Steer) {
  claim identical(@cat, old @cat)

  for index in 0..@balloons.size {
    tug = if held == index { Vector(steer.sign * 18.0, 18.0) } else { Vector {} }
    @balloons[index].float(seconds, tug)
  }
}

// Returns true if any piece stuck to her.
pub fn Scene.stir_foam(edit self) -> ignorable Bool {
  claim identical(@cat, Cat { ..old @cat, radius: @cat.radius })
  claim @charge == old @charge and @foam.still_wears(old @foam)

  worn = @foam.worn()
  fur = Fur { belly: @cat.belly(), center: @cat.center(), radius: @cat.radius, charge: @charge }
  @foam.step(fur, @room)
  @cat.radius = radius_with(@foam.worn())
  @foam.worn() > worn
}

// All that radiators do in a tick, once she has moved. Returns true if one zapped her, which drops
// her charge and her foam together.
pub fn Scene.touch_radiators(edit self) -> Bool {
  claim identical(@cat, Cat { ..old @cat, radius: @cat.radius })
  claim if result {
    (old self).meets_radiator(old @foam.worn()) and @charge == 0 and @foam.worn() == 0
  } else {
    @charge == old @charge and identical(@foam, old @foam)
  }

  if not @is_at_radiator() {
    lasts = @touch is :shrunk_away(old_radius) and @would_touch_radiator(old_radius)
    if not lasts { @touch = :apart }
    return false
  }

  @touch = :touching
  if @charge == 0 and @foam.worn() == 0 { return false }

  old_radius = @cat.radius
  @charge = 0
  @foam.shed(@cat.center())
  @cat.radius = radius_with(0)
  if not @is_at_radiator() { @touch = :shrunk_away(old_radius) }
  true
}

fn Scene.would_touch_radiator(self, radius: F64) -> Bool {
  @room.has_radiator_at(@cat.feet - Vector(0.0, radius), radius)
}

// On the wardrobe she stops dead and her fur lies flat, so that nothing can take her off it.
pub fn Scene.relax(edit self) {
  @charge = 0
  @cat.velocity = Vector {}
}

// With nothing else changed, more foam weakens every balloon's pull, though it makes her rounder.
pub proof fn foam_never_helps(thinner: Scene, rounder: Scene, balloon: Balloon) {
  require identical(thinner.cat.feet, rounder.cat.feet) and thinner.charge == rounder.charge
  require thinner.charge > 0 and thinner.foam.worn() < rounder.foam.worn()

  spec before = thinner.attraction_to(balloon)
  spec after = rounder.attraction_to(balloon)
  claim is_weaker(after, before) and after.whole_grams() <= before.whole_grams()

  weakens_with_foam(
    thinner.charge,
    thinner.gap_to(balloon),
    thinner.foam.worn(),
    rounder.foam.worn(),
  )
  rounding_keeps_order(after, before)
}
