// One visit to a room: the player's controls, the cat's hold, and the finish.
import ./cat { Steer }
import ./room { Room, tick, ticks_per_second }
import ./scene { Scene }

// A press of jump that comes a little early still counts, for this many ticks.
const jump_memory = 12

// If a leap hasn't broken her grip after this many ticks, she swings back under the balloon.
const longest_push = ticks_per_second * 3 / 4

pub data Controls { steer: Steer = :straight, is_jump_held: Bool = false }

// Even a leap doesn't let go. It carries her away until the distance has broken her grip.
pub type Hold = free | hanging(balloon: Size) | pushing_off(balloon: Size, since: Int)

pub fn Hold.balloon(self) -> Size? {
  match self {
    :free => none
    :hanging(balloon) | :pushing_off(balloon, _) => balloon
  }
}

pub type Event = jumped | bounced | caught | slipped | gathered_foam | zapped | arrived

// How long she took to reach the wardrobe, and how many pieces she was wearing.
pub data Finish { ticks: Size, foam: Size }

pub type Game {
  pub readonly scene: Scene,
  pub readonly hold: Hold = :free,
  pub readonly ticks: Size = 0,
  // This counts only the ticks from the player's first move to the finish.
  pub readonly clock: Size = 0,
  pub readonly finish: Finish? = none,
  jump_wanted_until: Int = 0,
}
  // She has a hold exactly when her grip is at least her weight.
  claim (@hold is :free) == (@scene.grip() < @scene.weight())
  // What she holds is the nearest balloon, whose pull that grip is.
  claim @hold is :free or @hold.balloon() == @scene.nearest_balloon()
  // A cat who is touching a radiator has neither charge nor foam, and that counts as a touch.
  claim if @scene.meets_radiator(@scene.foam.worn()) {
    @scene.charge == 0 and @scene.foam.worn() == 0 and @scene.touch is :touching
  }

pub fn Game.new(room: Room) -> Game { Game { scene: Scene(room) } }

pub fn Game.seconds(self) -> F64 { F64(@ticks) * tick }

pub fn Game.is_under_way(self) -> Bool { @clock > 0 and @finish is none }

pub fn Game.is_slipping(self) -> Bool {
  @hold is :hanging(_) and @scene.is_weak(@scene.grip_on_touch())
}

pub fn Game.press_jump(edit self) {
  claim identical(self, Game { ..old self, jump_wanted_until: @jump_wanted_until })

  @jump_wanted_until = @ticks + jump_memory
}

// Plays one tick, and returns what happened in it.
pub fn Game.step(edit self, controls: Controls) -> List<Event> {
  spec before = old @scene
  claim identical(@scene.room, before.room) and @scene.foam.pieces.size == before.foam.pieces.size

  // Foam leaves her only at a radiator.
  claim @scene.foam.still_wears(before.foam) or is_zapped(before, @scene)

  // She gains charge only by moving on a rug.
  claim if @scene.charge > before.charge {
    @scene.stands_on_rug() and @scene.cat.feet.x != before.cat.feet.x
  }

  // Her charge only leaks away, unless she touches a radiator or has just won.
  claim @scene.charge >= before.charge - 8 or is_zapped(before, @scene) or @finish != old @finish

  // A touch that's already under way gives no zap. Every other that takes something from her does.
  claim if before.meets_radiator(before.foam.worn()) { not result.has(:zapped) }
  claim result.has(:zapped) or @finish != old @finish or not has_lost_much(before, @scene)

  // A slip starts her down. Without a hold, she then never rises until she jumps or bounces.
  claim if result.has(:slipped) { @scene.cat.is_coming_down() }
  claim if old @hold is :free and before.cat.is_coming_down() and not result.has(:jumped) {
    @scene.cat.feet.y >= before.cat.feet.y and (@scene.cat.is_coming_down() or result.has(:bounced))
  }

  // With a hold or without, her feet never go down through the wardrobe or the furniture.
  claim not @scene.cat.has_sunk(before.cat, before.room)

  // She wins only on top of the wardrobe, and only once.
  claim if @finish != old @finish {
    old @finish is none and before.room.wardrobe.bears(@scene.cat.feet)
  }

  // And when she gets there she does win, with the time and the foam that the gauges show.
  claim if old @finish is none and before.room.wardrobe.bears(@scene.cat.feet) {
    @finish == Finish { ticks: @clock, foam: @scene.foam.worn() }
  }

  var events = List<Event>()
  is_playing = @finish is none
  steer = if is_playing { controls.steer } else { toward_cushion(@scene) }

  // Holding the key keeps her bouncing, but it takes a fresh press to leave a balloon.
  wants_jump = @ticks < @jump_wanted_until or (controls.is_jump_held and @hold is :free)
  if is_playing and wants_jump and jump(edit @scene, edit @hold, steer, @ticks) {
    @jump_wanted_until = 0
    events.push(:jumped)
  }

  if is_playing and (@clock > 0 or wants_jump or steer != :straight) { @clock += 1 }
  @ticks += 1
  @scene.float_balloons(F64(@ticks) * tick, @hold.balloon(), steer)
  if @hold is :hanging(balloon) {
    @scene.hang(balloon, steer)
  } else {
    from_x = @scene.cat.feet.x
    if @scene.roam(steer, has_hold: @hold is not :free) { events.push(:bounced) }
    @scene.rub(from_x)
  }

  if @scene.stir_foam() { events.push(:gathered_foam) }
  if @scene.touch_radiators() { events.push(:zapped) }
  if is_playing and @scene.is_on_wardrobe() {
    @finish = Finish { ticks: @clock, foam: @scene.foam.worn() }

    // If she was holding a balloon, this is no slip.
    @hold = :free
    @scene.relax()
    events.push(:arrived)
  }

  @hold = next_hold(@hold, edit @scene, @ticks, edit events)
  events
}

// She has touched a radiator and lost everything. By then she may have been rounder than at the
// start of the tick, since she gathers foam first.
spec fn is_zapped(before: Scene, after: Scene) -> Bool {
  after.charge == 0
    and after.foam.worn() == 0
    and any foam in before.foam.worn()..=before.foam.pieces.size { after.meets_radiator(foam) }
}

spec fn has_lost_much(before: Scene, after: Scene) -> Bool {
  after.charge < before.charge - 8 or after.foam.worn() < before.foam.worn()
}

fn jump(edit scene: Scene, edit hold: Hold, steer: Steer, now: Int) -> Bool {
  :hanging(balloon) = hold else return scene.jump()
  scene.push_off(balloon, steer)
  hold = :pushing_off(balloon, now)
  true
}

fn next_hold(hold: Hold, edit scene: Scene, now: Int, edit events: List<Event>) -> Hold {
  claim (result is :free) == (scene.grip() < scene.weight())

  nearest = scene.nearest_balloon() else return :free
  if scene.grip() < scene.weight() {
    if hold is :hanging(balloon) {
      scene.slip_off(balloon)
      events.push(:slipped)
    }

    return :free
  }

  if hold is :pushing_off(balloon, since) and balloon == nearest and now - since < longest_push {
    return hold
  }

  if hold.balloon() != nearest { events.push(:caught) }
  :hanging(nearest)
}

// Once she's up, she strolls to the middle of the wardrobe by herself.
fn toward_cushion(scene: Scene) -> Steer {
  ahead = scene.room.wardrobe.middle() - scene.cat.feet.x - scene.cat.velocity.x * 0.1
  if ahead > 8.0 { :right } else if ahead < -8.0 { :left } else { :straight }
}

// A cat never hangs from nothing: she needs a balloon, and at least a third of a full charge.
pub proof fn no_hold_without_static(game: Game) {
  claim if game.hold is not :free { game.scene.charge >= 4000 and game.scene.balloons.size > 0 }
}

// Foam really does smother her: with 38 pieces on, no charge is enough.
pub proof fn no_hold_when_smothered(game: Game) {
  claim if game.scene.foam.worn() >= 38 { game.hold is :free }
}
