// A balloon bobs about its mooring, and gives way when a cat lands on it.
import math { tau }
import ./room { Mooring, is_in_room, kept_in_room, tick }
import ./vector { Vector }

pub const balloon_radius = 40.0

const stiffness = 14.0
const damping = 3.2

pub data Balloon { mooring: Mooring, center: Vector, velocity: Vector = Vector {} }

pub fn Balloon.new(mooring: Mooring) -> Balloon { Balloon { mooring, center: mooring.home } }

// `tug` is how far a cat is dragging it from where it would float.
pub fn Balloon.float(edit self, seconds: F64, tug: Vector) {
  claim is_in_room(@center)

  stretch = resting_place(@mooring, seconds) + tug - @center
  @velocity += (stretch * stiffness - @velocity * damping) * tick

  // A quick drift overshoots, and a cat knocks it about, so it may bump into a wall.
  wanted = @center + @velocity * tick
  @center = kept_in_room(wanted, balloon_radius)
  if @center.x != wanted.x { @velocity.x = 0.0 }
  if @center.y != wanted.y { @velocity.y = 0.0 }
}

fn resting_place(mooring: Mooring, seconds: F64) -> Vector {
  drifted = (1.0 - (tau * seconds / mooring.period).cos()) / 2.0
  phase = seconds + mooring.home.x
  mooring.home + mooring.drift * drifted + Vector((phase * 0.9).sin(), (phase * 1.4).sin()) * 4.0
}
