// A balloon bobs about its mooring, and gives way when a cat lands on it.
import math { tau }
import ./room { Mooring, tick }
import ./vector { Vector }

pub const balloon_radius = 40.0

const stiffness = 14.0
const damping = 3.2

pub data Balloon { mooring: Mooring, center: Vector, velocity: Vector = Vector {} }

pub fn Balloon.new(mooring: Mooring) -> Balloon { Balloon { mooring, center: mooring.home } }

// `tug` is how far a cat is dragging it from where it would float.
pub fn Balloon.float(edit self, seconds: F64, tug: Vector) {
  stretch = resting_place(@mooring, seconds) + tug - @center
  @velocity += (stretch * stiffness - @velocity * damping) * tick
  @center += @velocity * tick
}

fn resting_place(mooring: Mooring, seconds: F64) -> Vector {
  drifted = (1.0 - (tau * seconds / mooring.period).cos()) / 2.0
  phase = seconds + mooring.home.x
  mooring.home + mooring.drift * drifted + Vector((phase * 0.9).sin(), (phase * 1.4).sin()) * 4.0
}
