// The one law of static in the game. It bends the cat's jumps, draws the foam to her, and is her
// grip on a balloon.
import ./room { is_in_room }
import ./vector { Vector, distance }

// Each unit of charge holds up one gram, when a clean cat touches a balloon.
pub const full_charge = 12_000

// A gap this wide cuts the attraction to a quarter.
const quartering_gap = 70

// This many pieces of foam cut the attraction in half.
const halving_foam = 20

const cat_grams = 4000
const piece_grams = 5

pub type Charge = Int where 0 <= it <= full_charge

// These are more than any room has, and they keep the law's arithmetic from overflowing.
const widest_gap = 2000
pub const most_pieces = 1000

pub type Gap = Int where 0 <= it <= widest_gap
pub type Pieces = Int where 0 <= it <= most_pieces

// The distance between the edges of two round things, whose radii add up to `reach`.
pub fn gap_between(a: Vector, b: Vector, reach: F64) -> Gap {
  claim if reach >= 0.0 { measures(result, a, b, reach) }

  prove identical((a - b).length(), distance(a, b))
  prove if distance(a, b) <= 1500.0 and reach >= 0.0 { distance(a, b) - reach <= 1500.0 }
  ((a - b).length() - reach).to_int_clamped(0, widest_gap)
}

// The gap is the real one, in whole units. No two places in a room are as much as 1,500 apart.
pub spec fn measures(gap: Int, a: Vector, b: Vector, reach: F64) -> Bool {
  if distance(a, b) <= 1500.0 { is_rounded_down(gap, max(distance(a, b) - reach, 0.0)) }
}

spec fn is_rounded_down(gap: Int, exact: F64) -> Bool { F64(gap) <= exact < F64(gap + 1) }

// A force in grams. It's an exact fraction, so that rounding can't hide a small change.
pub type Attraction { pub readonly numerator: Int, pub readonly denominator: Int }
  claim @numerator >= 0 and @denominator > 0

// `gap` is the distance from her fur to the other thing, and `foam` counts the pieces on her.
pub fn Attraction.new(charge: Charge, gap: Gap, foam: Pieces) -> Attraction {
  spread = quartering_gap + gap
  Attraction {
    numerator: charge * quartering_gap * quartering_gap * halving_foam,
    denominator: spread * spread * (halving_foam + foam),
  }
}

pub fn Attraction.whole_grams(self) -> Int { @numerator / @denominator }

pub fn Attraction.grams(self) -> F64 { F64(@numerator) / F64(@denominator) }

// The cat's weight in grams, with this many pieces of foam on her.
pub fn weight_with(foam: Pieces) -> Int { cat_grams + piece_grams * foam }

pub spec fn is_weaker(a: Attraction, b: Attraction) -> Bool {
  a.numerator * b.denominator < b.numerator * a.denominator
}

pub proof fn weakens_with_distance(charge: Charge, near: Gap, far: Gap, foam: Pieces) {
  require charge > 0 and near < far
  claim is_weaker(Attraction(charge, far, foam), Attraction(charge, near, foam))
}

// The same holds of places, right across the room. Further off is never stronger, and once she
// isn't touching, a unit further off is weaker. The extra thousandth allows for rounding.
pub proof fn weakens_across_the_room(
  cat: Vector,
  near: Vector,
  far: Vector,
  reach: F64,
  charge: Charge,
  foam: Pieces,
) {
  require is_in_room(cat) and is_in_room(near) and is_in_room(far) and 0.0 <= reach <= 1000.0

  spec near_gap = gap_between(cat, near, reach)
  spec far_gap = gap_between(cat, far, reach)
  claim if distance(cat, far) >= distance(cat, near) {
    not is_weaker(Attraction(charge, near_gap, foam), Attraction(charge, far_gap, foam))
  }

  claim if charge > 0 and distance(cat, far) >= max(distance(cat, near), reach) + 1.001 {
    is_weaker(Attraction(charge, far_gap, foam), Attraction(charge, near_gap, foam))
  }

  // Both are within the room's diagonal, so both gaps are real ones.
  prove 0.0 <= distance(cat, near) <= 1500.0 and 0.0 <= distance(cat, far) <= 1500.0
  gaps_keep_order(distance(cat, near), distance(cat, far), reach, near_gap, far_gap)
  if charge > 0 and near_gap < far_gap { weakens_with_distance(charge, near_gap, far_gap, foam) }
}

proof fn gaps_keep_order(near: F64, far: F64, reach: F64, near_gap: Gap, far_gap: Gap) {
  require 0.0 <= near <= 1500.0 and 0.0 <= far <= 1500.0 and 0.0 <= reach <= 1000.0
  require is_rounded_down(near_gap, max(near - reach, 0.0))
  require is_rounded_down(far_gap, max(far - reach, 0.0))
  claim if far >= near { near_gap <= far_gap }
  claim if far >= max(near, reach) + 1.001 { near_gap < far_gap }

  prove if far >= near { far - reach >= near - reach }
  prove if far >= near { max(far - reach, 0.0) >= max(near - reach, 0.0) }
  prove if far >= near { F64(near_gap) < F64(far_gap + 1) }
  prove if far >= max(near, reach) + 1.001 { far - reach >= max(near - reach, 0.0) + 1.0005 }
  prove if far >= max(near, reach) + 1.001 { F64(near_gap) + 1.0 < F64(far_gap + 1) }
}

pub proof fn weakens_with_foam(charge: Charge, gap: Gap, less: Pieces, more: Pieces) {
  require charge > 0 and less < more
  claim is_weaker(Attraction(charge, gap, more), Attraction(charge, gap, less))
}

// Rounding to whole grams never makes the weaker of two attractions look like the stronger.
pub proof fn rounding_keeps_order(a: Attraction, b: Attraction) {
  require is_weaker(a, b)
  claim a.whole_grams() <= b.whole_grams()

  grams = a.whole_grams()
  prove grams * a.denominator * b.denominator <= a.numerator * b.denominator

  // So `b` is worth at least that many grams too.
  prove grams * b.denominator < b.numerator
}

pub proof fn grams_never_grow(charge: Charge, near: Gap, far: Gap, foam: Pieces) {
  require near <= far
  claim Attraction(charge, far, foam).whole_grams() <= Attraction(charge, near, foam).whole_grams()

  if charge > 0 and near < far { weakens_with_distance(charge, near, far, foam) }
}

// Rounding never drops a cat whom the exact force would hold, or holds one whom it wouldn't.
pub proof fn rounding_never_decides(grip: Attraction, weight: Size) {
  claim (grip.whole_grams() < weight) == (grip.numerator < weight * grip.denominator)
}

pub proof fn nothing_without_charge(gap: Gap, foam: Pieces) {
  claim Attraction(0, gap, foam).numerator == 0
}
