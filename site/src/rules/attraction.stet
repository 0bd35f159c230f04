// The one law of static in the game. It bends the cat's jumps, draws the foam to her, and is her
// grip on a balloon.
import ./vector { Vector }

// Each unit of charge holds up one gram, when a clean cat touches a balloon.
pub const full_charge = 12_000

// A gap this wide cuts the attraction to a quarter.
const quartering_gap = 70

// This many pieces of foam cut the attraction in half.
const halving_foam = 20

const cat_grams = 4000
const piece_grams = 5

pub type Charge = Int where 0 <= it <= full_charge

// These are more than any room has, and they keep the law's arithmetic from overflowing.
const widest_gap = 2000
pub const most_pieces = 1000

pub type Gap = Int where 0 <= it <= widest_gap
pub type Pieces = Int where 0 <= it <= most_pieces

// The distance between the edges of two round things, whose radii add up to `reach`.
pub fn gap_between(a: Vector, b: Vector, reach: F64) -> Gap {
  ((a - b).length() - reach).to_int_clamped(0, widest_gap)
}

// A force in grams. It's an exact fraction, so that rounding can't hide a small change.
pub type Attraction { numerator: Int, denominator: Int }
  claim @numerator >= 0 and @denominator > 0

// `gap` is the distance from her fur to the other thing, and `foam` counts the pieces on her.
pub fn Attraction.new(charge: Charge, gap: Gap, foam: Pieces) -> Attraction {
  spread = quartering_gap + gap
  Attraction {
    numerator: charge * quartering_gap * quartering_gap * halving_foam,
    denominator: spread * spread * (halving_foam + foam),
  }
}

pub fn Attraction.whole_grams(self) -> Int { @numerator / @denominator }

pub fn Attraction.grams(self) -> F64 { F64(@numerator) / F64(@denominator) }

// The cat's weight in grams, with this many pieces of foam on her.
pub fn weight_with(foam: Pieces) -> Int { cat_grams + piece_grams * foam }

spec fn is_weaker(a: Attraction, b: Attraction) -> Bool {
  a.numerator * b.denominator < b.numerator * a.denominator
}

pub proof fn weakens_with_distance(charge: Charge, near: Gap, far: Gap, foam: Pieces) {
  require charge > 0 and near < far
  claim is_weaker(Attraction(charge, far, foam), Attraction(charge, near, foam))
}

pub proof fn weakens_with_foam(charge: Charge, gap: Gap, less: Pieces, more: Pieces) {
  require charge > 0 and less < more
  claim is_weaker(Attraction(charge, gap, more), Attraction(charge, gap, less))
}

// Rounding to whole grams never makes the weaker of two attractions look like the stronger.
pub proof fn rounding_keeps_order(a: Attraction, b: Attraction) {
  require is_weaker(a, b)
  claim a.whole_grams() <= b.whole_grams()

  grams = a.whole_grams()
  prove grams * a.denominator <= a.numerator
  prove grams * a.denominator * b.denominator <= a.numerator * b.denominator
  prove grams * b.denominator < b.numerator
}

// Nor does rounding ever drop a cat whom the exact force would hold, or hold one whom it wouldn't.
pub proof fn rounding_never_decides(grip: Attraction, weight: Size) {
  claim (grip.whole_grams() < weight) == (grip.numerator < weight * grip.denominator)
}

pub proof fn nothing_without_charge(gap: Gap, foam: Pieces) {
  claim Attraction(0, gap, foam).numerator == 0
}
