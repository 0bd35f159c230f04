// Her weight and her grip as the gauge shows them, in tenths of a kilogram. Nothing in the game
// depends on these.
import ./attraction { Attraction }

const grams_per_tenth = 100

// It's rounded up. If 4,005 g read 4.0, a grip of 4,004 g would have to read 3.9: too far off.
pub fn weight_reading(weight: Int) -> Int {
  claim weight <= 100 * result < weight + 100

  weight.ceil_div(grams_per_tenth)
}

// The nearest tenth that's on the same side of her weight as the grip itself.
pub fn grip_reading(grip: Int, weight: Int) -> Int {
  require grip >= 0 and weight > 0

  // It reads below her weight exactly when it is, both her weight as shown and the true one.
  claim (result < weight_reading(weight)) == (grip < weight)
  claim (100 * result < weight) == (grip < weight)

  claim result >= 0 and grip - 100 < 100 * result < grip + 100
  claim if grip == 0 { result == 0 }

  nearest = (grip + grams_per_tenth / 2) / grams_per_tenth
  least_that_holds = weight_reading(weight)
  if grip < weight { min(nearest, least_that_holds - 1) } else { max(nearest, least_that_holds) }
}

// The fraction of a gram that a grip leaves out never takes its reading as far as 0.1 kg off.
pub proof fn reads_near_the_exact_pull(pull: Attraction, weight: Int) {
  require weight > 0

  spec shown = 100 * grip_reading(pull.whole_grams(), weight)
  claim (shown - 100) * pull.denominator < pull.numerator < (shown + 100) * pull.denominator
}

pub proof fn weaker_never_reads_higher(weaker: Int, stronger: Int, weight: Int) {
  require 0 <= weaker <= stronger and weight > 0
  claim grip_reading(weaker, weight) <= grip_reading(stronger, weight)
}
