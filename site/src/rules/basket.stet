// The basket tips further for as long as it's held, and the stream thickens as it does. So one long
// hold pours thickly, and short ones pour thinly.
import ./flight { tick_seconds }
import ./span { span }

const seconds_to_tip = 3.0
const seconds_to_level = 0.7

// From the first trickle to the thickest stream.
const grains_per_tick = span(1.4, 5.5)

pub type Basket {
  // This runs from 0 for level to 1 for as far as it goes.
  pub readonly tilt: F64 = 0.0,
  // The part of a grain that's due, and hasn't yet fallen.
  owed: F64 = 0.0,
}
  claim 0.0 <= @tilt <= 1.0
  // It stays between 0 and 1, and the rest is room for the prover's worst case of rounding.
  claim -0.001 <= @owed <= 1.001

pub fn Basket.new() -> Basket { Basket {} }

// Returns how many grains slide out in this tick.
pub fn Basket.tick(edit self, is_held: Bool) -> Size {
  claim if not is_held { result == 0 }
  claim if is_held { result >= 1 }

  if not is_held {
    @tilt = max(@tilt - tick_seconds / seconds_to_level, 0.0)
    return 0
  }

  @tilt = min(@tilt + tick_seconds / seconds_to_tip, 1.0)
  @owed += grains_per_tick.at(@tilt * @tilt)
  count = @owed.floor().to_int_clamped(0, 100)
  @owed -= F64(count)
  count
}
