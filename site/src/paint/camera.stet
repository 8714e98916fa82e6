// Fits the field to the window. Everything is painted in meters, with y upward, and with the ground
// under the basket's lip at (0, 0).
import ../layout { ground_down, highest_reach, least_height, least_width, lip_across }

// The height at which the ground would vanish, if the hills weren't in the way.
const horizon = 1.7

pub data Camera { pixels_per_meter: F64, left: F64, right: F64, bottom: F64, top: F64 }

// More of the view is upwind than downwind, since that's where the gusts come from. The basket
// stays below the top `headroom` pixels, unless that would leave too little to see.
pub fn Camera.new(width: F64, height: F64, headroom: F64 = 0.0) -> Camera {
  room = max(ground_down * height - headroom, 0.2 * height)
  scale = min(min(width / least_width, height / least_height), room / highest_reach)
  (wide, tall) = (width / scale, height / scale)
  Camera {
    pixels_per_meter: scale,
    left: -lip_across * wide,
    right: (1.0 - lip_across) * wide,
    bottom: -(1.0 - ground_down) * tall,
    top: ground_down * tall,
  }
}

pub fn Camera.width(self) -> F64 { @right - @left }

pub fn Camera.height(self) -> F64 { @top - @bottom }

// Depth is given as nearness, which is how much larger a thing looks than it would by the basket.
// This is the height in the picture of the ground at that nearness.
pub fn ground_at(nearness: F64) -> F64 { horizon * (1.0 - nearness) }
