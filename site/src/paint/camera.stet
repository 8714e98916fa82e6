// Fits the field to the window. Everything is painted in meters, with y upward, and with the ground
// under the basket's lip at (0, 0).

// The height at which the ground would vanish, if the hills weren't in the way.
const horizon = 1.7

// At least this much of the world is always in view.
const least_width = 4.9
const least_height = 4.5

// The top of the basket at High, fully tipped.
const highest_reach = 3.2

pub data Camera { pixels_per_meter: F64, left: F64, right: F64, bottom: F64, top: F64 }

// More of the view is upwind than downwind, since that's where the gusts come from. The basket
// stays below the top `headroom` pixels, unless that would leave too little to see.
pub fn Camera.new(width: F64, height: F64, headroom: F64 = 0.0) -> Camera {
  room = max(0.73 * height - headroom, 0.2 * height)
  scale = min(min(width / least_width, height / least_height), room / highest_reach)
  (wide, tall) = (width / scale, height / scale)
  Camera {
    pixels_per_meter: scale,
    left: -0.6 * wide,
    right: 0.4 * wide,
    bottom: -0.27 * tall,
    top: 0.73 * tall,
  }
}

// The pixels that the panels take at the top of a narrow, upright window. In any other, hud.css
// keeps them beside the basket.
pub fn headroom_in(width: Int, height: Int) -> F64 {
  if width > 700 or width > height {
    0.0
  } else if width < 360 or height < 660 {
    245.0
  } else {
    280.0
  }
}

pub fn Camera.width(self) -> F64 { @right - @left }

pub fn Camera.height(self) -> F64 { @top - @bottom }

// Depth is given as nearness, which is how much larger a thing looks than it would by the basket.
// This is the height in the picture of the ground at that nearness.
pub fn ground_at(nearness: F64) -> F64 { horizon * (1.0 - nearness) }
