// The figures that the picture and the style sheets have to agree on, to keep the panels clear of
// the basket.

// paint/camera.stet places the field by these, and views/hud.stet hands them to hud.css as
// variables, so both follow a change.

// How far across the window the basket's lip is, and how far down it the ground under the lip.
pub const lip_across = 0.6
pub const ground_down = 0.73

// At least this many meters of the world are always in view.
pub const least_width = 4.9
pub const least_height = 4.5

// The top of the basket at High, fully tipped, in meters.
pub const highest_reach = 3.2

// How deep the panels are, in rem, where they span the top of the window.
pub const panels_depth = 17.5

// These are the limits between the shapes of window, in pixels. A media query can't read a
// variable, so the style sheets spell them out. After a change here, layout.tests names each sheet
// that has to follow. test/layout.mjs should try the sizes on either side of each.

// In a narrow window that's upright, the panels span the top. In any other, they're beside the
// basket.
const narrow_width = 700

// The text is smaller in a window that's very narrow, or that's both narrow and short.
const very_narrow_width = 359
const short_height = 659
const usual_rem = 16.0
const small_rem = 14.0

// In a low window the text is smaller still, and in a very low one the panels close up. The picture
// doesn't go by these two, but several sheets share them.
pub const low_height = 500
pub const very_low_height = 289

// The pixels that the panels take above the basket.
pub fn headroom_in(width: Int, height: Int) -> F64 {
  is_upright = width <= narrow_width and width <= height
  if not is_upright { return 0.0 }
  has_small_text = width <= very_narrow_width or height <= short_height
  panels_depth * if has_small_text { small_rem } else { usual_rem }
}
