import test_tabs { BrowserTab, wait }
import ../support/picture { color_at, open_field }
import ../support/player { wheat_77 }

with test_tabs

// Her skirt is the only thing in the picture that's a dark teal.
fn is_skirt_at(tab: BrowserTab, x: F64, y: F64) -> Bool {
  pixel = color_at(tab, x, y)
  pixel.r < 40 and pixel.b > pixel.g > 55
}

test "she climbs to raise the basket, and steps down to lower it" {
  set_time_limit(120s)
  (keys, expected) =
    each(("m", [false, true, false]), ("up", [false, false, true]), ("down", [true, false, false]))
  tab = open_field(address: wheat_77)
  tab.press(keys)
  wait(1s)
  expect [(-1.0, 0.4), (-0.75, 1.0), (-0.75, 1.7)].map(((x, y)) => is_skirt_at(tab, x, y))
    == expected
}
