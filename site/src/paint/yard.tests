import test_tabs { wait }
import ../support/picture { color_at, open_field }

with test_tabs

test "the mat is painted over just the ground that counts as the mat" {
  set_time_limit(120s)
  tab = open_field()
  wait(250ms)
  is_blue = [-0.42, -0.385, 0.5, 1.385, 1.42].map(x => {
    pixel = color_at(tab, x, 0.0)
    pixel.b > pixel.r
  })

  expect is_blue == [false, true, true, true, false]
}
