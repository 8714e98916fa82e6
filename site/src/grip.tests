import test_tabs { becomes_true, css, wait }
import ./support/player { does_pour, first_wind, in_basket, open_on_touch_screen, open_page }

with test_tabs

test "the basket pours for as long as Space is held" {
  set_time_limit(120s)
  tab = open_page()
  expect not does_pour(tab, () => wait(500ms))
  tab.key_down("space")
  tab.key_repeat("space")
  expect does_pour(tab, () => wait(500ms))
  tab.key_up("space")
  expect not does_pour(tab, () => wait(500ms))
}

test "a press on the gauge pours too, and it stops when both the mouse and the key let go" {
  set_time_limit(120s)
  tab = open_page()
  gauge = tab.bounding_box(css(".gauge"))
  tab.point_at(css("canvas"), gauge.x + 50.0, gauge.y + 30.0)
  tab.pointer_down()
  expect does_pour(tab, () => wait(500ms))
  tab.key_down("space")
  tab.pointer_up()
  expect does_pour(tab, () => wait(500ms))
  tab.key_up("space")
  expect not does_pour(tab, () => wait(500ms))
}

test "it pours until the last finger lifts, or the browser takes the touch away" {
  set_time_limit(120s)
  tab = open_on_touch_screen(first_wind, 480, 320)
  tab.finger_down(css("canvas"), 100.0, 150.0)
  tab.finger_down(css("canvas"), 200.0, 150.0, finger: 2)
  tab.finger_up()
  expect does_pour(tab, () => wait(500ms))
  tab.cancel_touch()
  expect not does_pour(tab, () => wait(500ms))
}

test "a hold that outlasts one evening doesn't pour in the next" {
  set_time_limit(120s)
  tab = open_page()
  tab.key_down("space")
  expect becomes_true(20s, () => tab.is_visible("Weigh it"))
  wait(1s)
  tab.click("Weigh it")
  wait(1s)
  tab.click("Play again")
  expect not does_pour(tab, () => wait(500ms)) and in_basket(tab) == 2400
}

test "a mouse that strays onto a button stops pouring as it lifts, and doesn't press it" {
  set_time_limit(120s)
  tab = open_page()
  tab.point_at(css("canvas"), 100.0, 170.0)
  tab.pointer_down()
  tab.point_at("Pause and help", 22.0, 22.0)
  expect does_pour(tab, () => wait(500ms))
  tab.pointer_up()
  expect not does_pour(tab, () => wait(500ms)) and tab.count(css("dialog")) == 0
}
