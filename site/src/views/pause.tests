import test_tabs { css, role, wait }
import ../support/player {
  does_pour, first_wind, hold_space, in_basket, open_on_touch_screen, open_page, shown_counts,
  text_of, wheat_77,
}

with test_tabs

test "a pause stops the sun and the grain, and lets go of the basket" {
  set_time_limit(120s)
  tab = open_page()
  tab.key_down("space")
  wait(2s)
  tab.press("p")
  counts = shown_counts(tab)
  wait(3s)
  expect tab.is_visible("Carry on") and shown_counts(tab) == counts and counts[2] > 0
  expect text_of(tab, ".clock") == "1:18"
  tab.press(each("p", "escape", "enter"))
  wait(2s)
  expect text_of(tab, ".clock") == "1:16" and in_basket(tab) == counts[0] + counts[1]
}

test "Space pours after the pause button has been used, and doesn't press it again" {
  set_time_limit(120s)
  tab = open_page()
  tab.click("Pause and help")
  tab.click("Carry on")
  hold_space(tab, 1s)
  expect in_basket(tab) < 2400 and not tab.is_visible("Carry on")
}

test "leaving the tab in the middle of a pour pauses it" {
  set_time_limit(120s)
  tab = open_page()
  tab.key_down("space")
  wait(1s)
  tab.hide()
  wait(30s)
  tab.show()
  left = in_basket(tab)
  tab.click("Carry on")
  wait(1s)
  expect text_of(tab, ".clock") == "1:18" and in_basket(tab) == left
}

test "an evening can be started over, or given up without a score" {
  set_time_limit(120s)
  tab = open_page()
  hold_space(tab, 1s)
  tab.press("escape")
  tab.click("Start over")
  expect in_basket(tab) == 2400 and text_of(tab, ".clock") == "1:20"
  tab.press("p")
  tab.click("All crops")
  expect tab.count(css(".crop")) == 5 and tab.count(css(".crop .score")) == 0
}

test "the pause menu explains the heights, and names a color only for Middle in the usual wind" {
  set_time_limit(120s)
  (weather, names_color) = each(("usual", true), ("shifting", false))
  tab = open_page(address: "/?crop=millet&wind=1&weather={weather}")
  tab.press("p")
  expect tab.has_text(css("dialog"), "Go High in light air and Low in a hard wind.")
  expect tab.has_text(css("dialog"), "At Middle, pour millet in lime.") == names_color
}

test "the pause menu explains how to stop early" {
  set_time_limit(120s)
  tab = open_page()
  tab.press("p")
  expect tab.has_text(css("dialog"), "until sunset, you can weigh with W or from this menu.")
}

test "a long press of Escape leaves the game paused" {
  set_time_limit(120s)
  tab = open_page()
  tab.key_down("escape")
  tab.key_repeat("escape")
  tab.key_up("escape")
  expect tab.is_visible("Carry on")
}

test "letting go of Space after clicking Pause leaves the game paused" {
  set_time_limit(120s)
  tab = open_page()
  tab.key_down("space")
  wait(1s)
  tab.click("Pause and help")
  tab.key_repeat("space")
  tab.key_up("space")
  expect tab.is_visible("Carry on")
}

test "the pause menu takes a click at once" {
  set_time_limit(120s)
  tab = open_page()
  tab.key_down("space")
  wait(1s)
  tab.press("p")
  tab.click("Carry on")
  wait(1s)
  expect tab.count(css("dialog")) == 0 and text_of(tab, ".clock") == "1:18"
}

test "while one finger pours, another can switch the sound and pause" {
  set_time_limit(120s)
  tab = open_on_touch_screen(wheat_77, 390, 750)
  tab.finger_down(css("canvas"), 100.0, 400.0)
  wait(1s)
  tab.finger_down("Sound", 22.0, 22.0, finger: 2)
  tab.finger_up(finger: 2)
  expect tab.attribute("Sound", "aria-pressed") == "false"
  expect does_pour(tab, () => wait(500ms))

  tab.finger_down("Pause and help", 22.0, 22.0, finger: 2)
  tab.finger_up(finger: 2)
  expect tab.is_visible("Carry on")
  (clock, left) = (text_of(tab, ".clock"), in_basket(tab))
  tab.finger_up()
  wait(2s)
  expect tab.is_visible("Carry on") and text_of(tab, ".clock") == clock and in_basket(tab) == left
  tab.tap("Carry on")
  wait(1s)
  expect not tab.is_visible("Carry on") and in_basket(tab) == left
}

test "one press of Escape pauses while a tooltip shows, and the next carries on" {
  set_time_limit(120s)
  tab = open_page(address: wheat_77, width: 1280, height: 720)
  hold_space(tab, 1s)
  tab.hover("Sound")
  wait(500ms)
  expect tab.is_visible(role(:tooltip))
  tab.press("escape")
  expect tab.is_visible("Carry on")
  wait(500ms)
  tab.press("escape")
  expect not tab.is_visible("Carry on")
}

test "a finger that slides off the pause button doesn't pause, and a tap beside the menu carries on" {
  set_time_limit(120s)
  tab = open_on_touch_screen(first_wind, 480, 320)
  tab.finger_down("Pause and help", 22.0, 22.0)
  tab.finger_move(css("canvas"), 200.0, 170.0)
  tab.finger_up()
  expect not tab.is_visible("Carry on")
  tab.tap("Pause and help")
  expect tab.is_visible("Carry on")
  tab.finger_down(css("dialog"), -25.0, 100.0)
  tab.finger_up()
  expect not tab.is_visible("Carry on")
}

test "leaving the tab before the first pour brings up no menu, and costs no daylight" {
  set_time_limit(120s)
  tab = open_page(address: wheat_77)
  tab.hide()
  wait(30s)
  tab.show()
  wait(1s)
  expect tab.count(css("dialog")) == 0 and text_of(tab, ".clock") == "1:20"
}
