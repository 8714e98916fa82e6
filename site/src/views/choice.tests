import test_tabs { BrowserTab, becomes_true, css, wait }
import ../rules/evening { Evening }
import ../support/picture { reach_of_basket }
import ../support/player {
  first_wind, open_on_touch_screen, open_page, pour_out, pour_until_choice, shown_counts, text_of,
  wheat_77,
}
import ../support/windows { expect_tidy, low_windows, whole_window }

with test_tabs

test "Space presses Weigh it, for someone who has tabbed there" {
  set_time_limit(120s)
  tab = open_page()
  var twin = Evening(:wheat, 1)
  pour_out(tab, edit twin)

  // Until then, someone who's still tapping Space chooses nothing.
  tab.press("space")
  expect tab.count(css(".choice")) == 1
  tab.press("tab")
  tab.press("tab")
  expect tab.is_focused("Weigh it")
  tab.press("space")
  expect tab.count(css(".outcome")) == 1
}

test "the choice ignores clicks in its first second, after each pass" {
  set_time_limit(120s)
  tab = open_page(address: wheat_77)
  pour_until_choice(tab)
  tab.click("Weigh it")
  expect text_of(tab, ".pass, .choice strong") == "Pass 1|69"
  tab.click("Pour again")
  expect text_of(tab, ".pass, .choice strong") == "Pass 1|69"
  wait(1500ms)
  tab.click("Pour again")
  expect text_of(tab, ".advice") == "Gathering the heap…"

  pour_until_choice(tab)
  wait(500ms)
  tab.click("Weigh it")
  expect text_of(tab, ".pass") == "Pass 2" and tab.count(css(".choice")) == 1
}

test "a finger that lands on Weigh it too soon does nothing, however late it's lifted" {
  set_time_limit(120s)
  tab = open_on_touch_screen(wheat_77, 390, 800)
  pour_until_choice(tab)
  wait(500ms)
  tab.finger_down("Weigh it", 20.0, 20.0)
  wait(2500ms)
  tab.finger_up()
  expect text_of(tab, ".choice strong") == "69"
  tab.tap("Weigh it")
  expect text_of(tab, ".score") == "69"
}

test "the choice stays up behind the pause menu, and has no new first second after it" {
  set_time_limit(120s)
  tab = open_page(address: wheat_77)
  pour_until_choice(tab)
  wait(1s)
  tab.press("p")
  tab.press("p")
  tab.click("Weigh it")
  expect text_of(tab, ".score") == "69"
}

test "on a small phone on its side, the choice and the counts are in view, and a finger pours again" {
  set_time_limit(120s)
  (width, height) = each(low_windows)
  tab = open_on_touch_screen(wheat_77, width, height)
  tab.finger_down(css("canvas"), 300.0, 130.0)
  expect becomes_true(20s, () => tab.count(css(".choice")) == 1)
  tab.finger_up()
  expect tab.has_text(css(".choice"), "This heap would score 69.")
  wait(2s)
  parts = tab.bounding_boxes(css(".choice p, .choice button, .ledger"))
  expect_tidy(parts + [reach_of_basket(tab)], whole_window(width, height))

  tab.tap("Pour again")
  wait(4s)
  expect text_of(tab, ".pass") == "Pass 2" and shown_counts(tab)[..2] == [1399, 275]
}

test "a second finger presses the choice's buttons, by the same rule, while the first is still down" {
  set_time_limit(120s)
  (tab, button) = (open_on_touch_screen(first_wind, 480, 320), each("Pour again", "Weigh it"))
  tab.finger_down(css("canvas"), 300.0, 170.0)
  expect becomes_true(20s, () => tab.count(css(".choice")) == 1)
  for (held_for, choices_left) in [(250ms, 1), (2s, 1), (250ms, 0)] {
    tab.finger_down(button, 20.0, 20.0, finger: 2)
    wait(held_for)
    tab.finger_up(finger: 2)
    expect tab.count(css(".choice")) == choices_left
  }

  tab.finger_up()
  expect tab.count(css(".outcome")) == if button == "Weigh it" { 1 } else { 0 }
}

fn wait_for_clock(tab: BrowserTab, time: Str) {
  expect becomes_true(80s, () => text_of(tab, ".clock") == time)
}

test "as the choice waits, the clock changes color, Pour again runs out, and the sun sets" {
  set_time_limit(180s)
  tab = open_page(address: wheat_77, width: 320, height: 240)
  pour_until_choice(tab)
  wait_for_clock(tab, "0:13")
  expect tab.count(css(".clock.late")) == 0
  wait_for_clock(tab, "0:12")
  expect tab.count(css(".clock.late")) == 1

  wait_for_clock(tab, "0:05")
  expect tab.is_enabled("Pour again")
  wait_for_clock(tab, "0:04")
  expect tab.is_disabled("Pour again")
  tab.press("a")
  expect text_of(tab, ".choice p")
    == "This heap would score 69. There's no light left for another pass."

  expect becomes_true(5s, () => tab.count(css(".outcome")) == 1)
  expect text_of(tab, ".score") == "69" and tab.count(css(".unpoured")) == 0
}
