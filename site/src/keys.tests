// A key repeats for as long as it's down. A press has to count on the screen where it began, and on
// no other.
import test_tabs { BrowserTab, css, wait }
import ./rules/evening { Evening }
import ./support/player {
  hold_space, is_basket_at, open_page, pour_out, pour_until_choice, text_of,
}

with test_tabs

// Each of these presses a button, closes or scrolls a dialog, or is a shortcut.
fn every_key() -> Str { each("space", "escape", "enter", "p", "m", "down") }

// The window is so low that the result can scroll, which would move its buttons.
fn expect_ignored(tab: BrowserTab, key: Str) {
  wait(500ms)
  (shown, places) = (tab.screen(), tab.bounding_boxes(css("button")))
  for _ in 0..3 {
    tab.key_repeat(key)
    wait(250ms)
  }

  tab.key_up(key)
  expect tab.screen() == shown and tab.bounding_boxes(css("button")) == places
}

fn hold_and_pause(tab: BrowserTab, key: Str) {
  tab.key_down(key)
  if not tab.is_visible("Carry on") { tab.click("Pause and help") }
}

test "a key that's still down does nothing to the pause menu" {
  set_time_limit(120s)
  (tab, key) = (open_page(), every_key())
  tab.focus("Pause and help")
  hold_and_pause(tab, key)
  expect_ignored(tab, key)
}

test "a key that's still down does nothing to the first screen" {
  set_time_limit(120s)
  (tab, key) = (open_page(), every_key())
  hold_and_pause(tab, key)
  tab.click("All crops")
  expect_ignored(tab, key)
}

test "a key that's still down does nothing to the result" {
  set_time_limit(300s)
  (tab, key) = (open_page(), every_key())
  var twin = Evening(:wheat, 1)
  pour_out(tab, edit twin)
  wait(1s)
  hold_and_pause(tab, key)
  tab.click("Carry on")
  tab.click("Weigh it")
  expect_ignored(tab, key)
}

test "a key that's held on Weigh now does nothing to the result, which has the focus" {
  set_time_limit(120s)
  (tab, key) = (open_page(), each("enter", "space", "w"))
  hold_space(tab, 1s)
  tab.click("Pause and help")
  tab.focus("Weigh now")
  tab.key_down(key)
  tab.key_repeat(key)
  tab.key_up(key)
  wait(1s)
  expect tab.is_focused(css(".outcome h2"))
}

test "a held Up counts once" {
  set_time_limit(120s)
  tab = open_page()
  tab.press("down")
  wait(1s)
  expect is_basket_at(tab, "Low")
  tab.key_down("up")
  tab.key_repeat("up")
  wait(2s)
  expect is_basket_at(tab, "Middle")
}

fn press_for_long(tab: BrowserTab, button: Str, key: Str) {
  tab.focus(button)
  tab.key_down(key)
  tab.key_repeat(key)
  tab.key_up(key)
}

// Pause and Sound aren't here, since Space has to go on pouring while one of them has the focus.
test "Space and Enter each press the buttons of every screen" {
  set_time_limit(180s)
  (tab, key) = (open_page(), each("enter", "space"))
  var twin = Evening(:wheat, 1)
  pour_out(tab, edit twin)
  press_for_long(tab, "Pour again", key)
  expect text_of(tab, ".advice") == "Gathering the heap…"
  twin.pour_again()
  pour_out(tab, edit twin)
  press_for_long(tab, "Weigh it", key)
  press_for_long(tab, "Challenge a friend", key)
  expect tab.is_visible("Copied a link to this very wind.")

  for button in ["Play again", "Carry on", "Start over"] {
    press_for_long(tab, button, key)
    expect tab.count(css("dialog")) == 0
    tab.press("p")
  }

  press_for_long(tab, "All crops", key)
  press_for_long(tab, "Winnow rice", key)
  expect text_of(tab, "h1, .clock") == "Rice|1:15"
}

test "A does nothing while the choice is behind the pause menu" {
  set_time_limit(120s)
  tab = open_page()
  pour_until_choice(tab)
  for key in ["p", "a", "p"] { tab.press(key) }
  expect tab.count(css("dialog")) == 0 and tab.count(css(".choice")) == 1
  tab.press("a")
  expect text_of(tab, ".advice") == "Gathering the heap…"
}
