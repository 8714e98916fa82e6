// A key repeats for as long as it's down. These tests change the screen under a key that's down,
// and expect the new screen to wait for a press of its own.
import test_tabs { BrowserTab, css, wait }
import ./player { open_page, pour_out }
import ./rules/evening { Evening }

with test_tabs

// Each of these presses a button, closes a dialog or is a shortcut.
fn every_key() -> Str { each("space", "escape", "enter", "p", "m") }

// The window is so low that the result can scroll, which would move its buttons.
fn expect_ignored(tab: BrowserTab, key: Str) {
  wait(500ms)
  (shown, places) = (tab.screen(), tab.bounding_boxes(css("button")))
  for _ in 0..3 {
    tab.key_repeat(key)
    wait(250ms)
  }

  tab.key_up(key)
  expect tab.screen() == shown and tab.bounding_boxes(css("button")) == places
}

fn hold_and_pause(tab: BrowserTab, key: Str) {
  tab.key_down(key)
  if not tab.is_visible("Carry on") { tab.click("Pause and help") }
}

test "a key that's still down does nothing to the pause menu" {
  set_time_limit(120s)
  (tab, key) = (open_page(), every_key())
  tab.focus("Pause and help")
  hold_and_pause(tab, key)
  expect_ignored(tab, key)
}

test "a key that's still down does nothing to the first screen" {
  set_time_limit(120s)
  (tab, key) = (open_page(), every_key())
  hold_and_pause(tab, key)
  tab.click("All crops")
  expect_ignored(tab, key)
}

test "a key that's still down does nothing to the result" {
  set_time_limit(180s)
  (tab, key) = (open_page(), every_key())
  var twin = Evening(:wheat, 1)
  pour_out(tab, edit twin)
  hold_and_pause(tab, key)
  tab.click("Carry on")
  tab.click("Weigh it")
  expect_ignored(tab, key)
}
