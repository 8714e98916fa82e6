// The choice and the result come up unasked, under a hand that may still be pouring. A press by
// mouse or finger counts there if it begins after their first second, and not otherwise.
import test_tabs { BoundingBox, BrowserTab, css, wait }
import ../support/player {
  Device, come_up, first_wind, go_down, open_page, pour_until_choice, text_of,
}

with test_tabs

type Panel = choice | outcome

fn open_phone() -> BrowserTab { open_page(width: 320, height: 568) }

fn bring_up(tab: BrowserTab, panel: Panel) {
  pour_until_choice(tab)
  if panel == :outcome { tab.press("w") }
}

// This goes by the place and not by the button, which may not be there yet.
fn go_down_at(tab: BrowserTab, device: Device, place: BoundingBox) {
  front = css(if tab.count(css("dialog")) == 1 { "dialog" } else { "main" })
  corner = tab.bounding_box(front)
  (x, y) = (place.x + place.width / 2.0 - corner.x, place.y + place.height / 2.0 - corner.y)
  go_down(tab, device, front, x, y)
}

// A button that took the focus would be pressed by the next tap of Space.
fn state_of(tab: BrowserTab, panel: Panel) -> (Text, Int) {
  (text_of(tab, ".{panel.name}"), tab.count(css("button:focus")))
}

test "no button takes a press that began too soon, and each takes the next" {
  set_time_limit(480s)
  (panel, device) = (each(Panel.choice, Panel.outcome), each(Device.mouse, Device.finger))
  is_down_before = each(true, false)
  tab = open_phone()
  bring_up(tab, panel)
  wait(1s)
  for place in tab.bounding_boxes(css(".{panel.name} button")) {
    tab.visit(first_wind)
    if is_down_before { go_down_at(tab, device, place) }
    bring_up(tab, panel)
    untouched = state_of(tab, panel)
    wait(990ms)
    if not is_down_before { go_down_at(tab, device, place) }
    wait(20ms)
    come_up(tab, device)
    expect state_of(tab, panel) == untouched

    go_down_at(tab, device, place)
    come_up(tab, device)
    expect text_of(tab, ".{panel.name}") != untouched.0
  }
}

test "when a mouse and a finger are down at once, each press is judged by its own start" {
  set_time_limit(120s)
  (early, late) = each((Device.mouse, Device.finger), (Device.finger, Device.mouse))
  is_early_on_button = each(true, false)
  tab = open_phone()
  bring_up(tab, :choice)
  wait(500ms)
  (button, words) = (tab.bounding_box("Weigh it"), tab.bounding_box(css(".choice p")))
  go_down_at(tab, early, if is_early_on_button { button } else { words })
  wait(1s)
  go_down_at(tab, late, if is_early_on_button { words } else { button })
  come_up(tab, late)
  come_up(tab, early)
  expect tab.count(css(".outcome")) == if is_early_on_button { 0 } else { 1 }
}

test "a press that's too soon holds up neither the keyboard, the other buttons nor the sun" {
  set_time_limit(120s)
  (tab, key) = (open_phone(), each("enter", "space"))
  bring_up(tab, :choice)
  tab.click("Weigh it")
  tab.click("Sound")
  expect tab.attribute("Sound", "aria-pressed") == "false"
  tab.click("Pause and help")
  tab.click("Carry on")
  expect text_of(tab, ".clock") == "1:10"
  wait(750ms)
  expect text_of(tab, ".clock") == "1:09"

  tab.finger_down("Pour again", 20.0, 20.0)
  tab.press_in("Weigh it", key)
  tab.cancel_touch()
  tab.tap("All crops")
  tab.press_in("On to rice", key)
  expect text_of(tab, "h1") == "Rice"
}

test "the buttons are dimmed for just that second, and nothing moves when it ends" {
  set_time_limit(120s)
  (tab, panel) = (open_phone(), each(Panel.choice, Panel.outcome))
  tab.set_reduced_motion(each(false, true))
  bring_up(tab, panel)
  wait(990ms)
  buttons = css(".{panel.name} button")
  places = tab.bounding_boxes(buttons)
  expect tab.count(css(".dimmed button")) == places.size
  wait(20ms)
  expect tab.count(css(".dimmed button")) == 0 and tab.bounding_boxes(buttons) == places
}
