import test_tabs { BrowserTab, becomes_true, css, wait }
import ../rules/evening { Evening }
import ../support/hands { Busy, get_busy, let_go }
import ../support/player {
  does_pour, first_wind, hold_space, in_basket, open_on_touch_screen, open_page, pour_until_choice,
  shown_counts, spend, stopped_with, text_of, true_counts, wheat_77,
}
import ../support/windows { expect_tidy, windows }

with test_tabs

test "a pause stops the sun and the grain, and lets go of the basket" {
  set_time_limit(120s)
  tab = open_page()
  tab.key_down("space")
  wait(2s)
  tab.press("p")
  counts = shown_counts(tab)
  wait(3s)
  expect tab.is_visible("Carry on") and shown_counts(tab) == counts and counts[2] > 0
  expect text_of(tab, ".clock") == "1:18"
  tab.press(each("p", "escape", "enter"))
  wait(2s)
  expect text_of(tab, ".clock") == "1:16" and in_basket(tab) == counts[0] + counts[1]
}

test "Space pours after the pause button has been used, and doesn't press it again" {
  set_time_limit(120s)
  tab = open_page()
  tab.click("Pause and help")
  tab.click("Carry on")
  hold_space(tab, 1s)
  expect in_basket(tab) < 2400 and not tab.is_visible("Carry on")
}

test "leaving the tab in the middle of a pour pauses it" {
  set_time_limit(120s)
  tab = open_page()
  tab.key_down("space")
  wait(1s)
  tab.hide()
  wait(30s)
  tab.show()
  left = in_basket(tab)
  tab.click("Carry on")
  wait(1s)
  expect text_of(tab, ".clock") == "1:18" and in_basket(tab) == left
}

test "leaving the tab before the first pour brings up no menu, and costs no daylight" {
  set_time_limit(120s)
  tab = open_page(address: wheat_77)
  tab.hide()
  wait(30s)
  tab.show()
  wait(1s)
  expect tab.count(css("dialog")) == 0 and text_of(tab, ".clock") == "1:20"
}

test "the pause menu takes a click at once" {
  set_time_limit(120s)
  tab = open_page()
  tab.key_down("space")
  wait(1s)
  tab.press("p")
  tab.click("Carry on")
  wait(1s)
  expect tab.count(css("dialog")) == 0 and text_of(tab, ".clock") == "1:18"
}

test "while one finger pours, another can switch the sound and pause" {
  set_time_limit(120s)
  tab = open_on_touch_screen(wheat_77, 390, 750)
  tab.finger_down(css("canvas"), 100.0, 400.0)
  wait(1s)
  tab.finger_down("Sound", 22.0, 22.0, finger: 2)
  tab.finger_up(finger: 2)
  expect tab.attribute("Sound", "aria-pressed") == "false"
  expect does_pour(tab, () => wait(500ms))

  tab.finger_down("Pause and help", 22.0, 22.0, finger: 2)
  tab.finger_up(finger: 2)
  expect tab.is_visible("Carry on")
  (clock, left) = (text_of(tab, ".clock"), in_basket(tab))
  tab.finger_up()
  wait(2s)
  expect tab.is_visible("Carry on") and text_of(tab, ".clock") == clock and in_basket(tab) == left
  tab.tap("Carry on")
  wait(1s)
  expect not tab.is_visible("Carry on") and in_basket(tab) == left
}

test "a finger that slides off the pause button doesn't pause, and a tap beside the menu carries on" {
  set_time_limit(120s)
  tab = open_on_touch_screen(first_wind, 480, 320)
  tab.finger_down("Pause and help", 22.0, 22.0)
  tab.finger_move(css("canvas"), 200.0, 170.0)
  tab.finger_up()
  expect not tab.is_visible("Carry on")
  tab.tap("Pause and help")
  expect tab.is_visible("Carry on")
  tab.finger_down(css("dialog"), -25.0, 100.0)
  tab.finger_up()
  expect not tab.is_visible("Carry on")
}

type Way = finger | finger_lifted_last | mouse | enter | escape | p

fn ask_to_pause(tab: BrowserTab, way: Way) {
  match way {
    :finger | :finger_lifted_last => {
      tab.finger_down("Pause and help", 22.0, 22.0, finger: 2)
      if way == :finger { tab.finger_up(finger: 2) }
    }
    :mouse => tab.click("Pause and help")
    :enter => tab.press_in("Pause and help", "enter")
    :escape | :p => tab.press(way.name)
  }
}

test "every way to pause works, whatever else is held, and letting go leaves the menu alone" {
  set_time_limit(480s)
  (tab, busy) = (open_page(), each(Busy.all))
  if busy is :finger_on_choice | :finger_on_weigh_it { pour_until_choice(tab) }
  hold_space(tab, 250ms)
  for way in Way.all {
    if busy == :mouse_on_field and way == :mouse { continue }

    // That would be a whole tap on Weigh it, made before the one on the pause button.
    if busy == :finger_on_weigh_it and way == :finger_lifted_last { continue }
    get_busy(tab, busy)
    (clock, left) = (text_of(tab, ".clock"), in_basket(tab))
    ask_to_pause(tab, way)
    let_go(tab, busy)
    if way == :finger_lifted_last { tab.finger_up(finger: 2) }
    wait(1s)
    expect (way, tab.is_visible("Carry on"), text_of(tab, ".clock")) == (way, true, clock)

    tab.press("escape")
    wait(250ms)
    expect (way, tab.is_visible("Carry on"), in_basket(tab)) == (way, false, left)
  }
}

test "an evening can be started over, or given up without a score" {
  set_time_limit(120s)
  tab = open_page()
  hold_space(tab, 1s)
  tab.press("escape")
  tab.click("Start over")
  expect in_basket(tab) == 2400 and text_of(tab, ".clock") == "1:20"
  tab.press("p")
  tab.click("All crops")
  expect tab.count(css(".crop")) == 5 and tab.count(css(".crop .score")) == 0
}

test "the pause menu explains the heights, and names a color only for Middle in the usual wind" {
  set_time_limit(120s)
  (weather, names_color) = each(("usual", true), ("shifting", false))
  tab = open_page(address: "/?crop=millet&wind=1&weather={weather}")
  tab.press("p")
  expect tab.has_text(css("dialog"), "Go High in light air and Low in a hard wind.")
  expect tab.has_text(css("dialog"), "At Middle, pour millet in lime.") == names_color
}

test "the pause menu explains how to stop early" {
  set_time_limit(120s)
  tab = open_page()
  tab.press("p")
  expect tab.has_text(css("dialog"), "until sunset, you can weigh with W or from this menu.")
}

test "opening the menu again and again, with grain in the air, changes nothing" {
  set_time_limit(120s)
  tab = open_page(address: wheat_77)
  var twin = Evening(:wheat, 77)
  for _ in 0..6 {
    spend(tab, edit twin, 1, is_held: true)
    tab.press("p")
    expect tab.is_visible("Weigh now")
    wait(1s)
    tab.press("p")
  }

  spend(tab, edit twin, 2)
  expect shown_counts(tab) == true_counts(twin) and text_of(tab, ".clock") == "1:12"
}

test "at the choice, Weigh now gives just what Weigh it does" {
  set_time_limit(120s)
  tab = open_page(address: wheat_77)
  pour_until_choice(tab)
  tab.press("p")
  expect tab.is_visible("Weighed now, this would score 69.")
  tab.click("Weigh now")
  shown = tab.screen()
  expect text_of(tab, ".score") == "69" and tab.count(css(".unpoured")) == 0

  tab.visit(wheat_77)
  pour_until_choice(tab)
  wait(1s)
  tab.click("Weigh it")
  expect tab.screen() == shown
}

fn expect_offer_in_view(tab: BrowserTab) {
  boxes = tab.bounding_boxes(css(".offer p, dialog button"))
  expect boxes.size == 5
  expect_tidy(boxes, tab.bounding_box(css("dialog")))
}

test "on a phone, an evening is stopped from the menu, and the result is an ordinary one" {
  set_time_limit(180s)
  tab = open_on_touch_screen("/?crop=barley&wind=5&weather=shifting", 320, 568)
  tab.finger_down(css("canvas"), 250.0, 330.0)
  expect becomes_true(20s, () => tab.count(css(".choice")) == 1)
  tab.finger_up()
  wait(2s)
  tab.tap("Pour again")
  wait(4s)
  expect not tab.is_visible("Weigh now")
  tab.tap("Pause and help")
  expect tab.is_visible("Weighed now, this would score 67.")
  for (width, height) in [(320, 568), (800, 370), (320, 568)] {
    tab.resize(width, height)
    expect_offer_in_view(tab)
  }

  tab.tap("Weigh now")
  tab.tap("All crops")
  expect text_of(tab, ".score") == "67" and text_of(tab, ".unpoured") == stopped_with("1,605")
  wait(1s)
  tab.tap("All crops")
  expect text_of(tab, `.kinds [aria-pressed="true"]`) == "Shifting wind"
  expect text_of(tab, "#best-barley .score") == "67" and tab.count(css(".crop .score")) == 1
}

test "in any window, the menu's score and buttons are in view, and all its help can be reached" {
  set_time_limit(180s)
  tab = open_page(address: "/?crop=barley&wind=5&weather=shifting")
  hold_space(tab, 1s)
  for (width, height) in windows {
    tab.resize(width, height)
    pause_button = tab.bounding_box("Pause and help")
    tab.press("p")
    wait(250ms)
    expect_offer_in_view(tab)
    (menu, title) = (tab.bounding_box(css("dialog")), tab.bounding_box(css("dialog h2")))
    expect 0.0 <= menu.y <= title.y and menu.y + menu.height <= F64(height)
    expect not tab.overflows_horizontally(css("dialog, dialog *"))

    // A second tap that's meant for the pause button mustn't end the evening.
    expect (width, tab.bounding_box("Weigh now").overlaps(pause_button)) == (width, false)

    tab.scroll_by(css("dialog"), 0.0, 2000.0)
    expect_offer_in_view(tab)
    help = tab.bounding_box(css("dialog ul"))
    expect help.y + help.height <= tab.bounding_box(css("dialog footer")).y
    tab.press("p")
  }
}
