import test_tabs { css, wait }
import ./support/hands { Busy, get_busy }
import ./support/player { open_page, pour_until_choice }

with test_tabs

test "sound is switched by its button or by M, and the choice is remembered" {
  set_time_limit(120s)
  tab = open_page()
  expect tab.attribute("Sound", "aria-pressed") == "true"
  tab.click("Sound")
  tab.reload()
  expect tab.attribute("Sound", "aria-pressed") == "false"
  tab.press("m")
  tab.key_down("space")
  wait(2s)
  expect tab.attribute("Sound", "aria-pressed") == "true" and tab.browser_messages().is_empty()
  tab.press("p")
  tab.press("m")
  expect tab.attribute(css("[data-tip=Sound]"), "aria-pressed") == "false"
}

test "each tap on Sound switches it once, whatever else is held" {
  set_time_limit(240s)
  (tab, busy) = (open_page(), each(Busy.all))
  if busy is :finger_on_choice | :finger_on_weigh_it { pour_until_choice(tab) }
  get_busy(tab, busy)
  for is_on in [false, true, false] {
    tab.finger_down("Sound", 22.0, 22.0, finger: 2)
    tab.finger_up(finger: 2)
    wait(250ms)
    expect tab.attribute("Sound", "aria-pressed") == "{is_on}"
  }
}
