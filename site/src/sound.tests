import test_tabs { css, wait }
import ./support/player { open_page }

test "sound is switched by its button or by M, and the choice is remembered" with test_tabs {
  set_time_limit(120s)
  tab = open_page()
  expect tab.attribute("Sound", "aria-pressed") == "true"
  tab.click("Sound")
  tab.reload()
  expect tab.attribute("Sound", "aria-pressed") == "false"
  tab.press("m")
  tab.key_down("space")
  wait(2s)
  expect tab.attribute("Sound", "aria-pressed") == "true" and tab.browser_messages().is_empty()
  tab.press("p")
  tab.press("m")
  expect tab.attribute(css("[data-tip=Sound]"), "aria-pressed") == "false"
}
