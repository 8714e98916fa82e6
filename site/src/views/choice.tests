import test_tabs { css }
import ../player { open_page, pour_out }
import ../rules/evening { Evening }

test "Space presses Weigh it, for someone who has tabbed there" with test_tabs {
  set_time_limit(120s)
  tab = open_page()
  var twin = Evening(:wheat, 1)
  pour_out(tab, edit twin)

  // Until then, someone who's still tapping Space chooses nothing.
  tab.press("space")
  expect tab.count(css(".choice")) == 1
  tab.press("tab")
  tab.press("tab")
  expect tab.is_focused("Weigh it")
  tab.press("space")
  expect tab.count(css(".outcome")) == 1
}
