// Tests of the page as a whole.
import test_tabs { BrowserTab, css, wait }
import ./rules/evening { Evening }
import ./support/player {
  full_basket, open_page, pour_out, pour_until_choice, shown_counts, text_of, wheat_77,
}
import ./support/windows { windows }

with test_tabs

test "the first evening goes as README.md says, however long the player waits" {
  set_time_limit(180s)
  tab = open_page(address: wheat_77, width: 320, height: 240)
  wait(each(0s, 7s, 18s, 30s))
  expect shown_counts(tab) == full_basket and text_of(tab, ".clock") == "1:20"
  pour_until_choice(tab)
  expect text_of(tab, ".clock") is "1:09" | "1:10" | "1:11"
  expect tab.is_visible("Pour again") and tab.is_visible("Weigh it")
  tab.press("w")
  expect tab.has_text(css(".rival"), "scored 93 in this wind")
}

fn expect_nothing_cut_off(tab: BrowserTab, selector: Str) {
  for (width, height) in windows {
    tab.resize(width, height)
    expect (width, tab.overflows_horizontally(css(selector))) == (width, false)
  }
}

test "nothing on the first screen, the pause menu or the result is cut off at the side" {
  set_time_limit(180s)
  tab = open_page()
  tab.press("p")
  expect_nothing_cut_off(tab, "dialog, dialog *")
  tab.press("p")

  var twin = Evening(:wheat, 1)
  pour_out(tab, edit twin)
  tab.press("a")
  twin.pour_again()
  pour_out(tab, edit twin)
  tab.press("w")
  expect tab.count(css("tbody tr")) == 2
  expect_nothing_cut_off(tab, "dialog, dialog *")

  wait(1s)
  tab.click("All crops")
  expect_nothing_cut_off(tab, ".title, .title *")
}

test "clicking about at random never breaks the page" {
  set_time_limit(180s)
  tab = open_page(address: "/", width: 320, height: 240)
  tab.run_random_steps(30)
}
