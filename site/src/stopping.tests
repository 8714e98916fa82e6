// Ending an evening before the basket is empty.
import test_tabs { BrowserTab, becomes_true, css, wait }
import ./rules/evening { Evening }
import ./support/player {
  full_basket, hold_space, open_on_touch_screen, open_page, pour_until_choice, shown_counts, spend,
  text_of, true_counts, wheat_77,
}
import ./support/windows { expect_tidy, windows }

with test_tabs

fn stopped_with(count: Str) -> Text {
  "You stopped with {count} still in the basket, and they went into the sack as they were."
}

// Space is still down, and hundreds of grains are in the air.
fn after_eight_seconds() -> BrowserTab {
  tab = open_page(address: wheat_77)
  tab.key_down("space")
  wait(8s)
  tab
}

fn let_it_settle(tab: BrowserTab) {
  tab.key_up("space")
  wait(5s)
  expect shown_counts(tab)[..6] == [141, 109, 0, 0, 1258, 244]
}

fn expect_result_of_eight_seconds(tab: BrowserTab) {
  expect text_of(tab, ".score") == "63" and text_of(tab, ".unpoured") == stopped_with("250")
  expect tab.has_text(css(".purity"), "1,399 seeds kept")
  expect tab.has_text(css(".purity"), "353 husks kept")
  expect tab.count(css("dialog")) == 1 and tab.count(css("table")) == 0
}

test "someone who thinks better of a second pass can weigh it unpoured" {
  set_time_limit(120s)
  tab = open_page(address: wheat_77)
  pour_until_choice(tab)
  tab.press("a")
  wait(4s)
  tab.press("w")
  expect text_of(tab, ".score, .figure") == "69|92.3%|0.1%"
  expect text_of(tab, ".unpoured") == stopped_with("1,674")
  expect text_of(tab, "tbody td:last-child") == "69|69"
  expect tab.has_text(css(".rival"), "Grandmother scored 93 in")
}

type Way = key | key_in_menu | button

test "every way to stop brings up the same result at once, whether or not the stream has landed" {
  set_time_limit(240s)
  tab = after_eight_seconds()
  is_settled = each(true, false)
  if is_settled { let_it_settle(tab) } else { expect shown_counts(tab)[2] > 100 }
  way = each(Way.key, Way.key_in_menu, Way.button)
  if way != :key {
    tab.press("p")
    expect tab.is_visible("Weighed now, this would score 63.")
  }

  if way == :button { tab.click("Weigh now") } else { tab.press("w") }
  expect_result_of_eight_seconds(tab)
  expect tab.stored(:local, "best-scores") == `{"best":{"wheat":63}}`

  // If Space is still down, it pours nothing, here or in the next evening.
  shown = tab.screen()
  wait(3s)
  expect tab.screen() == shown
  tab.click("Play again")
  wait(1s)
  expect_nothing_to_weigh(tab)
  expect shown_counts(tab) == full_basket and text_of(tab, ".clock") == "1:20"
}

// This leaves the game paused.
fn expect_nothing_to_weigh(tab: BrowserTab) {
  tab.press("w")
  expect tab.count(css("dialog")) == 0
  tab.press("p")
  tab.press("w")
  expect text_of(tab, "dialog button") == "All crops|Start over|Carry on"
  expect not tab.has_text(css("dialog"), "would score")
}

test "someone who carries on plays until sunset, and after that it's too late to stop" {
  set_time_limit(240s)
  tab = after_eight_seconds()
  let_it_settle(tab)
  tab.press("p")
  tab.click("Carry on")
  expect text_of(tab, ".clock") == "1:07"

  // Grain that's poured in the last second is still falling at dusk.
  has_late_pour = each(false, true)
  wait(66s)
  expect text_of(tab, ".clock") == "0:01"
  if has_late_pour {
    tab.key_down("space")
    wait(1s)
    expect text_of(tab, ".advice") == "The sun has set."
    expect_nothing_to_weigh(tab)
    tab.click("Carry on")
  }

  expect becomes_true(5s, () => tab.count(css(".outcome")) == 1)
  expect text_of(tab, ".unpoured").starts_with("The sun set with")
  if not has_late_pour {
    expect text_of(tab, ".score, .unpoured")
      == "63|The sun set with 250 still in the basket, and they went into the sack as they were."
  }
}

test "opening the menu again and again, with grain in the air, changes nothing" {
  set_time_limit(120s)
  tab = open_page(address: wheat_77)
  var twin = Evening(:wheat, 77)
  for _ in 0..6 {
    spend(tab, edit twin, 1, is_held: true)
    tab.press("p")
    expect tab.is_visible("Weigh now")
    wait(1s)
    tab.press("p")
  }

  spend(tab, edit twin, 2)
  expect shown_counts(tab) == true_counts(twin) and text_of(tab, ".clock") == "1:12"
}

test "at the choice, Weigh now gives just what Weigh it does" {
  set_time_limit(120s)
  tab = open_page(address: wheat_77)
  pour_until_choice(tab)
  tab.press("p")
  expect tab.is_visible("Weighed now, this would score 69.")
  tab.click("Weigh now")
  shown = tab.screen()
  expect text_of(tab, ".score") == "69" and tab.count(css(".unpoured")) == 0

  tab.visit(wheat_77)
  pour_until_choice(tab)
  wait(1s)
  tab.click("Weigh it")
  expect tab.screen() == shown
}

test "a key that's held on Weigh now does nothing to the result, which has the focus" {
  set_time_limit(120s)
  (tab, key) = (open_page(), each("enter", "space", "w"))
  hold_space(tab, 1s)
  tab.click("Pause and help")
  tab.focus("Weigh now")
  tab.key_down(key)
  tab.key_repeat(key)
  tab.key_up(key)
  wait(1s)
  expect tab.is_focused(css(".outcome h2"))
}

test "W while she's gathering gives the score that the choice showed, and no table" {
  set_time_limit(120s)
  tab = open_page(address: wheat_77)
  pour_until_choice(tab)
  expect text_of(tab, ".choice strong") == "69"
  tab.press("a")
  wait(2s)
  tab.press("w")
  expect text_of(tab, ".score") == "69" and tab.count(css(".unpoured, table")) == 0
}

fn expect_offer_in_view(tab: BrowserTab) {
  boxes = tab.bounding_boxes(css(".offer p, dialog button"))
  expect boxes.size == 5
  expect_tidy(boxes, tab.bounding_box(css("dialog")))
}

test "on a phone, an evening is stopped from the menu, and the result is an ordinary one" {
  set_time_limit(180s)
  tab = open_on_touch_screen("/?crop=barley&wind=5&weather=shifting", 320, 568)
  tab.finger_down(css("canvas"), 250.0, 330.0)
  expect becomes_true(20s, () => tab.count(css(".choice")) == 1)
  tab.finger_up()
  wait(2s)
  tab.tap("Pour again")
  wait(4s)
  expect not tab.is_visible("Weigh now")
  tab.tap("Pause and help")
  expect tab.is_visible("Weighed now, this would score 67.")
  for (width, height) in [(320, 568), (800, 370), (320, 568)] {
    tab.resize(width, height)
    expect_offer_in_view(tab)
  }

  tab.tap("Weigh now")
  tab.tap("All crops")
  expect text_of(tab, ".score") == "67" and text_of(tab, ".unpoured") == stopped_with("1,605")
  wait(1s)
  tab.tap("All crops")
  expect text_of(tab, `.kinds [aria-pressed="true"]`) == "Shifting wind"
  expect text_of(tab, "#best-barley .score") == "67" and tab.count(css(".crop .score")) == 1
}

test "in any window, the menu's score and buttons are in view, and all its help can be reached" {
  set_time_limit(180s)
  tab = open_page(address: "/?crop=barley&wind=5&weather=shifting")
  hold_space(tab, 1s)
  for (width, height) in windows {
    tab.resize(width, height)
    pause_button = tab.bounding_box("Pause and help")
    tab.press("p")
    wait(250ms)
    expect_offer_in_view(tab)
    (menu, title) = (tab.bounding_box(css("dialog")), tab.bounding_box(css("dialog h2")))
    expect 0.0 <= menu.y <= title.y and menu.y + menu.height <= F64(height)
    expect not tab.overflows_horizontally(css("dialog, dialog *"))

    // A second tap that's meant for the pause button mustn't end the evening.
    expect (width, tab.bounding_box("Weigh now").overlaps(pause_button)) == (width, false)

    tab.scroll_by(css("dialog"), 0.0, 2000.0)
    expect_offer_in_view(tab)
    help = tab.bounding_box(css("dialog ul"))
    expect help.y + help.height <= tab.bounding_box(css("dialog footer")).y
    tab.press("p")
  }
}
