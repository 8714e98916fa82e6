import test_tabs { BrowserTab, becomes_true, css, wait }
import ./support/player {
  full_basket, open_page, pour_until_choice, shown_counts, spend, stopped_with, text_of,
  true_counts, wheat_77,
}

with test_tabs

test "a faster screen gives just the same evening" {
  set_time_limit(120s)
  tab = open_page()
  tab.set_frame_rate(each(4, 25, 50))
  var twin = Evening(:wheat, 1)
  spend(tab, edit twin, 1)
  spend(tab, edit twin, 2, is_held: true)
  expect shown_counts(tab) == true_counts(twin)
}

// Stopping early.

// Space is still down, and hundreds of grains are in the air.
fn after_eight_seconds() -> BrowserTab {
  tab = open_page(address: wheat_77)
  tab.key_down("space")
  wait(8s)
  tab
}

fn let_it_settle(tab: BrowserTab) {
  tab.key_up("space")
  wait(5s)
  expect shown_counts(tab)[..6] == [141, 109, 0, 0, 1258, 244]
}

fn expect_result_of_eight_seconds(tab: BrowserTab) {
  expect text_of(tab, ".score") == "63" and text_of(tab, ".unpoured") == stopped_with("250")
  expect tab.has_text(css(".purity"), "1,399 seeds kept")
  expect tab.has_text(css(".purity"), "353 husks kept")
  expect tab.count(css("dialog")) == 1 and tab.count(css("table")) == 0
}

// This leaves the game paused.
fn expect_nothing_to_weigh(tab: BrowserTab) {
  tab.press("w")
  expect tab.count(css("dialog")) == 0
  tab.press("p")
  tab.press("w")
  expect text_of(tab, "dialog button") == "All crops|Start over|Carry on"
  expect not tab.has_text(css("dialog"), "would score")
}

type Way = key | key_in_menu | button

test "every way to stop brings up the same result at once, whether or not the stream has landed" {
  set_time_limit(240s)
  tab = after_eight_seconds()
  is_settled = each(true, false)
  if is_settled { let_it_settle(tab) } else { expect shown_counts(tab)[2] > 100 }
  way = each(Way.key, Way.key_in_menu, Way.button)
  if way != :key {
    tab.press("p")
    expect tab.is_visible("Weighed now, this would score 63.")
  }

  if way == :button { tab.click("Weigh now") } else { tab.press("w") }
  expect_result_of_eight_seconds(tab)
  expect tab.stored(:local, "best-scores") == `{"best":{"wheat":63}}`

  // If Space is still down, it pours nothing, here or in the next evening.
  shown = tab.screen()
  wait(3s)
  expect tab.screen() == shown
  tab.click("Play again")
  wait(1s)
  expect_nothing_to_weigh(tab)
  expect shown_counts(tab) == full_basket and text_of(tab, ".clock") == "1:20"
}

test "someone who carries on plays until sunset, and after that it's too late to stop" {
  set_time_limit(240s)
  tab = after_eight_seconds()
  let_it_settle(tab)
  tab.press("p")
  tab.click("Carry on")
  expect text_of(tab, ".clock") == "1:07"

  // Grain that's poured in the last second is still falling at dusk.
  has_late_pour = each(false, true)
  wait(66s)
  expect text_of(tab, ".clock") == "0:01"
  if has_late_pour {
    tab.key_down("space")
    wait(1s)
    expect text_of(tab, ".advice") == "The sun has set."
    expect_nothing_to_weigh(tab)
    tab.click("Carry on")
  }

  expect becomes_true(5s, () => tab.count(css(".outcome")) == 1)
  expect text_of(tab, ".unpoured").starts_with("The sun set with")
  if not has_late_pour {
    expect text_of(tab, ".score, .unpoured")
      == "63|The sun set with 250 still in the basket, and they went into the sack as they were."
  }
}

test "W while she's gathering gives the score that the choice showed, and no table" {
  set_time_limit(120s)
  tab = open_page(address: wheat_77)
  pour_until_choice(tab)
  expect text_of(tab, ".choice strong") == "69"
  tab.press("a")
  wait(2s)
  tab.press("w")
  expect text_of(tab, ".score") == "69" and tab.count(css(".unpoured, table")) == 0
}

test "someone who thinks better of a second pass can weigh it unpoured" {
  set_time_limit(120s)
  tab = open_page(address: wheat_77)
  pour_until_choice(tab)
  tab.press("a")
  wait(4s)
  tab.press("w")
  expect text_of(tab, ".score, .figure") == "69|92.3%|0.1%"
  expect text_of(tab, ".unpoured") == stopped_with("1,674")
  expect text_of(tab, "tbody td:last-child") == "69|69"
  expect tab.has_text(css(".rival"), "Grandmother scored 93 in")
}
