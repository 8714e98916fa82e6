// Ending an evening before the basket is empty.
import test_tabs { BrowserTab, css, wait }
import ./player { open_page, pour_until_choice, shown_counts, text_of }

with test_tabs

const wheat_77 = "/?crop=wheat&wind=77"

fn stopped_with(count: Str) -> Text {
  "You stopped with {count} still in the basket, and they went into the sack as they were."
}

// Space is still down, and hundreds of grains are in the air.
fn after_eight_seconds() -> BrowserTab {
  tab = open_page(address: wheat_77)
  tab.key_down("space")
  wait(8s)
  tab
}

fn let_it_settle(tab: BrowserTab) {
  tab.key_up("space")
  wait(5s)
  expect shown_counts(tab)[..6] == [141, 109, 0, 0, 1258, 244]
}

fn expect_result_of_eight_seconds(tab: BrowserTab) {
  expect text_of(tab, ".score") == "63" and text_of(tab, ".unpoured") == stopped_with("250")
  expect tab.has_text(css(".purity"), "1,399 seeds kept")
  expect tab.has_text(css(".purity"), "353 husks kept")
  expect tab.count(css("dialog")) == 1 and tab.count(css("table")) == 0
}

test "someone who thinks better of a second pass can weigh it unpoured" {
  set_time_limit(120s)
  tab = open_page(address: wheat_77)
  pour_until_choice(tab)
  tab.press("a")
  wait(4s)
  tab.press("w")
  expect text_of(tab, ".score, .figure") == "69|92.3%|0.1%"
  expect text_of(tab, ".unpoured") == stopped_with("1,674")
  expect text_of(tab, "tbody td:last-child") == "69|69"
  expect tab.has_text(css(".rival"), "Grandmother scored 93 in")
}

test "W brings up the same result at once, whether or not the stream has landed" {
  set_time_limit(120s)
  tab = after_eight_seconds()
  is_settled = each(true, false)
  if is_settled { let_it_settle(tab) } else { expect shown_counts(tab)[2] > 100 }
  tab.press("w")
  expect_result_of_eight_seconds(tab)
  expect tab.stored(:local, "best-scores") == `{"best":{"wheat":63}}`

  // If Space is still down, it pours nothing, here or in the next evening.
  shown = tab.screen()
  wait(3s)
  expect tab.screen() == shown
  tab.click("Play again")
  wait(1s)
  expect shown_counts(tab) == [1400, 1000, 0, 0, 0, 0, 0, 0]
}

test "W while she's gathering gives the score that the choice showed, and no table" {
  set_time_limit(120s)
  tab = open_page(address: wheat_77)
  pour_until_choice(tab)
  expect text_of(tab, ".choice strong") == "69"
  tab.press("a")
  wait(2s)
  tab.press("w")
  expect text_of(tab, ".score") == "69" and tab.count(css(".unpoured, table")) == 0
}
