import test_tabs { BrowserTab, css, wait }
import ./rules/evening { Evening }
import ./support/player {
  first_wind, open_page, pour_out, pour_until_choice, spend, text_of, wheat_77,
}

with test_tabs

// This scores 72, as views/outcome.tests works out.
fn play_first_wind(tab: BrowserTab) {
  var twin = Evening(:wheat, 1)
  tab.visit(first_wind)
  spend(tab, edit twin, 3)
  pour_out(tab, edit twin)
  tab.press("w")
}

test "a better score is kept for its crop, through a reload" {
  set_time_limit(120s)
  tab = open_page(address: "/")
  tab.store(:local, "best-scores", `{"best":{"wheat":71,"millet":95}}`)
  play_first_wind(tab)
  expect tab.is_visible("Your best yet")
  wait(1s)
  tab.click("On to rice")
  expect text_of(tab, "h1") == "Rice"
  tab.visit("/")
  expect text_of(tab, ".crop .score") == "72|95" and tab.count(css(".crop .earned")) == 4
}

test "a worse score doesn't replace the best, and Escape goes back to the crops" {
  set_time_limit(120s)
  tab = open_page(address: "/")
  tab.store(:local, "best-scores", `{"best":{"wheat":73}}`)
  play_first_wind(tab)
  expect text_of(tab, ".score") == "72" and not tab.is_visible("Your best yet")
  tab.press("escape")
  expect text_of(tab, ".crop .score") == "73"
}

test "damaged scores count as none, and neither a first score nor an equal one is called a best" {
  set_time_limit(120s)
  tab = open_page(address: "/")
  tab.store(:local, "best-scores", "not json")
  tab.reload()
  expect tab.count(css(".crop")) == 5 and tab.count(css(".crop .score")) == 0
  for _ in 0..2 {
    tab.visit(wheat_77)
    pour_until_choice(tab)
    tab.press("w")
    expect text_of(tab, ".score") == "69" and not tab.is_visible("Your best yet")
    expect tab.stored(:local, "best-scores") == `{"best":{"wheat":69}}`
  }
}

test "Grandmother's own evenings earn the player nothing" {
  set_time_limit(180s)
  tab = open_page(address: "/", width: 320, height: 240)
  wait(86s)
  expect tab.count(css(".crop")) == 5 and tab.stored(:local, "best-scores") is none
}
