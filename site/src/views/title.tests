import test_tabs { BrowserTab, css, wait }
import ../paint/eye
import ../rules/evening { Evening }
import ../support/player {
  fill_of, first_wind, full_basket, open_page, pour_out, shown_counts, spend, text_of,
}

with test_tabs

// This scores 72, as outcome.tests works out.
fn play_first_wind(tab: BrowserTab) {
  var twin = Evening(:wheat, 1)
  tab.visit(first_wind)
  spend(tab, edit twin, 3)
  pour_out(tab, edit twin)
  tab.press("w")
}

test "each card begins its own crop, with a full basket and its own daylight" {
  set_time_limit(120s)
  tab = open_page(address: "/")
  for (plan, title, clock) in [("rice", "Rice", "1:15"), ("beans", "Beans", "1:05")] {
    tab.visit("/")
    wait(500ms)
    tab.click("Winnow {plan}")
    wait(500ms)
    expect text_of(tab, "h1, .clock") == "{title}|{clock}"
    expect shown_counts(tab) == full_basket
  }
}

test "each card names the color to pour in, and shows a spot of it" {
  set_time_limit(120s)
  tab = open_page(address: "/")
  colors = ["gold", "gold", "lime", "silver", "gold"]
  expect tab.texts(css(".sheen")) == colors.map(name => "Pour in {name} grass")
  for index, name in colors {
    expect eye.name_of(fill_of(tab, ".crop:nth-child({index + 1}) .sheen circle")) == name
  }
}

test "Space on the first screen begins wheat, and pours nothing" {
  set_time_limit(120s)
  tab = open_page(address: "/")
  tab.press("space")
  wait(1s)
  expect text_of(tab, "h1") == "Wheat" and shown_counts(tab)[..2] == [1400, 1000]
}

test "a link that makes no sense shows the first screen" {
  set_time_limit(120s)
  tab = open_page(address: each("/?crop=oats&wind=1", "/?crop=rice&wind=0", "/?crop=rice&wind=x"))
  expect tab.count(css(".crop")) == 5
}

test "a better score is kept for its crop, through a reload" {
  set_time_limit(120s)
  tab = open_page(address: "/")
  tab.store(:local, "best-scores", `{"best":{"wheat":71,"millet":95}}`)
  play_first_wind(tab)
  expect tab.is_visible("Your best yet")
  wait(1s)
  tab.click("On to rice")
  expect text_of(tab, "h1") == "Rice"
  tab.visit("/")
  expect text_of(tab, ".crop .score") == "72|95" and tab.count(css(".crop .earned")) == 4
}

test "a worse score doesn't replace the best, and Escape goes back to the crops" {
  set_time_limit(120s)
  tab = open_page(address: "/")
  tab.store(:local, "best-scores", `{"best":{"wheat":73}}`)
  play_first_wind(tab)
  expect text_of(tab, ".score") == "72" and not tab.is_visible("Your best yet")
  tab.press("escape")
  expect text_of(tab, ".crop .score") == "73"
}

test "Grandmother's own evenings earn the player nothing" {
  set_time_limit(180s)
  tab = open_page(address: "/", width: 320, height: 240)
  wait(86s)
  expect tab.count(css(".crop")) == 5 and tab.stored(:local, "best-scores") is none
}
