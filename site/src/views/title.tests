import test_tabs { BrowserTab, css, wait }
import ../paint/eye
import ../support/player {
  fill_of, full_basket, heading_of, open_page, pour_until_choice, shown_counts, text_of,
}

with test_tabs

test "each card begins its own crop, with a full basket and its own daylight" {
  set_time_limit(120s)
  tab = open_page(address: "/")
  for (plan, title, clock) in [("rice", "Rice", "1:15"), ("beans", "Beans", "1:05")] {
    tab.visit("/")
    wait(500ms)
    tab.click("Winnow {plan}")
    wait(500ms)
    expect text_of(tab, "h1, .clock") == "{title}|{clock}"
    expect shown_counts(tab) == full_basket
  }
}

test "each card names the color to pour in, and shows a spot of it" {
  set_time_limit(120s)
  tab = open_page(address: "/")
  colors = ["gold", "gold", "lime", "silver", "gold"]
  expect tab.texts(css(".sheen")) == colors.map(name => "Pour in {name} grass")
  for index, name in colors {
    expect eye.name_of(fill_of(tab, ".crop:nth-child({index + 1}) .sheen circle")) == name
  }
}

test "Space on the first screen begins wheat, and pours nothing" {
  set_time_limit(120s)
  tab = open_page(address: "/")
  tab.press("space")
  wait(1s)
  expect text_of(tab, "h1") == "Wheat" and shown_counts(tab)[..2] == [1400, 1000]
}

fn chosen(tab: BrowserTab) -> Text { text_of(tab, ".kinds [aria-pressed=true]") }

test "a shifting evening has its own best and its own link, and the first screen remembers it" {
  set_time_limit(240s)
  tab = open_page(address: "/")
  tab.store(:local, "best-scores", `{"best":{"wheat":72}}`)
  expect chosen(tab) == "Usual wind" and text_of(tab, ".crop .score") == "72"
  tab.click("Shifting wind")
  expect tab.count(css(".crop .score, .crop .earned, .sheen svg")) == 0
  expect not ["gold", "lime", "silver"].any(color => tab.screen().contains(color))

  tab.click("Winnow wheat")
  expect heading_of(tab) == "Wheat|Shifting wind|0:50"
  pour_until_choice(tab)
  tab.press("w")
  score = text_of(tab, ".score")
  expect text_of(tab, ".outcome .kind") == "Shifting wind" and score != "72"
  wait(1s)
  tab.click("Challenge a friend")
  expect (tab.copied() else "").ends_with("&weather=shifting")
  tab.click("Play again")
  expect heading_of(tab) == "Wheat|Shifting wind|0:50"
  tab.press("p")
  tab.click("Start over")
  expect heading_of(tab) == "Wheat|Shifting wind|0:50"

  tab.press("p")
  tab.click("All crops")
  expect chosen(tab) == "Shifting wind" and text_of(tab, ".crop .score") == score
  tab.click("Usual wind")
  expect text_of(tab, ".crop .score") == "72"
  tab.click("Winnow rice")
  expect heading_of(tab) == "Rice|1:15"
  tab.press("p")
  tab.click("All crops")
  expect chosen(tab) == "Usual wind"

  tab.reload()
  tab.click("Shifting wind")
  expect text_of(tab, ".crop .score") == score
}

test "leaving the result of a linked shifting evening brings up the first screen on that kind" {
  set_time_limit(120s)
  tab = open_page(address: "/?crop=rice&wind=3&weather=shifting")
  pour_until_choice(tab)
  tab.press("w")
  wait(1s)
  if each(true, false) { tab.press("escape") } else { tab.click("All crops") }
  wait(500ms)
  expect chosen(tab) == "Shifting wind" and tab.count(css(".crop .score")) == 1
}
