import test_tabs { css }
import ./support/player { open_page, pour_until_choice, text_of, wheat_77 }

with test_tabs

test "damaged scores count as none, and neither a first score nor an equal one is called a best" {
  set_time_limit(120s)
  tab = open_page(address: "/")
  tab.store(:local, "best-scores", "not json")
  tab.reload()
  expect tab.count(css(".crop")) == 5 and tab.count(css(".crop .score")) == 0
  for _ in 0..2 {
    tab.visit(wheat_77)
    pour_until_choice(tab)
    tab.press("w")
    expect text_of(tab, ".score") == "69" and not tab.is_visible("Your best yet")
    expect tab.stored(:local, "best-scores") == `{"best":{"wheat":69}}`
  }
}
