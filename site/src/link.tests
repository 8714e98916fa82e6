import test_tabs { css }
import ./support/player { open_page }

with test_tabs

test "a link needs both a crop and a wind, whose number is at most 999,999" {
  set_time_limit(120s)
  (query, is_link) = each(
    ("crop=wheat&wind=999999", true),
    ("crop=wheat&wind=1000000", false),
    ("crop=wheat", false),
    ("wind=77", false),
  )

  tab = open_page(address: "/?{query}")
  expect (tab.count(css(".hud")), tab.count(css(".crop"))) == if is_link { (1, 0) } else { (0, 5) }
}
