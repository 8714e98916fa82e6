import test_tabs { wait }
import ./support/player {
  first_wind, hold_space, open_page, pour_out, shown_counts, spend, true_counts,
}

with test_tabs

test "a faster screen gives just the same evening" {
  set_time_limit(120s)
  tab = open_page()
  tab.set_frame_rate(each(4, 25, 50))
  var twin = Evening(:wheat, 1)
  spend(tab, edit twin, 1)
  spend(tab, edit twin, 2, is_held: true)
  expect shown_counts(tab) == true_counts(twin)
}

test "however an evening is left, the address names the one that's being played, or none" {
  set_time_limit(180s)
  (is_weighed, button, is_same_evening) = each(
    (false, "Carry on", true),
    (false, "Start over", true),
    (false, "All crops", false),
    (true, "Play again", true),
    (true, "On to rice", false),
    (true, "All crops", false),
  )

  tab = open_page()
  var twin = Evening(:wheat, 1)
  if is_weighed { pour_out(tab, edit twin) }
  tab.press(if is_weighed { "w" } else { "p" })
  if is_weighed { wait(1s) }
  tab.click(button)
  expect tab.address() == if is_same_evening { first_wind } else { "/" }
  if is_same_evening {
    twin = Evening(:wheat, 1)
    spend(tab, edit twin, 3, is_held: true)
    expect shown_counts(tab) == true_counts(twin)
  }
}

test "without a link, starting over brings a new wind" {
  set_time_limit(120s)
  tab = open_page(address: "/")
  tab.click("Winnow wheat")
  var seen = Set<List<Int>>()
  for _ in 0..2 {
    hold_space(tab, 3s)
    seen.add(shown_counts(tab))
    tab.press("p")
    tab.click("Start over")
  }

  expect seen.size == 2 and tab.address() == "/"
}
