import test_tabs
import ./player { open_page, shown_counts, spend, true_counts }

with test_tabs

test "a faster screen gives just the same evening" {
  set_time_limit(120s)
  tab = open_page()
  tab.set_frame_rate(each(4, 25, 50))
  var twin = Evening(:wheat, 1)
  spend(tab, edit twin, 1)
  spend(tab, edit twin, 2, is_held: true)
  expect shown_counts(tab) == true_counts(twin)
}

test "clicking about at random never breaks the page" {
  set_time_limit(180s)
  tab = open_page(address: "/", width: 320, height: 240)
  tab.run_random_steps(30)
}
