import test_tabs { wait }
import ../rules/evening { Evening }
import ../support/player { open_page, pour_out, shown_counts, true_counts }

test "the link that's copied brings back the same crop in the same wind" with test_tabs {
  set_time_limit(120s)
  tab = open_page(address: "/?crop=millet&wind=4321")
  var twin = Evening(:millet, 4321)
  pour_out(tab, edit twin)
  expect shown_counts(tab) == true_counts(twin)
  tab.press("w")
  wait(1s)
  tab.click("Challenge a friend")
  expect tab.is_visible("Copied a link to this very wind.")
  link = tab.copied() else ""
  expect link.starts_with("http") and link.ends_with("/?crop=millet&wind=4321")
}
