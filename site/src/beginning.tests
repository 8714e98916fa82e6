// For half a second after a button begins an evening, a press that begins on the field does
// nothing.
import test_tabs { wait }
import ./player { open_page, shown_counts, text_of }

with test_tabs

const untouched: List<Int> = [1400, 1000, 0, 0, 0, 0, 0, 0]

test "a double click on a crop's card doesn't start the sun" {
  set_time_limit(120s)
  tab = open_page(address: "/")
  tab.click("Winnow wheat")
  wait(200ms)
  tab.pointer_down()
  wait(100ms)
  tab.pointer_up()
  wait(3s)
  expect text_of(tab, ".clock") == "1:20" and shown_counts(tab) == untouched
}
