// For half a second after a button begins an evening, a press that begins on the field does
// nothing.
import test_tabs { BrowserTab, css, wait }
import ./player { in_basket, open_page, pour_until_choice, shown_counts, text_of }

with test_tabs

const untouched: List<Int> = [1400, 1000, 0, 0, 0, 0, 0, 0]

test "a double click on a crop's card doesn't start the sun" {
  set_time_limit(120s)
  tab = open_page(address: "/")
  tab.click("Winnow wheat")
  wait(200ms)
  tab.pointer_down()
  wait(100ms)
  tab.pointer_up()
  wait(3s)
  expect text_of(tab, ".clock") == "1:20" and shown_counts(tab) == untouched
}

type Way = card | start_over | play_again | onward
type Device = mouse | finger

// Gives up the evening that's on the screen, and begins another by pressing a button.
fn begin(tab: BrowserTab, way: Way, device: Device) {
  match way {
    :card | :start_over => tab.press("p")
    :play_again | :onward => {
      tab.visit("/?crop=wheat&wind=77")
      if way == :onward { pour_until_choice(tab) } else { expect does_space_pour(tab) }
      tab.press("w")
      wait(1s)
    }
  }

  if way == :card { tab.click("All crops") }
  button = match way {
    :card => "Winnow wheat"
    :start_over => "Start over"
    :play_again => "Play again"
    :onward => "On to rice"
  }

  if device == :mouse { tab.click(button) } else { tab.tap(button) }
}

fn does_space_pour(tab: BrowserTab) -> Bool {
  before = in_basket(tab)
  tab.key_down("space")
  wait(250ms)
  tab.key_up("space")
  in_basket(tab) < before
}

fn does_press_pour(tab: BrowserTab, device: Device, held_for: Duration = 250ms) -> Bool {
  before = in_basket(tab)
  if device == :mouse {
    tab.point_at(css("canvas"), 200.0, 170.0)
    tab.pointer_down()
  } else {
    tab.finger_down(css("canvas"), 200.0, 170.0)
  }

  wait(held_for)
  if device == :mouse { tab.pointer_up() } else { tab.finger_up() }
  in_basket(tab) < before
}

test "however an evening is begun, a press on the field counts from half a second on" {
  set_time_limit(240s)
  (tab, way, device) = (open_page(), each(Way.all), each(Device.all))
  begin(tab, way, device)
  clock = text_of(tab, ".clock")
  expect not does_press_pour(tab, device)
  wait(240ms)
  expect not does_press_pour(tab, device, held_for: 2s)
  expect text_of(tab, ".clock") == clock and shown_counts(tab) == untouched

  begin(tab, way, device)
  wait(510ms)
  expect does_press_pour(tab, device)
}

test "it's the same half second for someone who prefers less motion" {
  set_time_limit(120s)
  tab = open_page()
  tab.set_reduced_motion(true)
  begin(tab, :card, :mouse)
  wait(260ms)
  expect not does_press_pour(tab, :mouse) and does_press_pour(tab, :mouse)
}

test "a link, Space, the field's buttons and Carry on are never delayed" {
  set_time_limit(120s)
  (tab, device) = (open_page(), each(Device.all))
  expect does_press_pour(tab, device)

  // All of this comes within the half second.
  begin(tab, :card, device)
  expect does_space_pour(tab)
  for button in ["Raise", "Sound", "Pause and help", "Carry on"] {
    if device == :mouse { tab.click(button) } else { tab.tap(button) }
  }

  wait(100ms)
  expect does_press_pour(tab, device)
  expect text_of(tab, ".breeze[aria-current=true]") == "High"
  expect tab.attribute("Sound", "aria-pressed") == "false"
}
