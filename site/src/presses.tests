// For half a second after a button begins an evening, a press that begins on the field does
// nothing. The other rules in presses.stet are tested with the views that they're for, in views/.
import test_tabs { BrowserTab, wait }
import ./support/player {
  Device, asked_height, does_pour, full_basket, hold_field, hold_space, open_page,
  pour_until_choice, press_button, shown_counts, text_of, wheat_77,
}

with test_tabs

type Way = card | start_over | play_again | onward

// Gives up the evening that's on the screen, and begins another by pressing a button.
fn begin(tab: BrowserTab, way: Way, device: Device) {
  match way {
    :card | :start_over => tab.press("p")
    :play_again | :onward => {
      tab.visit(wheat_77)
      if way == :onward {
        pour_until_choice(tab)
      } else {
        expect does_pour(tab, () => hold_space(tab, 250ms))
      }

      tab.press("w")
      wait(1s)
    }
  }

  if way == :card { tab.click("All crops") }
  button = match way {
    :card => "Winnow wheat"
    :start_over => "Start over"
    :play_again => "Play again"
    :onward => "On to rice"
  }

  press_button(tab, device, button)
}

test "however an evening is begun, a press on the field counts from half a second on" {
  set_time_limit(240s)
  (tab, way, device) = (open_page(), each(Way.all), each(Device.all))
  begin(tab, way, device)
  clock = text_of(tab, ".clock")
  expect not does_pour(tab, () => hold_field(tab, device, 250ms))
  wait(240ms)
  expect not does_pour(tab, () => hold_field(tab, device, 2s))
  expect text_of(tab, ".clock") == clock and shown_counts(tab) == full_basket

  begin(tab, way, device)
  wait(510ms)
  expect does_pour(tab, () => hold_field(tab, device, 250ms))
}

test "it's the same half second for someone who prefers less motion" {
  set_time_limit(120s)
  tab = open_page()
  tab.set_reduced_motion(true)
  begin(tab, :card, :mouse)
  wait(260ms)
  expect not does_pour(tab, () => hold_field(tab, :mouse, 250ms))
  expect does_pour(tab, () => hold_field(tab, :mouse, 250ms))
}

test "a link, Space, the field's buttons and Carry on are never delayed" {
  set_time_limit(120s)
  (tab, device) = (open_page(), each(Device.all))
  expect does_pour(tab, () => hold_field(tab, device, 250ms))

  // All of this comes within the half second.
  begin(tab, :card, device)
  expect does_pour(tab, () => hold_space(tab, 250ms))
  for button in ["Raise", "Sound", "Pause and help", "Carry on"] {
    press_button(tab, device, button)
  }

  wait(100ms)
  expect does_pour(tab, () => hold_field(tab, device, 250ms))
  expect asked_height(tab) == "High"
  expect tab.attribute("Sound", "aria-pressed") == "false"
}
