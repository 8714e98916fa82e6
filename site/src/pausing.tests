// Whatever the hands are doing, one press pauses. The menu then stays until it's answered.
import test_tabs { BrowserTab, css, role, wait }
import ./support/player { go_down, hold_space, in_basket, open_page, pour_until_choice, text_of }

with test_tabs

type Busy =
  | idle
  | space
  | mouse_on_field
  | finger_on_field
  | finger_where_start_over_comes
  | finger_on_raise
  | finger_on_choice
  | finger_on_weigh_it
  | tooltip_by_mouse
  | tooltip_by_focus

type Way = finger | finger_lifted_last | mouse | enter | escape | p

fn get_busy(tab: BrowserTab, busy: Busy) {
  match busy {
    :idle => {}
    :space => tab.key_down("space")
    :mouse_on_field => go_down(tab, :mouse, css("canvas"), 20.0, 170.0)
    :finger_on_field => tab.finger_down(css("canvas"), 20.0, 170.0)
    :finger_where_start_over_comes => {
      tab.press("p")
      place = tab.bounding_box("Start over")
      tab.press("p")
      tab.finger_down(css("canvas"), place.x + 20.0, place.y + 20.0)
    }
    :finger_on_raise => tab.finger_down("Raise", 30.0, 20.0)
    :finger_on_choice => tab.finger_down(css(".choice p"), 5.0, 5.0)
    :finger_on_weigh_it => tab.finger_down("Weigh it", 20.0, 20.0)
    :tooltip_by_mouse => {
      tab.hover(css("canvas"))
      tab.hover("Sound")
    }
    :tooltip_by_focus => tab.press_in("Pause and help", "tab")
  }

  wait(500ms)
  if busy is :tooltip_by_mouse | :tooltip_by_focus { expect tab.is_visible(role(:tooltip)) }
}

fn let_go(tab: BrowserTab, busy: Busy) {
  match busy {
    :idle | :tooltip_by_mouse | :tooltip_by_focus => {}
    :space => tab.key_up("space")
    :mouse_on_field => tab.pointer_up()
    else => tab.finger_up()
  }
}

fn ask_to_pause(tab: BrowserTab, way: Way) {
  match way {
    :finger | :finger_lifted_last => {
      tab.finger_down("Pause and help", 22.0, 22.0, finger: 2)
      if way == :finger { tab.finger_up(finger: 2) }
    }
    :mouse => tab.click("Pause and help")
    :enter => tab.press_in("Pause and help", "enter")
    :escape | :p => tab.press(way.name)
  }
}

test "every way to pause works, whatever else is held, and letting go leaves the menu alone" {
  set_time_limit(480s)
  (tab, busy) = (open_page(), each(Busy.all))
  if busy is :finger_on_choice | :finger_on_weigh_it { pour_until_choice(tab) }
  hold_space(tab, 250ms)
  for way in Way.all {
    if busy == :mouse_on_field and way == :mouse { continue }

    // That would be a whole tap on Weigh it, made before the one on the pause button.
    if busy == :finger_on_weigh_it and way == :finger_lifted_last { continue }
    get_busy(tab, busy)
    (clock, left) = (text_of(tab, ".clock"), in_basket(tab))
    ask_to_pause(tab, way)
    let_go(tab, busy)
    if way == :finger_lifted_last { tab.finger_up(finger: 2) }
    wait(1s)
    expect (way, tab.is_visible("Carry on"), text_of(tab, ".clock")) == (way, true, clock)

    tab.press("escape")
    wait(250ms)
    expect (way, tab.is_visible("Carry on"), in_basket(tab)) == (way, false, left)
  }
}

test "each tap on Sound switches it once, whatever else is held" {
  set_time_limit(240s)
  (tab, busy) = (open_page(), each(Busy.all))
  if busy is :finger_on_choice | :finger_on_weigh_it { pour_until_choice(tab) }
  get_busy(tab, busy)
  for is_on in [false, true, false] {
    tab.finger_down("Sound", 22.0, 22.0, finger: 2)
    tab.finger_up(finger: 2)
    wait(250ms)
    expect tab.attribute("Sound", "aria-pressed") == "{is_on}"
  }
}
