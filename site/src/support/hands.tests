// What a player's hands may be doing when they reach for Pause or Sound.
import test_tabs { BrowserTab, css, role, wait }
import ./player { go_down }

pub type Busy =
  | idle
  | space
  | mouse_on_field
  | finger_on_field
  | finger_where_start_over_comes
  | finger_on_raise
  | finger_on_choice
  | finger_on_weigh_it
  | tooltip_by_mouse
  | tooltip_by_focus

pub fn get_busy(tab: BrowserTab, busy: Busy) {
  match busy {
    :idle => {}
    :space => tab.key_down("space")
    :mouse_on_field => go_down(tab, :mouse, css("canvas"), 20.0, 170.0)
    :finger_on_field => tab.finger_down(css("canvas"), 20.0, 170.0)
    :finger_where_start_over_comes => {
      tab.press("p")
      place = tab.bounding_box("Start over")
      tab.press("p")
      tab.finger_down(css("canvas"), place.x + 20.0, place.y + 20.0)
    }
    :finger_on_raise => tab.finger_down("Raise", 30.0, 20.0)
    :finger_on_choice => tab.finger_down(css(".choice p"), 5.0, 5.0)
    :finger_on_weigh_it => tab.finger_down("Weigh it", 20.0, 20.0)
    :tooltip_by_mouse => {
      tab.hover(css("canvas"))
      tab.hover("Sound")
    }
    :tooltip_by_focus => tab.press_in("Pause and help", "tab")
  }

  wait(500ms)
  if busy is :tooltip_by_mouse | :tooltip_by_focus { expect tab.is_visible(role(:tooltip)) }
}

pub fn let_go(tab: BrowserTab, busy: Busy) {
  match busy {
    :idle | :tooltip_by_mouse | :tooltip_by_focus => {}
    :space => tab.key_up("space")
    :mouse_on_field => tab.pointer_up()
    else => tab.finger_up()
  }
}
