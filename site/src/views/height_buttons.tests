import test_tabs { css, wait }
import ../rules/evening { Evening }
import ../support/player {
  asked_height, first_wind, hold_space, in_basket, is_basket_at, open_on_touch_screen, open_page,
  pour_until_choice, shown_counts, text_of, true_counts,
}

with test_tabs

test "a tap on Raise pours nothing, and one on Lower doesn't break another finger's stream" {
  set_time_limit(120s)
  tab = open_on_touch_screen(first_wind, 320, 568)
  expect tab.bounding_boxes(css(".heights button"))
    .all(box => box.width >= 48.0 and box.height >= 48.0)
  tab.tap("Raise")
  wait(1s)
  expect is_basket_at(tab, "High") and in_basket(tab) == 2400 and text_of(tab, ".clock") == "1:20"

  tab.finger_down(css("canvas"), 60.0, 350.0)
  wait(500ms)
  tab.finger_down("Lower", 30.0, 20.0, finger: 2)
  wait(250ms)
  tab.finger_up(finger: 2)
  wait(1250ms)

  var twin = Evening(:wheat, 1)
  twin.move_basket(:up)
  for tick in 0..180 {
    if tick == 90 { twin.move_basket(:down) }
    twin.tick(tick >= 60)
  }

  expect shown_counts(tab) == true_counts(twin)
  tab.finger_up()
  wait(750ms)
  expect is_basket_at(tab, "Middle")
}

type Way = mouse | finger | enter

test "each press counts once, however it's made and however long it's held" {
  set_time_limit(120s)
  (tab, way) = (open_page(), each(Way.mouse, Way.finger, Way.enter))
  for (button, height) in [
    ("Lower", "Low"), ("Raise", "Middle"), ("Raise", "High"), ("Lower", "Middle"),
  ] {
    match way {
      :mouse => tab.click(button)
      :finger => tab.tap(button)
      :enter => {
        tab.focus(button)
        tab.key_down("enter")
        tab.key_repeat("enter")
        tab.key_up("enter")
      }
    }

    expect asked_height(tab) == height
  }

  tab.right_click("Raise")
  wait(500ms)
  expect asked_height(tab) == "Middle" and in_basket(tab) == 2400
}

test "Space pours after Raise has been clicked, and doesn't press it again" {
  set_time_limit(120s)
  tab = open_page()
  tab.press("down")
  tab.click("Raise")
  hold_space(tab, 500ms)
  expect asked_height(tab) == "Middle" and in_basket(tab) < 2400
}

test "the buttons stay where they are as the choice comes up, and work in its first second" {
  set_time_limit(120s)
  (width, height) = each((320, 568), (480, 320))
  tab = open_page(width: width, height: height)
  places = tab.bounding_boxes(css(".heights button"))
  pour_until_choice(tab)
  expect tab.bounding_boxes(css(".heights button")) == places
  tab.tap("Raise")
  expect asked_height(tab) == "High"
}
