import test_tabs { css, wait }
import ../rules/lift { Direction }
import ../support/picture { color_near, open_field }

type Press = Direction?

// Each choice is followed for a quarter of a second, by someone who pours again whenever she can.
test "the basket that's drawn never jumps, stays between Low and High, and is within her reach" (
  presses: List<Press>,
) {
  set_time_limit(120s)
  var evening = Evening(:wheat, 1)
  var before = pose_of(evening).lip
  for tick in 0..1200 {
    if tick % 15 == 0
        and presses.size > 0
        and presses[tick / 15 % presses.size] is some(direction) {
      evening.move_basket(direction)
    }

    evening.pour_again()
    evening.tick(true)
    pose = pose_of(evening)
    expect 1.4 - 1e-9 <= pose.lip.y <= 2.8 and (pose.lip - before).length() < 0.05
    expect (pose.place(-0.36, -0.13) - Stance(evening.lift.lip_height()).shoulder()).length() < 0.64
    before = pose.lip
  }

  expect evening.earlier_passes.size == 1
}

test "nor does it jump if the evening is stopped as she gathers, and the heap goes back on the mat" {
  var evening = Evening(:wheat, 1)
  while evening.phase != :resting { evening.tick(true) }
  evening.pour_again()
  for _ in 0..each(0, 20, 90, 160, gathering_ticks) { evening.tick(false) }
  var before = pose_of(evening).lip, progress = gathering_progress(evening)
  evening.weigh()
  for _ in 0..=gathering_ticks {
    evening.tick(false)
    expect (pose_of(evening).lip - before).length() < 0.05
    expect 0.0 <= progress - gathering_progress(evening) < 0.01
    (before, progress) = (pose_of(evening).lip, gathering_progress(evening))
  }

  expect evening.phase == :weighed and before == vec2(0.0, 2.1) and progress == 0.0
}

test "for someone who prefers less motion, the field behind the title keeps still" with test_tabs {
  set_time_limit(120s)
  tab = open_field(address: "/")
  is_reduced = each(true, false)
  tab.set_reduced_motion(is_reduced)
  wait(250ms)
  before = color_near(tab, -2.47, 0.28)
  wait(1s)
  expect (color_near(tab, -2.47, 0.28) == before) == is_reduced
}

test "painting goes on after the browser says that it has restored the canvas" with test_tabs {
  set_time_limit(120s)
  tab = open_field()
  tab.fire_event(css("canvas"), "contextrestored")
  wait(500ms)
  mat = color_near(tab, 0.19, 0.02)
  expect mat.b > mat.r
}
