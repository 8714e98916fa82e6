// When each press by mouse or finger began. A click doesn't say, and it may come long afterward, on
// a button that wasn't there at the time.

// Some phones hold a click back for a third of a second, in case a second tap follows.
const longest_click_delay = 500ms

var began_at = Map<Int, F64>()

// Browsers don't agree on a click's pointer id. It belongs to whichever last went down or came up.
var latest_began_at: F64? = none

pub fn go_down(event: PointerEvent) {
  @began_at[event.id] = event.time_stamp
  @latest_began_at = event.time_stamp
}

pub action come_up(event: PointerEvent) {
  restart if running

  @latest_began_at = @began_at.swap_remove(event.id)

  // A screen reader may click with no press, and an old one mustn't be held against it.
  await sleep(longest_click_delay)
  @latest_began_at = none
}

// The time is in milliseconds, on the clock of the frames.
pub fn latest_began_before(time: F64) -> Bool { @latest_began_at is some(began) and began < time }
