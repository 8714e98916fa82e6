// The evening that's on the screen, and the passing of its time.
import ./grip
import ./rules/evening { Evening }
import ./rules/flight { tick_seconds }

// A hidden tab gets no frames, so a longer gap than this counts as this long.
const longest_frame_seconds = 0.25

pub var evening = Evening(:wheat, 1)

// Time that has passed, and doesn't yet make up a whole tick.
var spare_seconds = 0.0

pub fn pass_time(seconds: F64) {
  @spare_seconds += min(seconds, longest_frame_seconds)
  while @spare_seconds > tick_seconds / 2.0 {
    @spare_seconds -= tick_seconds
    @evening.tick(grip.is_held)
  }
}

pub fn pour_again() { @evening.pour_again() }

pub fn weigh() { @evening.weigh() }

pub fn play_again() {
  grip.release_all()
  @evening = Evening(@evening.plan, 1 + Random.below(999_999))
}
