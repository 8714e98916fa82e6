// The evening that's on the screen, who's playing it, and the passing of its time.
import browser
import ./grip
import ./link { forget_link, linked_evening }
import ./presses
import ./records
import ./rules/evening { Evening, WindNumber }
import ./rules/flight { tick_seconds }
import ./rules/grandmother
import ./rules/lift { Direction }
import ./rules/plan { Plan }
import ./rules/weather { WindKind }
import ./rules/weighing { stars_for }
import ./sound

// A hidden tab gets no frames, so a longer gap than this counts as this long.
const longest_frame_seconds = 0.25

pub type Screen = title | playing | paused | scales(is_best: Bool)

pub var screen: Screen = if linked_evening() is none { :title } else { :playing }
pub var evening = linked_evening() else grandmother.at_work(:wheat, any_wind())

// The crop that was played last, if any has been.
pub var last_plan: Plan? = none

// The kind of wind that's chosen on the first screen.
pub var chosen_kind = WindKind.usual

// Time that has passed, and doesn't yet make up a whole tick.
var spare_seconds = 0.0

fn any_wind() -> WindNumber { 1 + Random.below(999_999) }

pub fn pass_time(seconds: F64) {
  if is_still() { return }
  @spare_seconds += min(seconds, longest_frame_seconds)
  while @spare_seconds > tick_seconds / 2.0 {
    @spare_seconds -= tick_seconds
    if @screen == :title {
      grandmother.take_turn(edit @evening)
    } else {
      @evening.tick(grip.is_held)
    }
  }

  follow_weighing()
}

fn is_still() -> Bool {
  @screen == :paused
    or (@screen != :playing and Window.matches_media("(prefers-reduced-motion: reduce)"))
}

fn follow_weighing() {
  if not @evening.is_over() { return }
  match @screen {
    :title => @evening = Evening(@evening.plan.next() else :wheat, any_wind())
    :playing | :paused => {
      score = @evening.at_the_scales().weighing().score()
      @screen = :scales(records.add(@evening.plan, @evening.kind, score))
      sound.chime(stars_for(score))
    }
    :scales(_) => {}
  }
}

// A linked evening keeps its wind for as long as its crop is played again.
pub fn begin(plan: Plan, kind: WindKind) {
  grip.release_all()
  if linked_evening() is some(linked) and linked.plan == plan and linked.kind == kind {
    @evening = linked
  } else {
    forget_link()
    @evening = Evening(plan, any_wind(), kind: kind)
  }

  @screen = :playing
  presses.delay_field()
}

pub fn choose_kind(kind: WindKind) { @chosen_kind = kind }

pub fn show_title() {
  forget_link()
  @last_plan = @evening.plan
  @chosen_kind = @evening.kind
  @evening = grandmother.at_work(@evening.plan, any_wind())
  @screen = :title
}

pub fn pause() {
  grip.release_all()
  if @screen == :playing { @screen = :paused }
}

pub fn resume() {
  if @screen != :paused { return }
  @screen = :playing

  // Carrying on is never delayed, even if the pause came in the evening's first half second.
  presses.end_field_delay()
}

// A key that's let go in another window is never reported, and daylight shouldn't be wasted there.
task pause_when_away {
  loop {
    await Window.wait_for(["blur", "visibilitychange"])
    if @evening.phase == :waiting { grip.release_all() } else { pause() }
  }
}

pub fn move_basket(direction: Direction) { @evening.move_basket(direction) }

pub fn pour_again() { @evening.pour_again() }

pub fn weigh() {
  @evening.weigh()
  follow_weighing()
}
