// Whether a press of the mouse or a finger counts. Every such rule is here, and the views only pass
// their events on. Which rule applies goes by what the press lands on.
//
// - The field pours as it goes down, unless it's too soon or it moves a zoomed view (`on_field`).
// - Raise and Lower act as it goes down, or as it lifts if the view is zoomed (`counts_at_once`).
// - The field's other buttons act as it lifts, unless it has slid or the game has paused (`Tap`).
// - The choice and the result ignore one that began before their grace ended (`ignore_early`).
// - The pause menu ignores a finger that was down before it came up (`spare_menu`).
//
// Only the choice's buttons come under two rules, and `ignore_early` hears a press before their
// `Tap` does. Keys are never delayed, and have their own rules in keys.stet.
//
// Times are in milliseconds on the browser's clock. The evening's can lag, and stands still for
// someone who prefers less motion.
import browser
import vectors { Vec2, vec2 }
import ./zoom

fn time_in(delay: Duration) -> F64 { window.performance.now() + F64(delay.ms()) }

// The field.

// The second press of a double click, on a button that begins an evening, lands on the field.
const double_click_time = 500ms

var field_delayed_until: F64? = none

pub fn delay_field() { @field_delayed_until = time_in(double_click_time) }

pub fn end_field_delay() { @field_delayed_until = none }

// A press that moves the view is left to the browser, to pinch or drag with.
pub type FieldPress = ignored | moves_view | pours

pub fn on_field(press: PointerEvent) -> FieldPress {
  is_too_soon = @field_delayed_until is some(end) and press.time_stamp < end
  if press.button != 0 or is_too_soon { return :ignored }
  if zoom.is_zoomed and (press.touch or press.pen) { :moves_view } else { :pours }
}

// Raise and Lower.

// A browser makes no click of a second finger's tap, so a press counts as it goes down, even while
// another finger pours. On a zoomed field it may begin a pinch, so there it waits for its click.
pub fn counts_at_once(press: PointerEvent) -> Bool { press.button == 0 and not zoom.is_zoomed }

// A click with no count comes from Enter, and not from a press that has already been heard.
pub fn counts_at_click(click: PointerEvent) -> Bool { click.click_count == 0 or zoom.is_zoomed }

// The field's other buttons.

// A finger that slides more pixels than this isn't tapping.
const longest_slide = 15.0

// A finger on a button. A browser makes no click of a second finger's tap, so this follows each
// one, and it's judged at touchend, where the click of a first finger can still be canceled.
pub type Tap { landed_at: Vec2<F64>, is_intact: Bool }

pub fn Tap.new() -> Tap { Tap { landed_at: vec2(0.0, 0.0), is_intact: false } }

// While one finger drags a zoomed field, the browser sends touch events for another, but no pointer
// events. So each touch is taken for a tap, until a pointer event says that it isn't one.
pub fn Tap.touch(edit self) { @is_intact = true }

pub fn Tap.land(edit self, press: PointerEvent) { @landed_at = place_of(press) }

pub fn Tap.lift(edit self, press: PointerEvent) {
  @is_intact = (place_of(press) - @landed_at).length() <= longest_slide
}

// The browser has taken the finger, to drag a zoomed field with.
pub fn Tap.cancel(edit self) { @is_intact = false }

// The finger may have rested on its button while another paused.
pub fn Tap.counts(self, is_playing: Bool) -> Bool { @is_intact and is_playing }

fn place_of(press: PointerEvent) -> Vec2<F64> { vec2(press.client_x, press.client_y) }

// The choice and the result.

// Buttons that come up unasked may land under a thumb that's still pouring.
pub const grace = 1s

// Some phones hold a click back for a third of a second, in case a second tap follows.
const longest_click_delay = 500ms

// A click doesn't say when its press began, and it may come long afterward, on a button that wasn't
// there at the time. So the page reports every press as it goes down and comes up.
var began_at = Map<Int, F64>()

// Browsers don't agree on a click's pointer id. It belongs to whichever last went down or came up.
var latest_began_at: F64? = none

pub fn go_down(press: PointerEvent) {
  @began_at[press.id] = press.time_stamp
  @latest_began_at = press.time_stamp
}

pub action come_up(press: PointerEvent) {
  restart if running

  @latest_began_at = @began_at.swap_remove(press.id)

  // A screen reader may click with no press, and an old one mustn't be held against it.
  await sleep(longest_click_delay)
  @latest_began_at = none
}

// Starts the grace of an area that has just come up, whose buttons never hear an earlier press.
pub fn ignore_early(area: HTMLElement) {
  grace_ends_at = time_in(grace)

  // These capture, so as to hear a press before its button does.
  area.on_mousedown(event => cancel_if_early(event, grace_ends_at), capture: true)
  area.on_click(event => cancel_if_early(event, grace_ends_at), capture: true)
  area.on_touchend(event => if is_early(grace_ends_at) { event.stop_propagation() }, capture: true)
}

fn is_early(grace_ends_at: F64) -> Bool {
  window.performance.now() < grace_ends_at
    or (@latest_began_at is some(began) and began < grace_ends_at)
}

fn cancel_if_early(event: browser.MouseEvent, grace_ends_at: F64) {
  is_by_key = event.detail == 0
  if is_by_key or not is_early(grace_ends_at) { return }
  event.stop_propagation()

  // A button that took the focus would be pressed by the next tap of Space.
  event.prevent_default()
}

// The pause menu.

// A finger that was on the field as the menu came up would click whatever is under it as it lifts.
// A touch's events all go to where it landed, which tells it from a tap on the menu or beside it.
pub fn spare_menu(lift: BasicEvent, is_paused: Bool) {
  if not is_paused { return }
  landed_on = browser.event_of(lift.handle)?.target_element
  if landed_on?.closest("dialog") is none { lift.prevent_default() }
}
