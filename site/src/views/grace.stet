// Buttons that come up unasked may land under a thumb that's still pouring. Every button in a Grace
// is dimmed for its first second, and ignores a press by mouse or finger that began before that was
// over.
import browser
import ../presses

// This is real time. The evening's can lag, and stands still for someone who prefers less motion.
const grace = 1s

pub view Grace(children: view(), ...div) {
  var is_dimmed = true

  fn guard(area: HTMLElement) {
    ends_at = window.performance.now() + F64(grace.ms())

    // These capture, so as to hear a press before its button does.
    area.on_mousedown(event => ignore_if_early(event, ends_at), capture: true)
    area.on_click(event => ignore_if_early(event, ends_at), capture: true)
    area.on_touchend(event => if is_early(ends_at) { event.stop_propagation() }, capture: true)

    await sleep(grace)
    @is_dimmed = false
  }

  <div ... class.dimmed={@is_dimmed} on.mount={await guard(element)}>children()</div>
}

fn is_early(ends_at: F64) -> Bool {
  window.performance.now() < ends_at or presses.latest_began_before(ends_at)
}

fn ignore_if_early(event: browser.MouseEvent, ends_at: F64) {
  is_by_key = event.detail == 0
  if is_by_key or not is_early(ends_at) { return }
  event.stop_propagation()

  // A button that took the focus would be pressed by the next tap of Space.
  event.prevent_default()
}
