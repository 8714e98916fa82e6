// Every button in a Grace is dimmed for its first second, and ignores a press by mouse or finger
// that began before that was over.
import browser
import ../presses

pub view Grace(children: view(), ...div) {
  var is_dimmed = true

  fn guard(area: HTMLElement) {
    presses.ignore_early(area)
    await sleep(presses.grace)
    @is_dimmed = false
  }

  <div ... class.dimmed={@is_dimmed} on.mount={await guard(element)}>children()</div>
}
