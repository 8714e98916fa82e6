// A button on the field that can be tapped while another finger is down.
import ../game
import ../presses { Tap }

pub view TapButton(on.press, children: view(), ...button) {
  var tap = Tap()

  <button
    ...
    on.touchstart={@tap.touch()}
    on.pointerdown={@tap.land(event)}
    on.pointerup={@tap.lift(event)}
    on.pointercancel={@tap.cancel()}
    on.touchend={
      if not @tap.counts(game.screen == :playing) { return }

      // Otherwise, a click would follow and press it again.
      event.prevent_default()
      on.press()
    }
    on.click={on.press()}
  >
    children()
  </button>
}
