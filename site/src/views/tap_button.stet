// A button on the field that can be tapped while another finger is down. A browser makes no click
// of such a tap, so this hears each tap itself, in place of its click.
import vectors { vec2 }
import ../game

// A finger that slides more pixels than this, or goes on to drag a zoomed field, isn't tapping.
const longest_slide = 15.0

pub view TapButton(on.press, children: view(), ...button) {
  var landed_at = vec2(0.0, 0.0)
  var is_tap = false

  <button
    ...
    on.touchstart={@is_tap = true}
    on.pointerdown={@landed_at = vec2(event.client_x, event.client_y)}
    on.pointerup={
      @is_tap = (vec2(event.client_x, event.client_y) - @landed_at).length() <= longest_slide
    }
    on.pointercancel={@is_tap = false}
    on.touchend={
      // The finger may have rested here while another paused.
      if not @is_tap or game.screen != :playing { return }
      event.prevent_default()
      on.press()
    }
    on.click={on.press()}
  >
    children()
  </button>
}
