// Raise and Lower, which can be used while another finger is pouring.
import icons { Icon }
import ../game
import ../presses
import ../rules/lift { Direction }

pub view HeightButtons() {
  <div class="heights" on.contextmenu={event.prevent_default()}>
    <HeightButton direction={:up}><Icon name={icons.arrow_up}/>"Raise"</HeightButton>
    <HeightButton direction={:down}><Icon name={icons.arrow_down}/>"Lower"</HeightButton>
  </div>
}

view HeightButton(direction: Direction, children: view()) {
  <button
    on.pointerdown={if presses.counts_at_once(event) { game.move_basket(direction) }}
    on.click={if presses.counts_at_click(event) { game.move_basket(direction) }}
    on.keydown={if event.repeat and event.key == "Enter" { event.prevent_default() }}
  >
    children()
  </button>
}
