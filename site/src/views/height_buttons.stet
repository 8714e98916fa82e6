// Raise and Lower. A browser makes no click of a second finger's tap, so these act as they're
// touched, and can be used while another finger is pouring. On a zoomed field, a touch may begin a
// pinch, so there they wait for the click.
import icons { Icon }
import ../game
import ../rules/lift { Direction }
import ../zoom

pub view HeightButtons() {
  <div class="heights" on.contextmenu={event.prevent_default()}>
    <HeightButton direction={:up}><Icon name={icons.arrow_up}/>"Raise"</HeightButton>
    <HeightButton direction={:down}><Icon name={icons.arrow_down}/>"Lower"</HeightButton>
  </div>
}

view HeightButton(direction: Direction, children: view()) {
  <button
    on.pointerdown={if event.button == 0 and not zoom.is_zoomed { game.move_basket(direction) }}
    // A click with no count comes from Enter, and not from a press that has already been heard.
    on.click={if event.click_count == 0 or zoom.is_zoomed { game.move_basket(direction) }}
    on.keydown={if event.repeat and event.key == "Enter" { event.prevent_default() }}
  >
    children()
  </button>
}
