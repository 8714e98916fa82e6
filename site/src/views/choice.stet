// The choice that comes when the basket is empty. Nothing here takes the focus by itself, since
// the player may still be tapping Space.
import icons { Icon }
import ../game
import ./grace { Grace }
import ./tap_button { TapButton }

pub view Choice() {
  can_pour_again = game.evening.can_pour_again()

  <section
    class="choice panel"
    aria-label="The basket is empty"
    // Here Space presses a button, and doesn't pour. on.keydown.space isn't run for that.
    on.keydown={if event.key == " " { event.stop_propagation() }}
  >
    <p role="status">
      "This heap would score " <strong>"{game.evening.weighing().score()}"</strong> ". "
      if can_pour_again {
        "Another pass can clean it, but may lose more seed."
      } else if game.evening.floor.mat.is_empty() {
        "There's nothing left to pour."
      } else {
        "There's no light left for another pass."
      }
    </p>
    <Grace class="buttons">
      <TapButton
        aria-label="Pour again"
        class="answer"
        disabled={not can_pour_again}
        on.press={game.pour_again()}
      >
        <Icon name={icons.rotate_ccw}/> "Pour again" <kbd>"A"</kbd>
      </TapButton>
      <TapButton aria-label="Weigh it" class="answer primary" on.press={game.weigh()}>
        <Icon name={icons.scale}/> "Weigh it" <kbd>"W"</kbd>
      </TapButton>
    </Grace>
  </section>
}
