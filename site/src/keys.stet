// The keyboard. Space is held to pour, and the other keys are ordinary shortcuts.
import browser
import widgets/shortcuts { Command }
import ./game
import ./grip
import ./sound

pub type Shortcut = raise | lower | pour_again | weigh | pause | sound

pub live commands: List<Command<Shortcut>> = [
  Command { id: :raise, label: "Raise the basket", keys: "up" },
  Command { id: :lower, label: "Lower the basket", keys: "down" },
  Command { id: :pour_again, label: "Pour the heap again", keys: "a" },
  Command { id: :weigh, label: "Stop and weigh", keys: "w" },
  Command { id: :pause, label: "Pause", keys: "p" },
  Command { id: :sound, label: "Sound on or off", keys: "m" },
]

var listener = shortcuts.Listener()

// Whether the last key to go down, which is the one that repeats, moved the basket.
var did_move_basket = false

// A held key repeats, and the browser would take a repeat of Space or Escape for a press on
// whatever screen has come up since, or scroll it for an arrow. A dialog keeps its keys from the
// page, so each has to call this too.
pub fn disarm_repeat(event: KeyEvent) {
  if not event.repeat {
    @did_move_basket = false
  } else if @did_move_basket or event.key is " " | "Escape" {
    event.prevent_default()
  }
}

// A tooltip keeps Escape from the page, so this listens ahead of it.
pub fn hear_escape() {
  window.on_keydown(event => {
    if event.key != "Escape" or event.repeat or game.screen != :playing { return }

    // Otherwise, the same press would close the menu that it opens.
    event.prevent_default()
    game.pause()
  }, capture: true)
}

pub fn press(event: KeyEvent) {
  disarm_repeat(event)
  if game.screen != :playing { return }
  if event.key == " " {
    // Otherwise, Space would also press whichever button was used last.
    event.prevent_default()
    grip.hold(:space)
  } else {
    run_shortcut(event)
  }
}

// A dialog keeps its keys from the page, so the pause menu passes them here. The arrows are left to
// scroll it.
pub fn press_in_pause(event: KeyEvent) {
  disarm_repeat(event)
  if event.key is not "ArrowUp" | "ArrowDown" { run_shortcut(event) }
}

fn run_shortcut(event: KeyEvent) {
  if event.repeat { return }
  shortcut = @listener.press(event, @commands) else return
  is_paused = game.screen == :paused
  @did_move_basket = shortcut is :raise | :lower
  match shortcut {
    :raise | :lower | :pour_again if is_paused => {}
    :raise => game.move_basket(:up)
    :lower => game.move_basket(:down)
    :pour_again => game.pour_again()
    :weigh => game.weigh()
    :pause => if is_paused { game.resume() } else { game.pause() }
    :sound => sound.toggle()
  }
}

pub fn lift(event: KeyEvent) {
  // Some browsers press a button as Space comes up.
  if event.key == " " and grip.release(:space) { event.prevent_default() }
}
