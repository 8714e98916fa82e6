// Waiting for the Breeze, a game of winnowing.
import browser
import widgets/tooltips
import ./game
import ./grip
import ./keys
import ./paint/scene { Scene }
import ./presses
import ./sound
import ./views/hud { Hud }
import ./views/outcome { Outcome }
import ./views/pause { Pause }
import ./views/title { Title }
import ./zoom

// Any press that takes hold of the basket may be the first of a visit, so it has to start the
// sound.
claim before grip.hold(_) { sound.wake called }

// A browser that runs short of memory may wipe every canvas, including those off the screen.
var was_wiped = false

fn animate(canvas: HTMLCanvasElement) {
  pen = canvas.get_context("2d") else return
  canvas.on_contextrestored(_ => @was_wiped = true)
  var scene = Scene(pen)
  var last_frame = await Window.next_frame()
  loop {
    now = await Window.next_frame()
    game.pass_time((now - last_frame) / 1000.0)
    last_frame = now
    if @was_wiped {
      @was_wiped = false
      scene = Scene(pen)
    }

    scene.paint(game.evening, game.screen == :title)
    if game.screen == :playing { sound.follow(game.evening) }
  }
}

fn press_field(event: PointerEvent) {
  match presses.on_field(event) {
    :ignored => {}
    :moves_view => zoom.note_in_the_way()
    :pours => pour_with(event)
  }
}

fn pour_with(event: PointerEvent) {
  sound.wake()
  grip.hold(:pointer(event.id))

  // The canvas follows only a press that pours, to hear it lift. Any other can click Pause.
  canvas = browser.event_of(event.handle)?.target_element else return
  canvas.set_pointer_capture(event.id) catch _ {}
}

view Page() {
  <main
    class="dark"
    class.zoomed={zoom.is_zoomed}
    class.steady={game.screen == :playing and not zoom.is_zoomed}
    on.mount={keys.hear_escape()}
    on.pointerdown={presses.go_down(event)}
    on.pointerup={
      sound.wake()
      presses.come_up(event)
    }
    on.pointercancel={presses.come_up(event)}
    on.touchend={presses.spare_menu(event, game.screen == :paused)}
    on.keydown={
      sound.wake()
      keys.press(event)
    }
    on.keyup={keys.lift(event)}
  >
    <canvas
      role="img"
      aria-label="A woman holds a basket of grain above a mat, in a field of windblown grass."
      on.mount={await animate(element)}
      on.pointerdown={press_field(event)}
      on.pointerup={_ = grip.release(:pointer(event.id))}
      on.pointercancel={_ = grip.release(:pointer(event.id))}
      on.contextmenu={event.prevent_default()}
    ></canvas>
    match game.screen {
      :title => <Title/>
      :playing | :paused => <Hud/>
      :scales(is_best) => <Outcome is_best={is_best}/>
    }
    if game.screen == :paused { <Pause/> }
    <tooltips.Tooltips/>
  </main>
}
