// Waiting for the Breeze, a game of winnowing.
import browser
import ./game
import ./paint/scene { Scene }

fn animate(canvas: HTMLCanvasElement) {
  var scene = Scene(canvas.get_context("2d") else return)
  var last_frame = await Window.next_frame()
  loop {
    now = await Window.next_frame()
    game.pass_time((now - last_frame) / 1000.0)
    last_frame = now
    scene.paint(game.evening)
  }
}

view Page() {
  <main>
    <canvas
      role="img"
      aria-label="A field of grass at evening"
      on.mount={await animate(element)}
    ></canvas>
  </main>
}
