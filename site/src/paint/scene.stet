// Paints the whole picture of an evening, from the back to the front.
import browser
import ../rules/evening { Evening }
import ./brush { Pen }
import ./camera { Camera }
import ./color { hex }
import ./meadow { Meadow }
import ./sky
import ./tufts { Tufts }

// Past this, more pixels cost more than they show.
const most_pixels = 3_200_000.0

// What's kept from one frame to the next.
pub type Scene { pen: Pen, tufts: Tufts, camera: Camera, meadow: Meadow }

pub fn Scene.new(pen: Pen) -> Scene {
  camera = Camera(1.0, 1.0)
  Scene { pen, tufts: Tufts(), camera, meadow: Meadow(camera) }
}

pub fn Scene.paint(edit self, evening: Evening) {
  @fit_window()
  (pen, camera, wind) = (@pen, @camera, evening.wind)
  scale = camera.pixels_per_meter
  pen.set_transform(scale, 0, 0, -scale, -camera.left * scale, camera.top * scale)
  pen.line_cap = :round
  pen.line_join = :round

  sky.paint(pen, camera, evening.lateness(), wind.seconds)
  meadow.paint_soil(pen, camera)
  @meadow.paint_behind(pen, @tufts, wind)
  @meadow.paint_in_front(pen, @tufts, wind)
  paint_twilight(pen, camera, evening.lateness())
}

fn Scene.fit_window(edit self) {
  (css_width, css_height) = Window.size()
  area = F64(max(css_width * css_height, 1))
  sharpness = min(window.device_pixel_ratio, (most_pixels / area).sqrt())
  width = (F64(css_width) * sharpness).to_int_clamped(1, 10_000)
  height = (F64(css_height) * sharpness).to_int_clamped(1, 10_000)
  camera = Camera(F64(width), F64(height))
  if camera == @camera { return }
  @pen.canvas.width = width
  @pen.canvas.height = height
  @meadow = Meadow(camera)
  @camera = camera
}

// The light fails only a little, since the grass has to stay readable to the end.
fn paint_twilight(pen: Pen, camera: Camera, lateness: F64) {
  pen.fill_style = hex(0x2a1840).css(alpha: 0.3 * lateness * lateness)
  pen.fill_rect(camera.left, camera.bottom, camera.width(), camera.height())
}
