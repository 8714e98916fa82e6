// Paints the whole picture of an evening, from the back to the front.
import browser
import vectors { vec2 }
import ../layout { headroom_in }
import ../rules/evening { Evening, gathering_ticks }
import ../rules/floor { grains_of }
import ../rules/lift { below_middle }
import ../rules/span { span }
import ./brush { Pen }
import ./camera { Camera }
import ./color { hex }
import ./grains
import ./kernels { Kernels }
import ./meadow { Meadow, shows_wind }
import ./sky
import ./stance { Stance }
import ./tufts { Tufts }
import ./wicker { Pose }
import ./winnower { Outfit }
import ./yard

// Past this, more pixels cost more than they show.
const most_pixels = 3_200_000.0

// What's kept from one frame to the next.
pub type Scene { pen: Pen, tufts: Tufts, kernels: Kernels, camera: Camera, meadow: Meadow }

pub fn Scene.new(pen: Pen) -> Scene {
  camera = Camera(1.0, 1.0)
  Scene { pen, tufts: Tufts(), kernels: Kernels(:wheat), camera, meadow: Meadow(camera) }
}

// Behind the title, Grandmother has the basket, and the sky stays bright enough to read against.
pub fn Scene.paint(edit self, evening: Evening, is_title: Bool) {
  // Every tuft, in every row, is stamped for the evening's wind at the spot where it's drawn.
  claim before Tufts.stamp(wind_speed: speed, x: x, y: y) { shows_wind(evening.wind, speed, x, y) }

  // And the grain that's painted in the air is that same evening's.
  claim before grains.paint_air(air: air) { identical(air, evening.floor.air[..]) }
  claim grains.paint_air.calls.size == 1

  // So is the basket.
  claim before wicker.paint(pose: pose) { shows_lip(evening, pose) }
  claim wicker.paint.calls.size == 1

  @fit_window()
  if @kernels.crop != evening.plan.crop { @kernels = Kernels(evening.plan.crop) }
  (pen, camera, wind) = (@pen, @camera, evening.wind)
  lateness = if is_title { 0.0 } else { evening.lateness() }
  outfit = if is_title { winnower.grandmother } else { winnower.player }
  scale = camera.pixels_per_meter
  pen.set_transform(scale, 0, 0, -scale, -camera.left * scale, camera.top * scale)
  pen.line_cap = :round
  pen.line_join = :round

  sky.paint(pen, camera, lateness, wind.seconds, evening.plan.weather == :stormy and not is_title)
  meadow.paint_soil(pen, camera)
  yard.paint_stubble(pen, camera)
  yard.paint_earth(pen)
  grains.paint_strays(pen, @kernels, evening.floor.blown)
  @meadow.paint_behind(pen, @tufts, wind)
  yard.paint_sheaves(pen)
  yard.paint_mat(pen)
  paint_winnowing(pen, @kernels, evening, outfit)
  @meadow.paint_in_front(pen, @tufts, wind)
  paint_twilight(pen, camera, lateness)
}

fn paint_winnowing(pen: Pen, kernels: Kernels, evening: Evening, outfit: Outfit) {
  (floor, wind) = (evening.floor, evening.wind)
  progress = gathering_progress(evening)
  gathered = span(0.1, 0.82).share(progress)
  (pose, stance) = (pose_of(evening), Stance(evening.lift.lip_height()))
  load = if progress > 0.0 { grains_of(floor.mat) } else { floor.basket }
  arrived = if progress > 0.0 { span(0.3, 1.0).share(gathered) } else { 1.0 }

  winnower.paint(pen, outfit, stance, pose.place(-0.25, -0.1), wind.speed_at(-0.7), wind.seconds)
  grains.paint_heap(pen, kernels, floor.mat, gathered, pose.place(-0.3, 0.0))
  grains.paint_air(pen, kernels, floor.air)
  wicker.paint(pen, pose, kernels, load, arrived * F64(load.size) / F64(floor.harvest.size))
  winnower.paint_near_arm(pen, stance, pose.place(-0.36, -0.13))
}

fn gathering_progress(evening: Evening) -> F64 {
  match evening.phase {
    :gathering(done) => F64(done) / F64(gathering_ticks)
    :putting_back(gathered) => F64(gathered) / F64(gathering_ticks)
    else => 0.0
  }
}

// Whenever grain can leave it, the basket's lip is drawn just where the rules have it.
spec fn shows_lip(evening: Evening, pose: Pose) -> Bool {
  evening.phase is :gathering(_) | :putting_back(_)
    or identical(pose.lip, vec2(0.0, evening.lift.lip_height()))
}

fn pose_of(evening: Evening) -> Pose {
  (height, angle) = (evening.lift.lip_height(), 0.55 * evening.basket.tilt.sqrt())
  if evening.phase is not :gathering(_) | :putting_back(_) {
    return Pose { lip: vec2(0.0, height), angle }
  }

  // She dips the basket to take in the heap, as far as the height below, and then lifts it again.
  progress = gathering_progress(evening)
  dip = span(0.0, 0.2).ease(progress) - span(0.8, 1.0).ease(progress)
  depth = min(height, below_middle.high) - below_middle.low
  Pose { lip: vec2(0.12 * dip, height - depth * dip), angle }
}

fn Scene.fit_window(edit self) {
  (css_width, css_height) = Window.size()
  area = F64(max(css_width * css_height, 1))
  sharpness = min(window.device_pixel_ratio, (most_pixels / area).sqrt())
  width = (F64(css_width) * sharpness).to_int_clamped(1, 10_000)
  height = (F64(css_height) * sharpness).to_int_clamped(1, 10_000)
  camera = Camera(F64(width), F64(height), headroom: headroom_in(css_width, css_height) * sharpness)
  if camera == @camera { return }
  @pen.canvas.width = width
  @pen.canvas.height = height
  @meadow = Meadow(camera)
  @camera = camera
}

// The land darkens only a little, since the grass has to stay readable to the end.
fn paint_twilight(pen: Pen, camera: Camera, lateness: F64) {
  shade = pen.create_linear_gradient(0, 1.2, 0, 1.55)
  shade.add_color_stop(0, hex(0x2a1840).css(alpha: 0.3 * lateness * lateness))
  shade.add_color_stop(1, hex(0x2a1840).css(alpha: 0.0))
  pen.fill_style = shade
  pen.fill_rect(camera.left, camera.bottom, camera.width(), camera.height())
}
