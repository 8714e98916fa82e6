// The sky and the hills, which are the evening's clock.
import browser
import ../rules/span { span }
import ./brush { Pen, glow, oval, scatter, upright_gradient }
import ./camera { Camera }
import ./color { Color, along, hex, stop }

// These ramps run from the start of the evening to sunset.
const zenith = [stop(0.0, 0x3f76a6), stop(0.6, 0x3d5590), stop(1.0, 0x1d2250)]
const midsky = [stop(0.0, 0x9fb9bd), stop(0.6, 0xc3939a), stop(1.0, 0x6f4577)]
const skyline = [stop(0.0, 0xffe3a3), stop(0.6, 0xffbd73), stop(1.0, 0xf67d55)]
const sunlight = [stop(0.0, 0xfffbe6), stop(0.6, 0xffecb0), stop(1.0, 0xffb070)]
const far_hill = [stop(0.0, 0x7d8fa3), stop(0.6, 0x7a6c92), stop(1.0, 0x4a3865)]
const near_hill = [stop(0.0, 0x3c5c60), stop(0.6, 0x3b4660), stop(1.0, 0x262745)]

const storm_cloud = hex(0x353350)

const sun_radius = 0.2

pub fn paint(pen: Pen, camera: Camera, lateness: F64, seconds: F64, is_stormy: Bool) {
  colors = [along(skyline, lateness), along(midsky, lateness), along(zenith, lateness)]
  pen.fill_style = upright_gradient(pen, 1.4, camera.top + 0.1, colors)
  pen.fill_rect(camera.left, 1.0, camera.width(), camera.top)
  paint_stars(pen, camera, span(0.75, 1.0).ease(lateness), seconds)
  paint_sun(pen, camera, lateness)
  paint_clouds(pen, camera, lateness, seconds)
  if is_stormy { paint_storm(pen, camera, lateness, seconds) }
  paint_hills(pen, camera, lateness)
}

// The top of the sun meets the hills just as the daylight runs out.
fn paint_sun(pen: Pen, camera: Camera, lateness: F64) {
  x = camera.left * span(0.74, 0.66).at(lateness)
  y = span(2.45, far_ridge(x) - sun_radius).at(lateness)
  glow(pen, x, y, 3.4, 1.7, along(skyline, lateness), 0.75)
  glow(pen, x, y, 0.75, 0.75, along(sunlight, lateness), 0.9)
  pen.fill_style = along(sunlight, lateness).css()
  oval(pen, x, y, sun_radius, sun_radius)
}

fn paint_stars(pen: Pen, camera: Camera, brightness: F64, seconds: F64) {
  if brightness == 0.0 { return }
  for star in 0..70 {
    height = scatter(star, 2)
    twinkle = 0.75 + 0.25 * (seconds * 2.0 + F64(star)).sin()
    radius = span(0.004, 0.011).at(scatter(star, 3))
    pen.fill_style = hex(0xfff6e0).css(alpha: brightness * twinkle * height)
    x = span(camera.left, camera.right).at(scatter(star, 1))
    oval(pen, x, span(2.2, camera.top).at(height), radius, radius)
  }
}

fn paint_clouds(pen: Pen, camera: Camera, lateness: F64, seconds: F64) {
  color = along(skyline, lateness).toward(hex(0xffe9e0), 0.4 * (1.0 - lateness))
  for cloud in 0..7 {
    drift = scatter(cloud, 4) + seconds * span(0.001, 0.003).at(scatter(cloud, 5))
    x = span(camera.left - 2.0, camera.right + 2.0).at(drift.floor_mod(1.0))
    y = span(2.1, camera.top - 0.25).at(F64(cloud) / 6.0)
    length = span(0.7, 1.5).at(scatter(cloud, 6))
    glow(pen, x, y, length, 0.075, color, 0.6)
    glow(pen, x + length * 0.35, y + 0.06, length * 0.55, 0.08, color, 0.45)
  }
}

// A bank of dark cloud races overhead, and sinks as the evening goes on.
fn paint_storm(pen: Pen, camera: Camera, lateness: F64, seconds: F64) {
  base = span(2.85, 2.2).at(lateness)
  gloom = pen.create_linear_gradient(0, base - 0.3, 0, camera.top)
  gloom.add_color_stop(0, storm_cloud.css(alpha: 0.0))
  gloom.add_color_stop(1, storm_cloud.css(alpha: 0.9))
  pen.fill_style = gloom
  pen.fill_rect(camera.left, 1.0, camera.width(), camera.top)
  for cloud in 0..22 {
    drift = scatter(cloud, 9) + seconds * span(0.008, 0.016).at(scatter(cloud, 10))
    x = span(camera.left - 2.5, camera.right + 2.5).at(drift.floor_mod(1.0))
    height = F64(cloud) / 21.0
    thickness = span(0.2, 0.3 + (camera.top - base) * 0.4).at(height)
    glow(pen, x, span(base, camera.top).at(height), 2.4, thickness, storm_cloud, 0.7)
  }
}

// The hills are low where the sun sets, and high behind the basket, so that the pale grain falls
// against something dark.
fn far_ridge(x: F64) -> F64 {
  mountain = 1.0 * span(-2.4, 1.2).ease(x) - 0.45 * span(1.6, 4.5).ease(x)
  crags = 0.06 * (x * 1.9).sin() + 0.025 * (x * 5.3 + 1.0).sin() + 0.008 * (x * 13.0).sin()
  1.58 + mountain + crags
}

fn near_ridge(x: F64) -> F64 {
  1.4 + 0.62 * span(-1.9, 2.4).ease(x) + 0.05 * (x * 1.3 + 2.0).sin() + 0.015 * (x * 4.1).sin()
}

fn paint_hills(pen: Pen, camera: Camera, lateness: F64) {
  (far, near) = (along(far_hill, lateness), along(near_hill, lateness))
  haze = along(skyline, lateness)
  pen.fill_style = upright_gradient(pen, 1.2, 2.3, [far.toward(haze, 0.3), far, far * 0.86])
  paint_ridge(pen, camera, x => far_ridge(x))
  pen.fill_style = upright_gradient(pen, 1.1, 1.9, [near.toward(haze, 0.14), near])
  paint_ridge(pen, camera, x => near_ridge(x))
  paint_woods(pen, camera, near * 0.72)
}

fn paint_ridge(pen: Pen, camera: Camera, height_at: fn(F64) -> F64) {
  pen.begin_path()
  pen.move_to(camera.left, 1.0)
  for step in 0..=120 {
    x = span(camera.left, camera.right).at(F64(step) / 120.0)
    pen.line_to(x, height_at(x))
  }

  pen.line_to(camera.right, 1.0)
  pen.fill()
}

// A hedge along the far side of the field, with a poplar here and there.
fn paint_woods(pen: Pen, camera: Camera, color: Color) {
  spacing = 0.11
  pen.fill_style = color.css()
  first = (camera.left / spacing).to_int_clamped(-999, 0) - 1
  for tree in first..=(camera.right / spacing).to_int_clamped(0, 999) + 1 {
    size = span(0.06, 0.12).at(scatter(tree, 7))
    oval(pen, F64(tree) * spacing, 1.28, size * 1.1, size)
    if scatter(tree, 8) > 0.87 {
      oval(pen, F64(tree) * spacing, 1.38, size * 0.42, size * 2.3)
    }
  }
}
