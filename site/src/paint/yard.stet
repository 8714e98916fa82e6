// The bare earth of the threshing floor, with the mat and the sheaves.
import browser
import ../rules/floor { mat_span }
import ../rules/span { Span, span }
import ./brush { Pen, glow, line, oval, polygon, scatter, upright_gradient }
import ./camera { Camera, ground_at }
import ./color { hex }
import ./meadow { clearing_across, clearing_depth, farthest, reaped_from }

pub const mat_depth = span(0.9, 1.1)

pub fn paint_stubble(pen: Pen, camera: Camera) {
  (back, front) = (ground_at(farthest) + 0.02, ground_at(1.3))
  left = reaped_from - 0.2
  pen.fill_style =
    upright_gradient(pen, back, front, [hex(0x37342f), hex(0x45322a), hex(0x4a3428), hex(0x523726)])
  polygon(pen, [
    (left * farthest, back),
    (camera.right, back),
    (camera.right, front),
    (left * 1.3, front),
  ])
  pen.stroke_style = "rgb(190 150 90 / 0.22)"
  pen.line_width = 0.007
  pen.begin_path()
  for stalk in 0..700 {
    nearness = farthest * 1.08.powi(stalk % 13)
    (x, y) = (span(reaped_from * nearness, camera.right).at(scatter(stalk, 8)), ground_at(nearness))
    pen.move_to(x, y)
    pen.line_to(x + 0.03 * (scatter(stalk, 9) - 0.5), y + 0.07 * nearness)
  }

  pen.stroke()
}

pub fn paint_earth(pen: Pen) {
  (back, front) = (ground_at(clearing_depth.low), ground_at(clearing_depth.high))
  half_width = (clearing_across.high - clearing_across.low) / 2.0
  pen.fill_style = upright_gradient(pen, back, front, [hex(0x4a3428), hex(0x684832), hex(0x523726)])
  oval(
    pen,
    clearing_across.at(0.5),
    (back + front) / 2.0,
    half_width + 0.2,
    (back - front) / 2.0 + 0.08,
  )
  for patch in 0..40 {
    pen.fill_style = if patch % 2 == 0 {
      "rgb(30 15 10 / 0.07)"
    } else {
      "rgb(255 210 150 / 0.035)"
    }

    (x, y) = (span(-1.3, 2.4).at(scatter(patch, 1)), span(-0.45, 0.4).at(scatter(patch, 2)))
    oval(pen, x, y, span(0.08, 0.3).at(scatter(patch, 3)), 0.018)
  }
}

pub fn paint_mat(pen: Pen) {
  glow(pen, 0.3, -0.04, 1.5, 0.3, hex(0x1c0f0c), 0.5)
  paint_band(pen, mat_span, "#25305c")
  for (from, to) in [(0.02, 0.06), (0.94, 0.98)] {
    paint_band(pen, span(mat_span.at(from), mat_span.at(to)), "#b4472f")
  }

  for share in [0.075, 0.917] {
    paint_band(pen, span(mat_span.at(share), mat_span.at(share + 0.008)), "#8f9bc4")
  }

  pen.stroke_style = "rgb(150 170 230 / 0.13)"
  for thread in 1..10 {
    nearness = mat_depth.at(F64(thread) / 10.0)
    line(pen, 0.006, [on_ground(mat_span.low, nearness), on_ground(mat_span.high, nearness)])
  }
}

fn paint_band(pen: Pen, across: Span, color: Str) {
  pen.fill_style = color
  polygon(pen, [
    on_ground(across.low, mat_depth.low), on_ground(across.high, mat_depth.low),
    on_ground(across.high, mat_depth.high), on_ground(across.low, mat_depth.high),
  ])
}

pub fn on_ground(x: F64, nearness: F64) -> (F64, F64) { (x * nearness, ground_at(nearness)) }

pub fn paint_sheaves(pen: Pen) {
  for (x, nearness) in [
    (5.2, 0.34), (7.4, 0.35), (7.9, 0.37), (5.3, 0.47), (5.6, 0.5), (4.1, 0.68),
  ] {
    pen.save()
    pen.transform(nearness, 0, 0, nearness, x * nearness, ground_at(nearness))
    paint_sheaf(pen)
    pen.restore()
  }
}

// A bundle of straw that's tied at the waist.
fn paint_sheaf(pen: Pen) {
  glow(pen, 0.2, 0.0, 0.55, 0.08, hex(0x1c0f0c), 0.6)
  for straw in 0..24 {
    side = (F64(straw * 7 % 24) - 11.5) / 24.0
    top = 0.9 - side * side * 0.6 - 0.08 * scatter(straw, 6)
    shadow = side * 0.8 + 0.35 + 0.25 * scatter(straw, 7)
    pen.stroke_style = hex(0xb48a50).toward(hex(0x553a26), shadow).css()
    line(pen, 0.03, [(side * 0.46, 0.0), (side * 0.17, 0.52), (side * 0.4, top)])
  }

  pen.stroke_style = "#6c3022"
  line(pen, 0.035, [(-0.08, 0.52), (0.08, 0.51)])
}
