// Small strokes that all of the painters share.
import browser
import math { tau }
import ./color { Color }

pub type Pen = CanvasRenderingContext2D

// A number from 0 to 1 that looks random, and is always the same for the same arguments.
pub fn scatter(index: Int, salt: Int) -> F64 {
  ((F64(index) * 12.9898 + F64(salt) * 78.233).sin() * 43758.5453).floor_mod(1.0)
}

pub fn oval(pen: Pen, x: F64, y: F64, half_width: F64, half_height: F64, turn: F64 = 0.0) {
  pen.begin_path()
  pen.ellipse(x, y, half_width, half_height, turn, 0, tau)
  pen.fill()
}

// An oval of light that fades to nothing at its edge.
pub fn glow(pen: Pen, x: F64, y: F64, half_width: F64, half_height: F64, color: Color, alpha: F64) {
  light = pen.create_radial_gradient(0, 0, 0, 0, 0, 1)
  light.add_color_stop(0, color.css(alpha: alpha))
  light.add_color_stop(0.45, color.css(alpha: alpha * 0.45))
  light.add_color_stop(1, color.css(alpha: 0.0))
  pen.save()
  pen.transform(half_width, 0, 0, half_height, x, y)
  pen.fill_style = light
  pen.fill_rect(-1, -1, 2, 2)
  pen.restore()
}

pub fn polygon(pen: Pen, corners: [(F64, F64)]) {
  pen.begin_path()
  for (x, y) in corners { pen.line_to(x, y) }
  pen.fill()
}

pub fn line(pen: Pen, width: F64, points: [(F64, F64)]) {
  pen.line_width = width
  pen.begin_path()
  for (x, y) in points { pen.line_to(x, y) }
  pen.stroke()
}

// A gradient from one height to another.
pub fn upright_gradient(pen: Pen, from: F64, to: F64, colors: [Color]) -> CanvasGradient {
  gradient = pen.create_linear_gradient(0, from, 0, to)
  for index, color in colors {
    gradient.add_color_stop(F64(index) / F64(colors.size - 1), color.css())
  }

  gradient
}

// A canvas off the screen, for pictures that are painted once and stamped many times.
pub fn blank_sheet(width: Int, height: Int) -> Pen {
  canvas = document.create_element("canvas")
  canvas.width = width
  canvas.height = height
  canvas.get_context("2d") else panic("a new canvas has a 2D context")
}
