// A sheet of tufts of grass, with each shape of tuft painted at each speed of wind. Stamping these
// is far quicker than painting every blade in every frame.
import browser
import ../rules/span { span }
import ../rules/wind { top_speed }
import ./brush { Pen, blank_sheet, oval, scatter, upright_gradient }
import ./color { hex }
import ./grass

pub const shapes = 4
const speeds = 64
const cells_across = 16
const blades = 13

// A cell's size in pixels, and where the middle of its tuft is, in meters from its left edge.
const cell_width = 200
const cell_height = 124
const pixels_per_meter = 300.0
const root = 0.19

pub type Tufts { sheet: HTMLCanvasElement }

pub fn Tufts.new() -> Tufts {
  pen = blank_sheet(cells_across * cell_width, shapes * speeds / cells_across * cell_height)
  for shape in 0..shapes {
    for level in 0..speeds {
      (left, top) = corner_of(shape, level)
      pen.set_transform(pixels_per_meter, 0, 0, pixels_per_meter, left, top + 2)
      pen.translate(root, 0)
      paint_tuft(pen, shape, F64(level) / F64(speeds - 1) * top_speed)
    }
  }

  Tufts { sheet: pen.canvas }
}

pub fn Tufts.stamp(self, pen: Pen, shape: Int, wind_speed: F64, x: F64, y: F64, size: F64) {
  level = (wind_speed / top_speed * F64(speeds - 1)).round().to_int_clamped(0, speeds - 1)
  (left, top) = corner_of(shape, level)
  scale = size / pixels_per_meter
  (width, height) = (F64(cell_width) * scale, F64(cell_height) * scale)
  pen.draw_image(@sheet, left, top, cell_width, cell_height, x - root * size, y, width, height)
}

fn corner_of(shape: Int, level: Int) -> (Int, Int) {
  cell = shape * speeds + level
  (cell % cells_across * cell_width, cell / cells_across * cell_height)
}

fn paint_tuft(pen: Pen, shape: Int, wind_speed: F64) {
  lean = grass.lean_in(wind_speed)
  for blade in 0..blades {
    id = shape * blades + blade
    length = span(0.2, 0.35).at(scatter(id, 1))
    foot = span(-0.11, 0.11).at(scatter(id, 2))
    splay = span(-0.3, 0.3).at(scatter(id, 3)) * (1.0 - 0.4 * lean)
    tip = grass.color_in(wind_speed) * span(0.72, 1.05).at(F64(blade) / F64(blades))
    shade = tip.toward(hex(0x1d3a2a), 0.8)
    height = length * (lean * 0.65).cos()
    pen.fill_style = upright_gradient(pen, 0.0, height, [shade, shade.toward(tip, 0.75), tip])
    paint_blade(pen, foot, length, lean + splay, has_head: blade % 4 == 0)
  }
}

// A blade bends a little near its foot, and by the whole of its lean at the tip.
fn paint_blade(pen: Pen, foot: F64, length: F64, lean: F64, has_head: Bool = false) {
  (knee_x, knee_y) = (foot + 0.55 * length * (lean * 0.3).sin(), 0.55 * length * (lean * 0.3).cos())
  (tip_x, tip_y) = (knee_x + 0.5 * length * lean.sin(), knee_y + 0.5 * length * lean.cos())
  half = if has_head { 0.004 } else { 0.009 }
  pen.begin_path()
  pen.move_to(foot - half, 0)
  pen.quadratic_curve_to(knee_x - half, knee_y + half * lean, tip_x, tip_y)
  pen.quadratic_curve_to(knee_x + half, knee_y - half * lean, foot + half, 0)
  pen.fill()
  if has_head { oval(pen, tip_x, tip_y, 0.007, 0.028, turn: -lean) }
}
