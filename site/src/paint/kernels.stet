// A sheet of one crop's seeds and husks, in a few shades and at every angle.
import browser
import math { pi, tau }
import ../rules/crop { Crop }
import ../rules/grain { Grain, Kind }
import ./brush { Pen, blank_sheet, oval }
import ./color { Color, hex }

// Seeds are always warm and husks are always pale, as they are in the counts and the chart.
// Grains are drawn several times their real size. `size` is a seed's length in meters, and
// `plumpness` is its width as a share of that.
pub data Look { seed: Color, husk: Color, size: F64, plumpness: F64 }

pub table look_of(crop: Crop) -> Look {
  :wheat  => Look { seed: hex(0xf0a232), husk: hex(0xfff4d8), size: 0.04, plumpness: 0.55 }
  :rice   => Look { seed: hex(0xe8935c), husk: hex(0xfffaf0), size: 0.042, plumpness: 0.4 }
  :millet => Look { seed: hex(0xffd23e), husk: hex(0xf3d9cf), size: 0.026, plumpness: 0.92 }
  :beans  => Look { seed: hex(0xdb5540), husk: hex(0xe9e0b4), size: 0.052, plumpness: 0.62 }
  :barley => Look { seed: hex(0xe6b15c), husk: hex(0xf6f3e6), size: 0.046, plumpness: 0.46 }
}

const cell = 32
const angles = 16
const shades = 3

pub type Kernels { pub readonly crop: Crop, look: Look, sheet: HTMLCanvasElement }

pub fn Kernels.new(crop: Crop) -> Kernels {
  look = look_of(crop)
  pen = blank_sheet(angles * cell, Kind.all.size * shades * cell)
  for kind in Kind.all {
    for shade in 0..shades {
      for angle in 0..angles {
        pen.set_transform(
          cell / 2,
          0,
          0,
          cell / 2,
          angle * cell + cell / 2,
          row_of(kind, shade) * cell + cell / 2,
        )
        pen.rotate(tau * F64(angle) / F64(angles))
        light = 1.0 - 0.09 * F64(shade)
        match kind {
          :seed => paint_seed(pen, look.seed * light, look.plumpness)
          :husk => paint_husk(pen, look.husk * light)
        }
      }
    }
  }

  Kernels { crop, look, sheet: pen.canvas }
}

// A grain's weight sets its size. It also picks its shade and its angle at rest, so that it looks
// the same wherever it is. `turns` is how far it has tumbled.
pub fn Kernels.stamp(self, pen: Pen, grain: Grain, x: F64, y: F64, turns: F64 = 0.0) {
  sizes = if grain.kind == :seed { @crop.seeds } else { @crop.husks }
  size = @look.size * (0.9 + 0.45 * sizes.milligrams.share(F64(grain.weight) / 1000.0))
  angle = (grain.weight + (turns * F64(angles)).to_int_clamped(-9999, 9999)).floor_mod(angles)
  top = row_of(grain.kind, grain.weight % shades) * cell
  pen.draw_image(@sheet, angle * cell, top, cell, cell, x - size / 2.0, y - size / 2.0, size, size)
}

fn row_of(kind: Kind, shade: Int) -> Int { Int(kind) * shades + shade }

fn paint_seed(pen: Pen, color: Color, plumpness: F64) {
  pen.fill_style = color.toward(hex(0x40200c), 0.6).css()
  oval(pen, 0.0, 0.0, 0.88, 0.88 * plumpness)
  pen.fill_style = color.css()
  oval(pen, 0.0, 0.06, 0.76, 0.72 * plumpness)
}

// A husk is a thin, curled flake.
fn paint_husk(pen: Pen, color: Color) {
  pen.fill_style = color.css(alpha: 0.92)
  pen.begin_path()
  pen.ellipse(0, -0.2, 0.9, 0.7, 0, 0, pi)
  pen.quadratic_curve_to(0, 0.1, 0.9, -0.2)
  pen.fill()
}
