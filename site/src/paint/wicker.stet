// The basket, which tips about its lip.
import browser
import math { pi }
import vectors { Vec2, vec2 }
import ../rules/grain { Grain }
import ./brush { Pen, line, scatter }
import ./kernels { Kernels }

const width = 0.64
const depth = 0.17

// How the basket is held. The angle is in radians, and grows as it's tipped.
pub data Pose { lip: Vec2<F64>, angle: F64 }

// Where a point of the basket is, given where it would be from the lip if the basket were level.
pub fn Pose.place(self, x: F64, y: F64) -> Vec2<F64> {
  (sin, cos) = (@angle.sin(), @angle.cos())
  @lip + vec2(x * cos + y * sin, y * cos - x * sin)
}

// `fullness` runs from 0 to 1, and the last of the grains are on top.
pub fn paint(pen: Pen, pose: Pose, kernels: Kernels, grains: [Grain], fullness: F64) {
  pen.save()
  pen.translate(pose.lip.x, pose.lip.y)
  pen.rotate(-pose.angle)
  if fullness > 0.0 { paint_mound(pen, kernels, grains, fullness) }
  paint_bowl(pen)
  pen.restore()
}

fn paint_mound(pen: Pen, kernels: Kernels, grains: [Grain], fullness: F64) {
  shown = min(grains.size, 420)
  for index in grains.size - shown..grains.size {
    along = scatter(index, 1)
    height = (0.02 + 0.15 * fullness) * (along * pi).sin() * scatter(index, 2).sqrt()
    kernels.stamp(
      pen,
      grains[index],
      -0.03 - along * (width - 0.06) * (0.45 + 0.55 * fullness),
      height,
    )
  }
}

fn paint_bowl(pen: Pen) {
  pen.save()
  pen.fill_style = "#b57a3c"
  pen.begin_path()
  pen.move_to(0, 0)
  pen.bezier_curve_to(-0.14, -depth * 1.2, -width + 0.03, -depth * 1.45, -width, 0)
  pen.fill()
  pen.clip()
  pen.stroke_style = "#7d4a22"
  for row in 1..6 {
    y = -0.032 * F64(row)
    for stitch in 0..9 {
      x = -0.08 * (F64(stitch) + 0.5 * F64(row % 2))
      line(pen, 0.012, [(x, y), (x + 0.04, y)])
    }
  }

  pen.restore()
  pen.stroke_style = "#6b3d1c"
  line(pen, 0.028, [(-0.005, 0.0), (-width, 0.0)])
}
