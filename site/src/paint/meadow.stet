// The field of grass. Each tuft shows the wind at the place where it stands, so the far rows, which
// take in more of the field, show a gust first.
import browser
import ../rules/span { span }
import ../rules/wind { Wind }
import ./brush { Pen, scatter, upright_gradient }
import ./camera { Camera, ground_at }
import ./color { hex }
import ./tufts { Tufts }

pub const farthest = 0.3

// Each row is this much nearer than the one behind it.
const row_ratio = 1.062

// The threshing floor is an oval of bare earth, in meters across and in nearness.
pub const clearing_across = span(-1.65, 2.75)
pub const clearing_depth = span(0.66, 1.4)

// Behind it, the field has been reaped from here on, so that the grain falls against dark ground.
pub const reaped_from = -0.75

// `x` is the tuft's place in the field, and not in the picture.
data Tuft { x: F64, nearness: F64, size: F64, shape: Int }

// The tufts that are in view, from the back to the front.
pub type Meadow { behind: List<Tuft>, in_front: List<Tuft> }

pub fn Meadow.new(camera: Camera) -> Meadow {
  var all = List<Tuft>(), nearness = farthest
  while ground_at(nearness) + 0.3 * nearness > camera.bottom {
    all.append(sow_row(camera, nearness, all.size))
    nearness *= row_ratio
  }

  all.retain(tuft => not is_cleared(tuft))
  Meadow {
    behind: all.filter(it => it.nearness < 1.0),
    in_front: all.filter(it => it.nearness >= 1.0),
  }
}

// Far tufts are larger and further apart, since so many more of them are in view.
fn sow_row(camera: Camera, nearness: F64, first_id: Int) -> List<Tuft> {
  spacing = 0.17 / min(nearness, 1.0).sqrt()
  left = camera.left / nearness - 0.6
  count = ((camera.width() / nearness + 0.9) / spacing).to_int_clamped(0, 1000)
  List.filled_by(count, index => {
    id = first_id + index
    Tuft {
      x: left + (F64(index) + scatter(id, 1)) * spacing,
      nearness: nearness * span(0.98, 1.02).at(scatter(id, 2)),
      size: span(0.85, 1.15).at(scatter(id, 3)) / min(nearness, 1.0).pow(0.2),
      shape: (scatter(id, 4) * F64(tufts.shapes)).to_int_clamped(0, tufts.shapes - 1),
    }
  })
}

fn is_cleared(tuft: Tuft) -> Bool {
  across = clearing_across.share(tuft.x * tuft.nearness) - 0.5
  deep = clearing_depth.share(tuft.nearness) - 0.5
  across.hypot(deep) < 0.5 or (tuft.x > reaped_from and tuft.nearness < 1.25)
}

pub fn paint_soil(pen: Pen, camera: Camera) {
  back = ground_at(farthest) + 0.02
  pen.fill_style = upright_gradient(pen, back, -1.2, [hex(0x3f6040), hex(0x27452f), hex(0x1a3024)])
  pen.fill_rect(camera.left, camera.bottom, camera.width(), back - camera.bottom)
}

// Whether this is the wind's speed at the spot in the field that's seen at x and y in the picture.
pub spec fn shows_wind(wind: Wind, speed: F64, x: F64, y: F64) -> Bool {
  any place: F64 {
    any nearness: F64 {
      identical((x, y), (place * nearness, ground_at(nearness)))
        and identical(speed, wind.speed_at(place))
    }
  }
}

pub fn Meadow.paint_behind(self, pen: Pen, sheet: Tufts, wind: Wind) {
  for tuft in @behind { tuft.paint(pen, sheet, wind) }
}

pub fn Meadow.paint_in_front(self, pen: Pen, sheet: Tufts, wind: Wind) {
  for tuft in @in_front { tuft.paint(pen, sheet, wind) }
}

fn Tuft.paint(self, pen: Pen, sheet: Tufts, wind: Wind) {
  (x, y) = (@x * @nearness, ground_at(@nearness))
  sheet.stamp(pen, @shape, wind.speed_at(@x), x, y, @size * @nearness)
}
