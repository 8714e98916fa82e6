// Reads the picture on the canvas. A point of the field is in meters, as camera.stet has it.
import test_tabs { BoundingBox, BrowserTab, TestColor, css }
import ../layout { headroom_in }
import ../paint/camera { Camera }
import ./player { first_wind, open_page }

// This window is large enough to tell one blade or grain from the next.
pub fn open_field(address: Str = first_wind) -> BrowserTab {
  open_page(address: address, width: 800, height: 600)
}

fn camera_of(tab: BrowserTab) -> Camera {
  canvas = tab.bounding_box(css("canvas"))
  headroom =
    headroom_in(canvas.width.to_int_clamped(1, 9999), canvas.height.to_int_clamped(1, 9999))
  Camera(canvas.width, canvas.height, headroom: headroom)
}

// Where a point of the field is in the window, in pixels.
pub fn pixel_of(tab: BrowserTab, x: F64, y: F64) -> (F64, F64) {
  camera = camera_of(tab)
  ((x - camera.left) * camera.pixels_per_meter, (camera.top - y) * camera.pixels_per_meter)
}

// The point of the field that a pixel shows.
pub fn point_of(tab: BrowserTab, across: F64, down: F64) -> (F64, F64) {
  camera = camera_of(tab)
  (camera.left + across / camera.pixels_per_meter, camera.top - down / camera.pixels_per_meter)
}

pub fn color_at(tab: BrowserTab, x: F64, y: F64) -> TestColor {
  (across, down) = pixel_of(tab, x, y)
  tab.color_at(css("canvas"), across, down)
}

// Nine pixels around a point of the field, which are this far apart across and down.
pub fn colors_around(tab: BrowserTab, x: F64, y: F64, apart: (F64, F64)) -> List<TestColor> {
  (across, down) = pixel_of(tab, x, y)
  List.filled_by(9, i => {
    tab.color_at(css("canvas"), across + F64(i % 3 - 1) * apart.0, down + F64(i / 3 - 1) * apart.1)
  })
}

// The average of a small patch, since one pixel may fall between two blades or grains.
pub fn color_near(tab: BrowserTab, x: F64, y: F64) -> TestColor {
  colors = colors_around(tab, x, y, (7.0, 5.0))
  TestColor {
    r: colors.sum(it => it.r) / 9,
    g: colors.sum(it => it.g) / 9,
    b: colors.sum(it => it.b) / 9,
  }
}

// All that the basket and its load sweep through, at any height or tilt.
pub fn reach_of_basket(tab: BrowserTab) -> BoundingBox {
  ((left, top), (right, bottom)) = (pixel_of(tab, -0.68, 3.2), pixel_of(tab, 0.15, 1.18))
  BoundingBox { x: left, y: top, width: right - left, height: bottom - top }
}
