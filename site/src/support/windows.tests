// The sizes of window in which the page tests check that things are in view.
import test_tabs { BoundingBox }

// A small phone on its side, less the browser's bars.
pub const low_windows: List<(Int, Int)> = [(568, 232), (640, 256)]

pub const windows: List<(Int, Int)> = [
  (320, 568), (360, 640), (360, 660), (375, 553), (390, 844), (700, 700), (701, 720), (720, 1024),
  (480, 320), (568, 320), (720, 560), (800, 370), (1024, 768), (1151, 501), (1280, 720),
] + low_windows

// Expects each box to be wholly inside the frame, with none over another.
pub fn expect_tidy(boxes: [BoundingBox], frame: BoundingBox) {
  for index, box in boxes {
    expect frame.x <= box.x and box.x + box.width <= frame.x + frame.width
    expect frame.y <= box.y and box.y + box.height <= frame.y + frame.height
    expect (frame, boxes[..index].filter(other => other.overlaps(box))) == (frame, [])
  }
}

pub fn whole_window(width: Int, height: Int) -> BoundingBox {
  BoundingBox { x: 0.0, y: 0.0, width: F64(width), height: F64(height) }
}
