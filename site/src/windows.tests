// The windows that the tests try, as widths and heights, and helpers that compare boxes.
import test_tabs { BoundingBox }

// These are two phones, one of them held both ways, and a laptop.
pub const few_windows = [(320, 568), (568, 320), (800, 390), (1280, 720)]

// These have sizes on each side of the styles' breaks.
pub fn windows_of_every_shape() -> List<(Int, Int)> {
  widths = [320, 360, 412, 500, 567, 568, 701, 801, 901, 1001, 1920]
  heights = [320, 360, 381, 430, 480, 520, 521, 541, 620, 700, 1100]
  [(320, 568), (360, 370), (400, 400), (401, 400), (667, 375)] + allowed_pairs(widths, heights)
}

// These are the screens of real devices, and round sizes, which mostly lie between the breaks.
pub fn everyday_windows() -> List<(Int, Int)> {
  widths = [320, 412, 568, 640, 700, 768, 860, 901, 1024, 1366]
  heights = [320, 360, 412, 480, 541, 600, 700, 900]
  [(390, 700), (820, 1100), (844, 390), (1024, 768), (1280, 560), (1280, 720), (1366, 620)]
    + allowed_pairs(widths, heights)
}

// README.md allows any window of at least 320 by 360, or of at least 568 by 320.
fn allowed_pairs(widths: [Int], heights: [Int]) -> List<(Int, Int)> {
  widths
    .flat_map(width => heights.map(height => (width, height)))
    .filter(((width, height)) => width >= 568 or height >= 360)
}

pub fn is_inside(box: BoundingBox, outer: BoundingBox) -> Bool {
  outer.x <= box.x
    and outer.y <= box.y
    and box.x + box.width <= outer.x + outer.width
    and box.y + box.height <= outer.y + outer.height
}

pub fn is_in_window(box: BoundingBox, width: Int, height: Int) -> Bool {
  is_inside(box, BoundingBox { x: 0.0, y: 0.0, width: F64(width), height: F64(height) })
}
