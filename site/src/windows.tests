// The sizes of window that the page is tried in.
import test_tabs { BoundingBox }

// Phones held both ways, a tablet and a laptop, which between them put the desk in each of its
// places.
pub const common_windows: List<(Int, Int)> = [
  (320, 568), (390, 844), (820, 1180), (844, 390), (915, 412), (1366, 650),
]

// The rest are at the edges of the style sheets' layouts, where there's least room.
pub const windows: List<(Int, Int)> = common_windows + [
  (320, 480), (360, 360), (400, 600), (481, 600), (560, 600), (641, 600), (667, 375), (768, 600),
  (900, 360), (901, 360), (901, 560), (940, 600), (980, 600), (1024, 560), (1080, 600), (1151, 600),
  (1280, 559), (1280, 800),
]

// Whether the box is drawn, and all of it is in a window of this size.
pub fn is_in_window(box: BoundingBox, width: Int, height: Int) -> Bool {
  box.height > 0.0
    and 0.0 <= box.x <= F64(width) - box.width
    and 0.0 <= box.y <= F64(height) - box.height
}
