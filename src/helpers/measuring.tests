// Measures the page, so a test that uses this runs in Chromium.
import test_tabs { BrowserTab }

// Nothing that matches is cut off, or is off either side of the screen.
pub fn is_whole(tab: BrowserTab, target: Str, width: Int) -> Bool {
  boxes = tab.bounding_boxes(target)
  not boxes.is_empty()
    and boxes.all(box => box.x >= 0.0 and box.x + box.width <= F64(width))
    and not tab.overflows_horizontally(target)
}
