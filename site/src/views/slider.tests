import test_tabs { BrowserTab, css }
import ../page_helpers { along, drag_by_finger, open_phone, percents }

with test_tabs

// Swipes up from a point of a slider, and this many pixels to the right. The page has to scroll.
fn swipe(tab: BrowserTab, slider: Str, percent: Int, drift: F64 = 0.0) {
  (x, y) = along(tab, slider, percent)
  tab.finger_down(slider, x, y)
  before = tab.bounding_box(slider).y
  tab.finger_move(slider, x + drift, y - 120.0)
  tab.finger_up()
  expect tab.bounding_box(slider).y < before
}

test "a swipe that begins on a slider scrolls the page, and changes nothing" {
  set_time_limit(120s)
  tab = open_phone()
  swipe(tab, each("Kaveri’s bank share", "Traffic"), 80)
  expect percents(tab, :bank) == "45/25/30" and tab.value("Kaveri’s bank share") == "45"
  expect tab.value("Traffic") == "100" and tab.has_text(css(".surge"), "100% of forecast")
  expect tab.count(css(".draft, .unsaved")) == 0 and tab.is_disabled("Undo")
}

test "a handle that's dragged sideways follows the finger, as one step of Undo" {
  set_time_limit(120s)
  tab = open_phone()
  drag_by_finger(tab, "Kaveri’s bank share", 45, 78)
  expect percents(tab, :bank) == "78/10/12" and tab.count(css(".draft, .unsaved")) == 2
  tab.tap("Undo")
  expect percents(tab, :bank) == "45/25/30" and tab.is_disabled("Undo")
}
