import test_tabs { BrowserTab, css }
import ../testing/controls { open_phone }
import ../testing/gestures { along, click_along, drag_by_finger }
import ../testing/readings { percents }

with test_tabs

// Swipes up from a point of a slider, and this many pixels to the right. The page has to scroll.
fn swipe(tab: BrowserTab, slider: Str, percent: Int, drift: F64 = 0.0) {
  (x, y) = along(tab, slider, percent)
  tab.finger_down(slider, x, y)
  before = tab.bounding_box(slider).y
  tab.finger_move(slider, x + drift, y - 120.0)
  tab.finger_up()
  expect tab.bounding_box(slider).y < before
}

test "a swipe that begins on a slider scrolls the page, and changes nothing" {
  set_time_limit(120s)
  tab = open_phone()
  swipe(tab, each("Kaveri’s bank share", "Traffic"), 80)
  expect percents(tab, :bank) == "45/25/30/0" and tab.value("Kaveri’s bank share") == "45"
  expect tab.value("Traffic") == "100" and tab.has_text(css(".surge"), "100% of forecast")
  expect tab.count(css(".draft, .unsaved")) == 0 and tab.is_disabled("Undo")
}

test "a handle that's dragged sideways follows the finger, as one step of Undo" {
  set_time_limit(120s)
  tab = open_phone()
  drag_by_finger(tab, "Kaveri’s bank share", 45, 78)
  expect percents(tab, :bank) == "78/10/12/0" and tab.count(css(".draft, .unsaved")) == 2
  tab.tap("Undo")
  expect percents(tab, :bank) == "45/25/30/0" and tab.is_disabled("Undo")
}

fn state_of(tab: BrowserTab) -> (Text, Text?) { (tab.screen(), tab.stored(:local, "plan")) }

test "no swipe that scrolls changes what's shown, stored or typed, or what Undo and Redo do" {
  set_time_limit(240s)
  (slider, handle) = each(("Kaveri’s bank share", 60), ("Teesta’s card share", 15), ("Traffic", 33))
  tab = open_phone()

  // This leaves a step to undo, a step to redo, and a share that's still being typed.
  tab.type("Kaveri’s bank share", "60")
  tab.type("Kaveri’s wallet share", "10")
  tab.click("Undo")
  tab.type("Kaveri’s card share in percent", "70")
  before = state_of(tab)
  for percent in [0, handle, handle + 4, 100] {
    for drift in [0.0, if percent > 50 { -90.0 } else { 90.0 }] {
      swipe(tab, slider, percent, drift: drift)
      expect state_of(tab) == before
      tab.scroll_by(css("main"), 0.0, -2000.0)
    }
  }

  tab.type("Kaveri’s card share in percent", "50")
  tab.click("Redo")
  expect tab.value("Kaveri’s wallet share") == "10"
  for _ in 0..2 { tab.click("Undo") }

  expect tab.is_disabled("Undo") and tab.is_disabled("Discard")
}

test "after a swipe, a slider still follows the plan, the keyboard, the mouse and a finger" {
  set_time_limit(120s)
  (tab, slider) = (open_phone(), "Kaveri’s bank share")
  swipe(tab, slider, 80)
  drag_by_finger(tab, "Narmada’s bank share", 25, 50)
  expect tab.value(slider) == "30"
  tab.press_in(slider, "right")
  expect tab.value("{slider} in percent") == "31"
  swipe(tab, slider, 80)
  click_along(tab, slider, 60)
  expect tab.value("{slider} in percent") == "60"
  swipe(tab, slider, 80)
  drag_by_finger(tab, slider, 60, 10)
  expect tab.value("{slider} in percent") == "10"
}

test "a touch that's interrupted before it's a drag or a tap changes nothing" {
  (tab, slider) = (open_phone(), "Kaveri’s bank share")
  before = state_of(tab)
  (x, y) = along(tab, slider, 80)
  tab.finger_down(slider, x, y)
  expect state_of(tab) == before
  tab.cancel_touch()
  expect state_of(tab) == before
  tab.press_in(slider, "right")
  expect tab.value("{slider} in percent") == "46"
}
