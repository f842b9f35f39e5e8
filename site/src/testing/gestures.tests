// Presses, taps and drags at exact places on the screen.
import test_tabs { BrowserTab }

// The point of a slider where its handle is, when that's this percentage of the way along.
pub fn along(tab: BrowserTab, slider: Str, percent: Int) -> (F64, F64) {
  (box, handle) = (tab.bounding_box(slider), 16.0)
  (handle / 2.0 + (box.width - handle) * F64(percent) / 100.0, box.height / 2.0)
}

pub fn click_along(tab: BrowserTab, slider: Str, percent: Int) {
  (x, y) = along(tab, slider, percent)
  tab.point_at(slider, x, y)
  tab.pointer_down()
  tab.pointer_up()
}

pub fn drag_by_finger(tab: BrowserTab, slider: Str, from: Int, to: Int) {
  (start, y) = along(tab, slider, from)
  tab.finger_down(slider, start, y)
  tab.finger_move(slider, along(tab, slider, to).0, y)
  tab.finger_up()
}

// Presses and lets go at one place on the screen, even if the page moves in between.
pub fn press_on(tab: BrowserTab, target: Str, by_touch: Bool) {
  box = tab.bounding_box(target)
  if by_touch {
    tab.finger_down(target, box.width / 2.0, box.height / 2.0)
    tab.finger_up()
  } else {
    tab.point_at(target, box.width / 2.0, box.height / 2.0)
    tab.pointer_down()
    tab.pointer_up()
  }
}
