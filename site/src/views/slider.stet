// The browser's slider, which takes effect in its turn, and not under a finger that's scrolling.
import browser
import ./typing { finish_typing, is_typing }

data Point { x: F64, y: F64 }

// The browser moves the handle as soon as a finger lands. That move is held back as `wanted` until
// the touch turns out to be a tap or a sideways drag.
type Finger = free | undecided(start: Point, wanted: Int?) | scrolling

pub view Slider(position: Int, on.move: Int, ...input) {
  var finger = Finger.free

  // A mouse moves a slider before it takes the focus from a field, and a finger never takes it. So
  // this ends the typing first. That may move the handle, which then goes back under the pointer.
  fn take_hold(wanted: Int?) {
    @finger = :free
    if wanted is none and not is_typing() { return }

    pressed_at = wanted else position
    if await finish_typing() { on.move(pressed_at) }
  }

  fn hear_input(handle: EventHandle, moved_to: Int) {
    if @finger == :free { return on.move(moved_to) }
    if @finger is :undecided(start, _) { @finger = :undecided(start, moved_to) }
    if browser.event_of(handle)?.target?.as<HTMLInputElement>() is some(slider) {
      slider.value = "{position}"
    }
  }

  fn follow(handle: EventHandle) {
    :undecided(start, wanted) = @finger else return
    now = only_touch(handle) else return
    if (now.x - start.x).abs() > (now.y - start.y).abs() { await take_hold(wanted) }
  }

  fn lift() {
    if @finger is :undecided(_, wanted) { await take_hold(wanted) } else { @finger = :free }
  }

  <input
    type="range"
    value={position}
    on.mousedown={if event.button == 0 { await take_hold(none) }}
    on.touchstart={
      @finger = only_touch(event.handle).map(start => Finger.undecided(start, none)) else :scrolling
    }
    on.touchmove={await follow(event.handle)}
    on.pointercancel={if @finger != :free { @finger = :scrolling }}
    on.touchend={await lift()}
    on.touchcancel={@finger = :free}
    on.input={hear_input(event.handle, value)}
    ...
  />
}

// Where the finger is, or none if there are several, as in a pinch.
fn only_touch(handle: EventHandle) -> Point? {
  [touch] = (try browser.event_of(handle)?.as<TouchEvent>()).touches else return none
  Point { x: touch.client_x, y: touch.client_y }
}
