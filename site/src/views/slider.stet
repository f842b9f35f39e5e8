// The browser's slider, which takes effect in its turn, and not under a finger that's scrolling.
import browser
import ./typing { finish_typing, is_typing }

data Point { x: F64, y: F64 }

// The browser moves the handle as soon as a finger lands. That move is held back until the touch
// turns out to be a tap or a sideways drag. A finger that lands on the handle makes no move.
type Finger = free | undecided(start: Point, held_back: Int?) | scrolling

pub view Slider(position: Int, on.move: Int, ...input) {
  var finger = Finger.free

  // A mouse moves a slider before it takes the focus from a field, and a finger never takes it. So
  // the slider has to end the typing itself.
  fn move_after_typing(to: Int) {
    if await finish_typing() { on.move(to) }
  }

  // What was typed may move the handle, which then goes back to where it was as the press began.
  fn hold_handle() {
    if is_typing() { await move_after_typing(position) }
  }

  fn press_by_mouse() {
    @finger = :free
    await hold_handle()
  }

  // The touch has turned out to be a tap or a sideways drag.
  fn accept_touch(held_back: Int?) {
    @finger = :free
    if held_back is some(to) { await move_after_typing(to) } else { await hold_handle() }
  }

  fn hear_input(handle: EventHandle, moved_to: Int) {
    if @finger == :free { return on.move(moved_to) }
    if @finger is :undecided(start, _) { @finger = :undecided(start, moved_to) }
    if browser.event_of(handle)?.target?.as<HTMLInputElement>() is some(slider) {
      slider.value = "{position}"
    }
  }

  fn follow(handle: EventHandle) {
    :undecided(start, held_back) = @finger else return
    now = only_touch(handle) else return
    if (now.x - start.x).abs() > (now.y - start.y).abs() { await accept_touch(held_back) }
  }

  fn lift() {
    if @finger is :undecided(_, held_back) {
      await accept_touch(held_back)
    } else {
      @finger = :free
    }
  }

  <input
    type="range"
    value={position}
    on.mousedown={if event.button == 0 { await press_by_mouse() }}
    on.touchstart={
      @finger = only_touch(event.handle).map(start => Finger.undecided(start, none)) else :scrolling
    }
    on.touchmove={await follow(event.handle)}
    on.pointercancel={if @finger != :free { @finger = :scrolling }}
    on.touchend={await lift()}
    on.touchcancel={@finger = :free}
    on.input={hear_input(event.handle, value)}
    ...
  />
}

// Where the finger is, or none if there are several, as in a pinch.
fn only_touch(handle: EventHandle) -> Point? {
  [touch] = (try browser.event_of(handle)?.as<TouchEvent>()).touches else return none
  Point { x: touch.client_x, y: touch.client_y }
}
