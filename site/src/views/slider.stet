// The browser's slider, which takes effect in its turn.
import ./typing { finish_typing, is_typing }

pub view Slider(position: Int, on.move: Int, ...input) {
  // A mouse moves a slider before it takes the focus from a field, and a finger never takes it. So
  // this ends the typing first, and then puts the handle back where it was pressed.
  fn take_hold(pressed_at: Int) {
    if await finish_typing() { on.move(pressed_at) }
  }

  <input
    type="range"
    value={position}
    on.mousedown={if event.button == 0 and is_typing() { await take_hold(position) }}
    on.touchstart={if is_typing() { await take_hold(position) }}
    on.input={on.move(value)}
    ...
  />
}
