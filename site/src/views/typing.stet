// A typed share or forecast counts once its field is left. This has that happen at the right time.
// If the entry finds this tab out of date, the press that ended it was meant for the old plan too,
// and is dropped with it.
import browser
import ../workspace

// How many changes this tab had heard from others when the latest click came.
var heard_at_click = 0

fn typed_field() -> Element? {
  document.query_selector("input[inputmode]:focus:not(dialog *)")
}

pub fn is_typing() -> Bool { typed_field() is not none }

// Leaves any field that's being typed in, and waits for its effect. Returns false if this tab was
// out of date.
pub fn finish_typing() -> Bool {
  field = typed_field() else return true
  heard = workspace.outside_changes
  field.blur()
  await next_draw()
  workspace.outside_changes == heard
}

// A press would leave the field as it begins, and what was typed could then move another control
// under the pointer. So the field is left when the click comes, just before its control hears it.
pub fn finish_typing_on_click() {
  document.on_mousedown(event => keep_focus(event))
  document.on_click(event => move_focus(event), capture: true)

  // The entry takes effect between these two listeners.
  document.on_click(event => drop_if_out_of_date(event), capture: true)
}

fn keep_focus(press: Event) {
  if is_typing() and control_of(press) is not none { press.prevent_default() }
}

fn move_focus(click: Event) {
  @heard_at_click = workspace.outside_changes
  if is_typing() {
    control_of(click)?.focus(focus_visible: false, prevent_scroll: true)
  }
}

fn drop_if_out_of_date(click: Event) {
  if workspace.outside_changes == @heard_at_click { return }
  click.stop_propagation()
  click.prevent_default()
}

fn control_of(event: Event) -> Element? { event.target?.as<Element>()?.closest("a, button, label") }
