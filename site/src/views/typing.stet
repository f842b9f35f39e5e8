// A typed share or forecast is an entry, which takes effect when its field is left. This has the
// field be left just before the next control acts, so that things happen in the order they're done.
//
// It finds such a field by the attribute `data-entry`. So give that to any new field whose
// `on.change` changes the plan. A form's fields don't have it, since they wait for its Save.
import browser
import ../workspace

// An entry whose field is about to be left. Its `on.change` only runs once the code that leaves the
// field has returned or waited, so that code can't see at once how the entry fared.
data Entry { outside_changes_before: Int }

fn Entry.new() -> Entry { Entry { outside_changes_before: workspace.outside_changes } }

// An entry is dropped if it finds this tab out of date. The press that ended it was meant for the
// old plan too, and has to be dropped with it.
fn Entry.was_dropped(self) -> Bool { workspace.outside_changes != @outside_changes_before }

fn typed_field() -> Element? { document.query_selector("[data-entry]:focus") }

pub fn is_typing() -> Bool { typed_field() is not none }

// For a control that acts before its click, as a slider does. It ends any entry, and waits for the
// effect. Returns false if the entry was dropped.
pub fn finish_typing() -> Bool {
  field = typed_field() else return true
  entry = Entry()
  field.blur()
  await next_draw()
  not entry.was_dropped()
}

// A click can't wait, so one listener ends the entry, and leaves it here for the next to look at.
var ended_by_click: Entry? = none

// For every button, link and label. These listeners run in this order, before the control's own.
pub fn finish_typing_on_click() {
  document.on_mousedown(press => stay_in_field(press))
  document.on_click(click => leave_field(click), capture: true)
  document.on_click(click => drop_with_entry(click), capture: true)
}

// A press would leave the field as it begins, and the entry could then move another control under
// the pointer before the click came.
fn stay_in_field(press: Event) {
  if is_typing() and control_of(press) is not none { press.prevent_default() }
}

fn leave_field(click: Event) {
  if not is_typing() { return }
  @ended_by_click = Entry()
  control_of(click)?.focus(focus_visible: false, prevent_scroll: true)
}

fn drop_with_entry(click: Event) {
  entry = @ended_by_click.take() else return
  if not entry.was_dropped() { return }
  click.stop_propagation()
  click.prevent_default()
}

fn control_of(event: Event) -> Element? { event.target?.as<Element>()?.closest("a, button, label") }
