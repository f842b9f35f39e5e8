// The saved plan, its history, and the part of it that's being looked at.
import storage
import extra/undo
import widgets/dialog
import widgets/toasts
import ./rules/drill { Scenario, run_drill }
import ./rules/example { example_plan }
import ./rules/methods { Method }
import ./rules/plan { Plan }
import ./rules/shares { Percent, Shares, with_share }
import ./rules/traffic { Surge }

// A run of moves of one slider. Each is worked out from the shares that the run began with, so
// rounding can't creep into the others, and the whole run is one step to undo.
data Slide { method: Method, gateway: Size, start: Shares }

type Choice = normal | outage(gateway: Text) | incident(name: Text)

live store = storage.slot("plan", example_plan(), on.outside_change: note_outside_change())
pub live plan = @store.value
pub live is_unreadable = @store.is_unreadable
var history = undo.History<Plan>.new(max_steps: 200)
var slide: Slide? = none
pub var outside_changes = 0
pub live can_undo = @history.can_undo()
pub live can_redo = @history.can_redo()

// Choices are kept by name, so that they stay right when something else is removed.
var split_name = ""
var choice: Choice = :outage(@plan.gateways[0].name)
var wants_saved = false
pub var surge: Surge = 100

pub live split_at = @plan.find_split(@split_name) else 0
pub live split = @plan.splits[@split_at]
pub live shows_draft = @split.is_edited() and not @wants_saved
pub live hides_draft = @split.is_edited() and @wants_saved
pub live shown = if @wants_saved { @split.saved } else { @split.draft }

pub live scenario: Scenario = match @choice {
  :normal => :normal
  :outage(name) => @plan.find_gateway(name).map(at => Scenario.outage(at)) else :normal
  :incident(name) => @plan.find_incident(name).map(at => Scenario.incident(at)) else :normal
}

pub live results = run_drill(@plan.traffic, @surge, @plan.gateways, @plan.incidents, @shown)
pub live outcome = @results.scenario(@scenario)

pub fn show_split(name: Str, as_saved: Bool = false) {
  @split_name = name
  @wants_saved = as_saved
  @slide = none
}

pub fn show_scenario(scenario: Scenario) {
  @choice = match scenario {
    :normal => :normal
    :outage(at) => :outage(@plan.gateways[at].name)
    :incident(at) => :incident(@plan.incidents[at].name)
  }
}

pub fn set_surge(surge: Surge) { @surge = surge }

// Changes the plan as one step that can be undone. Returns false if this tab was out of date.
pub fn change(make_change: fn(edit Plan)) -> ignorable Bool {
  if had_to_catch_up() { return false }

  var changed = copy @plan
  make_change(edit changed)
  if changed == @plan { return true }

  show_split(@split.name)
  @history.record(@plan)
  @store.set(changed)
  true
}

// Makes a change that may rename the gateway or the incident whose scenario is open, and keeps that
// scenario open. The change mustn't remove a gateway.
pub fn change_keeping_scenario(make_change: fn(edit Plan)) -> Bool {
  (was_open, incident_count) = (@scenario, @plan.incidents.size)
  if not change(make_change) { return false }

  // If incidents were deleted, the others have moved, and have kept their names.
  has_moved = was_open is :incident(_) and @plan.incidents.size < incident_count
  if not has_moved { show_scenario(was_open) }
  true
}

// Asks before part of the plan is lost. A yes only counts for the plan that the question was about.
pub fn confirm_loss(title: Str, detail: Str, accept: Str) -> Bool {
  if had_to_catch_up() { return false }

  (asked_about, changes_heard) = (copy @plan, @outside_changes)
  is_sure = await dialog.confirm(
    title,
    detail: detail,
    accept: accept,
    decline: "Go back",
    is_destructive: true,
  )
  if not is_sure or had_to_catch_up() { return false }
  if @outside_changes != changes_heard {
    say_caught_up()
    return false
  }

  // A search for a suggestion can end behind the question.
  if @plan != asked_about {
    toasts.show(
      "The plan changed while the question was open, so that wasn’t done.",
      kind: :warning,
    )
    return false
  }

  true
}

pub fn set_share(method: Method, gateway: Size, percent: Percent) {
  if had_to_catch_up() { return }

  if @slide is some(slide) and slide.method == method and slide.gateway == gateway {
    var changed = copy @plan
    changed.set_draft(@split_at, moved(slide, percent))
    @store.set(changed)
    return
  }

  begun = Slide { method, gateway, start: @split.draft }
  change(it => it.set_draft(@split_at, moved(begun, percent)))
  if @split.draft != begun.start { @slide = begun }
}

fn moved(slide: Slide, percent: Percent) -> Shares {
  var draft = slide.start
  method = slide.method
  draft.at(method) =
    with_share(slide.start.at(method), @plan.gateways, method, slide.gateway, percent)
  draft
}

pub fn toggle_lock(method: Method, gateway: Size) {
  var draft = copy @split.draft
  edit share = draft.at(method)[gateway]
  share.is_locked = not share.is_locked
  change(it => it.set_draft(@split_at, draft))
}

pub fn step_back() {
  if had_to_catch_up() { return }

  var current = copy @plan
  if @history.undo(edit current) { restore(current) }
}

pub fn step_forward() {
  if had_to_catch_up() { return }

  var current = copy @plan
  if @history.redo(edit current) { restore(current) }
}

// A step that was made to one split opens that split, so that its effect can be seen.
fn restore(wanted: Plan) {
  if wanted.gateways == @plan.gateways
      and wanted.splits.find_where(each => not @plan.splits.has(each)) is some(at) {
    show_split(wanted.splits[at].name)
  } else {
    show_split(@split.name)
  }

  @store.set(wanted)
}

// A tab that was frozen has missed what the others saved. What was asked of it was meant for the
// old plan, so that's dropped.
fn had_to_catch_up() -> Bool {
  seen = copy @plan
  @store.read_again()
  if @plan == seen { return false }

  say_caught_up()
  true
}

fn say_caught_up() {
  toasts.show(
    "Another browser tab had changed the plan, so that wasn’t done. This tab is now up to date.",
    kind: :warning,
  )
}

// Once another tab has changed the plan, Undo here would erase that tab's work.
fn note_outside_change() {
  @history.clear()
  @slide = none
  @outside_changes += 1
}
