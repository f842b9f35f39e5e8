// Browser tabs share one plan, so neither may undo the other's work unasked.
import json
import test_tabs { BrowserTab, css, open_tab, wait }
import ./rules/faults { Fault, no_fault }
import ./rules/gateways { Gateway }
import ./rules/helpers {
  abc_plan, cards_out, flaky, gateway, impaired, same_bank, shares_of, with_last_resort,
}
import ./rules/incidents { Incident }
import ./rules/lineup { GatewayChange }
import ./testing/controls {
  open_plan, open_small, save_unheard, say_yes, start_incident, toggle_last_resort,
}
import ./testing/plans { small_plan }
import ./testing/readings { expect_caught_up, marked, question, stored_plan }

with test_tabs

fn open_safe(tab: BrowserTab) { tab.click(css(".tab-label", text: "Safe")) }

type Theirs = capacity | gateway_name | no_gateway | new_gateway | shares | split_name | no_split

// The small plan, once another tab has changed the gateway or the split at this position.
fn Theirs.plan(self, at: Size) -> Plan {
  var changed = small_plan()
  theirs = copy changed.gateways[at]
  match self {
    :capacity => changed.change_gateways(:update(at, Gateway { ..theirs, capacity: 5 }))
    :gateway_name => changed.change_gateways(:update(at, Gateway { ..theirs, name: "Theirs" }))
    :no_gateway => changed.change_gateways(:remove(at))
    :new_gateway => changed.change_gateways(:add(gateway("Theirs", 5, [:card])))
    :shares =>
      changed.set_draft(at, Shares { ..changed.splits[at].draft, card: shares_of([10, 20, 70]) })
    :split_name => changed.rename_split(at, "Theirs")
    :no_split => changed.remove_split(at)
  }

  changed
}

table Form     | opener: Str    | accept: Str {
  add_gateway  | "Add gateway"  | "Save gateway"
  edit_gateway | "Edit Bela"    | "Save gateway"
  copy_split   | "Save as new…" | "Save split"
  rename_split | "Rename…"      | "Rename"
}

fn Form.fill_in(self, tab: BrowserTab) {
  if self is :copy_split | :rename_split { open_safe(tab) }
  if self == :rename_split { tab.click("More for this split") }
  tab.click(@opener)
  tab.type("Name", "Mine")
  if self == :add_gateway {
    tab.type("Capacity a minute", "9")
    tab.click("Supports bank")
    tab.type("Bank success rate", "90")
  }
}

// Whether the form's gateway has been changed, or its split has gone.
fn Form.is_overtaken(self, theirs: Plan) -> Bool {
  match self {
    :add_gateway => false
    :edit_gateway => not theirs.gateways.has(small_plan().gateways[1])
    :copy_split | :rename_split => theirs.find_split("Safe") is none
  }
}

test "a form that was open during another tab's change does what a fresh one would, or nothing" {
  set_time_limit(120s)
  (form, kind) = (Form.all[each(0..4)], Theirs.all[each(0..7)])

  // The forms are for the second gateway and split, which move up if the first is removed.
  theirs = kind.plan(if kind is :no_gateway | :no_split { each(0, 1) } else { 1 })
  tab = open_small()
  form.fill_in(tab)
  tab.store(:local, "plan", json.encode(theirs))
  if tab.is_visible(form.accept) { tab.click(form.accept) }
  result = stored_plan(tab)
  tab.close()

  if form.is_overtaken(theirs) {
    expect result == theirs
  } else {
    fresh = open_plan(theirs)
    form.fill_in(fresh)
    fresh.click(form.accept)
    expect result == stored_plan(fresh) and result != theirs
  }
}

test "a tab that missed a save catches up, and can then change the plan" {
  tab = open_small()
  save_unheard(tab, Theirs.split_name.plan(1))
  tab.type("Asha’s card share", "60")
  expect tab.texts(css("#compare .name")) == ["Mixed", "Theirs"]
  tab.type("Asha’s card share", "75")
  expect tab.texts(css("#compare .name")) == ["Mixed", "Mixed (unsaved)", "Theirs"]
}

test "no command writes over a save that its tab missed, or says that it has" {
  set_time_limit(120s)
  tab = open_small()

  // This leaves unsaved changes, a step to undo and a step to redo.
  for slider in ["Bela’s card share", "Asha’s card share"] { tab.type(slider, "10") }

  tab.click("Undo")
  tab.click(css(".scenario b", text: "Chand down"))
  theirs = Theirs.no_gateway.plan(2)
  save_unheard(tab, theirs)
  clicks = each(
    "Save",
    "Discard",
    "Undo",
    "Redo",
    "Lock Chand’s card share",
    "Lower fees",
    "Save as new… > Save split",
    "More for this split > Rename… > Rename",
    "More for this split > Delete",
    "Edit Chand > Save gateway",
    "Edit Chand > Remove",
    "Go back to the example > Replace my plan",
  )
  for button in clicks.split_text(" > ") {
    if tab.count(css("dialog input")) > 0 { tab.type("Name", "Mine") }
    tab.click(button)
  }

  wait(1s)
  expect_caught_up(tab, theirs)
}

test "no field writes over a save that its tab missed, even in the middle of a drag" {
  tab = open_small()
  tab.type("Chand’s card share", "10")
  theirs = Theirs.no_gateway.plan(2)
  save_unheard(tab, theirs)
  field = each(
    "Chand’s card share",
    "Bela’s bank share in percent",
    "Card payments a minute",
    "Average bank amount",
  )
  tab.type(field, "7")
  tab.press("enter")
  expect_caught_up(tab, theirs)
}

// Each of these leaves a question open.
const ways_to_lose: List<Text> = [
  "More for this split > Delete",
  "Edit Bela > Remove",
  "Edit Bela > Supports bank > Save gateway",
]

fn click_through(tab: BrowserTab, clicks: Str) {
  for button in clicks.split_text(" > ") { tab.click(button) }
}

test "a yes changes nothing if another tab changed the plan while the question was open" {
  set_time_limit(120s)
  (kind, is_heard) = each(
    (Theirs.capacity, true),
    (Theirs.shares, true),
    (Theirs.no_gateway, true),
    (Theirs.no_split, true),
    (Theirs.no_gateway, false),
  )
  tab = open_small()
  open_safe(tab)
  click_through(tab, ways_to_lose[each(0..3)])
  tab.store(:local, "plan", json.encode(kind.plan(1)), is_heard: is_heard)
  say_yes(tab)
  expect_caught_up(tab, kind.plan(1))
}

test "nor does a yes count if the other tab has undone its change, but the next yes does" {
  (first, second) = (open_small(), open_tab("/"))
  click_through(first, "Edit Bela > Supports bank > Save gateway")
  second.type("Asha’s card share", "75")
  second.click("Undo")
  say_yes(first)
  expect_caught_up(first, small_plan())
  first.click("Save gateway")
  say_yes(first)
  expect second.value("Asha’s bank share") == "100"
}

test "a yes changes nothing if a suggestion arrived while the question was open" {
  tab = open_small()
  tab.click("Lower fees")
  click_through(tab, ways_to_lose[each(0..3)])
  expect question(tab) is not none and stored_plan(tab) == small_plan()
  wait(1s)
  suggested = stored_plan(tab)
  say_yes(tab)
  expect stored_plan(tab) == suggested
  expect tab.is_visible("The plan changed while the question was open, so that wasn’t done.")
}

test "an open form warns before it undoes another tab's change to its gateway's tick" {
  set_time_limit(120s)
  (at_first, theirs) =
    each((small_plan(), "Bela"), (with_last_resort(small_plan(), "Bela"), "Chand"))
  (first, second) = (open_plan(at_first), open_tab("/"))
  first.click("Edit Bela")
  toggle_last_resort(second, theirs)
  first.click("Save gateway")
  expect first.has_text(css("dialog [role=alert]"), "Another browser tab has changed this gateway.")
  expect marked(second) == [theirs]
  first.click("Save gateway")
  expect stored_plan(second) == at_first
}

test "a form warns before it takes the tick from a gateway that another tab has just given it to" {
  set_time_limit(120s)
  tab = open_plan(each(small_plan(), with_last_resort(small_plan(), "Asha")))
  form = each(Form.add_gateway, Form.edit_gateway)
  form.fill_in(tab)
  tab.click("Last resort")
  theirs = with_last_resort(small_plan(), "Chand")
  is_heard = each(true, false)
  tab.store(:local, "plan", json.encode(theirs), is_heard: is_heard)
  if not is_heard {
    tab.click("Save gateway")
    expect_caught_up(tab, theirs)
  }

  expect tab.has_text(css("dialog"), "Chand will lose the tick")
  tab.click("Save gateway")
  expect tab.has_text(css("dialog [role=alert]"), "the last resort, which is now Chand.")
  expect stored_plan(tab) == theirs
  tab.click("Save gateway")
  expect marked(tab) == ["Mine"]
}

test "a form without the tick leaves another tab's last resort alone, and needs no warning" {
  set_time_limit(120s)
  (first, second) = (open_small(), open_tab("/"))
  Form.edit_gateway.fill_in(first)
  toggle_last_resort(second, "Chand")
  first.click("Save gateway")
  expect stored_plan(second).gateway_names() == ["Asha", "Mine", "Chand"]
  expect marked(first) == ["Chand"] and marked(second) == ["Chand"]
}

// The form for a new incident, with B's cards out and C down, once another tab has made this change
// and Save has been pressed.
fn incident_saved_after(change: GatewayChange) -> BrowserTab {
  tab = open_plan(abc_plan())
  start_incident(tab, "Mine")
  for box in ["B’s card payments are out", "C is down"] { tab.click(box) }

  var theirs = abc_plan()
  theirs.change_gateways(change)
  tab.store(:local, "plan", json.encode(theirs))
  tab.click("Save incident")
  tab
}

fn saved_faults(tab: BrowserTab) -> List<(Text, Fault)> {
  stored = stored_plan(tab)
  stored.incidents.flat_map(incident => incident.affected(stored.gateways))
}

test "an incident's form stays with its gateways when another tab changes the rest" {
  set_time_limit(120s)
  tab = incident_saved_after(
    each(
      GatewayChange.remove(0),
      GatewayChange.add(gateway("D", 5, [:card])),
      GatewayChange.update(1, gateway("B", 5, [:card])),
    )
  )
  expect saved_faults(tab) == [("B", impaired(out: [:card])), ("C", :down)]
}

test "an incident's form warns if another tab changes a gateway that it has filled in" {
  set_time_limit(120s)
  (change, listed) = each(
    (GatewayChange.remove(1), "C: down"),
    (GatewayChange.update(1, gateway("B", 5, [:bank])), "C: down"),
    (GatewayChange.update(1, gateway("Bela", 5, [:card])), "Bela: card out C: down"),
  )
  tab = incident_saved_after(change)
  expect tab.has_text(css("dialog [role=alert]"), "has changed a gateway in this incident")
  expect saved_faults(tab).is_empty()
  tab.click("Save incident")
  expect tab.texts(css(".faults")) == [listed]
}

test "an incident's form warns before it replaces another tab's change to that incident" {
  set_time_limit(120s)
  (first, second) = (open_plan(abc_plan(incidents: [cards_out(), flaky()])), open_tab("/"))
  first.click("Edit incident Flaky")
  first.type("A’s success fall, in points", "95")
  second.click("Must survive Flaky")
  second.click("Delete incident Cards out")
  say_yes(second)
  first.click("Save incident")
  expect first.has_text(
    css("dialog [role=alert]"),
    "Another browser tab has changed this incident.",
  )
  expect stored_plan(second).incidents == [Incident { ..flaky(), must_survive: false }]
  first.click("Save incident")
  expect stored_plan(second).incidents
    == [Incident { ..flaky(), faults: [impaired(falls: 95), no_fault, no_fault] }]
}

test "an incident's form closes if another tab renames or deletes its incident" {
  tab = open_plan(abc_plan(incidents: [flaky(), same_bank()]))
  tab.click("Edit incident Flaky")
  expect tab.is_visible("Save incident")
  incidents = if each(true, false) {
    [same_bank()]
  } else {
    [Incident { ..flaky(), name: "Theirs" }]
  }

  tab.store(:local, "plan", json.encode(abc_plan(incidents: incidents)))
  expect not tab.is_visible("Save incident")
}

test "no change to an incident writes over a save that its tab missed" {
  set_time_limit(120s)
  tab = open_plan(abc_plan(incidents: [flaky()]))
  theirs = abc_plan(incidents: [same_bank(), flaky()])
  save_unheard(tab, theirs)
  clicks = each(
    "Must survive Flaky",
    "Delete incident Flaky",
    "Edit incident Flaky > C is down > Save incident",
    "Add incident > C is down > Save incident",
  )
  for button in clicks.split_text(" > ") {
    if button == "Save incident" { tab.type("Name", "Mine") }
    tab.click(button)
  }

  expect_caught_up(tab, theirs)
  expect tab.count(css(".must-survive :checked")) == 2
}

test "a yes deletes no incident if another tab changed the plan while the question was open" {
  tab = open_plan(abc_plan(incidents: [flaky()]))
  tab.click("Delete incident Flaky")
  theirs = abc_plan(incidents: [same_bank(), flaky()])
  tab.store(:local, "plan", json.encode(theirs))
  say_yes(tab)
  expect_caught_up(tab, theirs)
}

test "the form for a new incident closes if another tab adds the sixth" {
  set_time_limit(120s)
  five = List.filled_by(5, i => Incident { ..flaky(), name: "No{i + 1}" })
  (first, second) = (open_plan(abc_plan(incidents: five)), open_tab("/"))
  first.click("Add incident")
  expect first.is_visible("Save incident")
  start_incident(second, "No6")
  second.click("A is down")
  second.click("Save incident")
  expect not first.is_visible("Save incident")
  expect first.texts(css(".incident-name")) == ["No1", "No2", "No3", "No4", "No5", "No6"]
}
