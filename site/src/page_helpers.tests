// A plan that's small enough to work out by hand, for the page tests.
import json
import test_tabs { BrowserTab, css, open_blank_tab }
import ./rules/example { example_plan }
import ./rules/faults { Fault, no_fault }
import ./rules/gateways { Terms }
import ./rules/helpers { gateway, impaired, shares_of }
import ./rules/incidents { Incident }
import ./rules/methods { Method }
import ./rules/plan { Plan, Split }
import ./rules/shares { Shares }
import ./rules/traffic { Demand, Traffic }

// A completed payment costs ₹10 by card, ₹2 by bank and ₹1 by wallet at Asha. It costs ₹6 by card
// and ₹2 by bank at Bela, and always ₹3 at Chand.
pub fn small_plan() -> Plan {
  traffic = Traffic {
    card: Demand { per_minute: 1000, average_rupees: 500 },
    bank: Demand { per_minute: 400, average_rupees: 100 },
    wallet: Demand { per_minute: 100, average_rupees: 50 },
  }

  asha = Terms { success_rate: 90, fee_rate: 2, flat_fee: 0 }
  bela = Terms { success_rate: 80, fee_rate: 1, flat_fee: 1 }
  chand = Terms { success_rate: 50, fee_rate: 0, flat_fee: 3 }
  gateways = [
    gateway("Asha", 2000, [:card, :bank, :wallet], terms: asha),
    gateway("Bela", 850, [:card, :bank], terms: bela),
    gateway("Chand", 700, [:card, :wallet], terms: chand),
  ]
  splits = [
    split("Mixed", [50, 30, 20], [50, 50, 0], [100, 0, 0]),
    split("Safe", [80, 8, 12], [50, 50, 0], [50, 0, 50]),
  ]
  Plan.of(traffic, gateways, splits) else panic("the test's shares don't fit")
}

// Any nine of its ten gateways are too few for the traffic.
pub fn diwali_plan() -> Plan {
  terms = Terms { success_rate: 93, fee_rate: 1.5, flat_fee: 1 }
  names =
    "Kaveri Narmada Godavari Teesta Chenab Yamuna Sutlej Tapti Mahanadi Krishna".words().list()
  gateways = names.map(name => gateway(name, 12_500, Method.all, terms: terms))
  even = [10; 10]
  splits = List.filled_by(12, i => split("Diwali plan {i + 1}", even, even, even))
  Plan.of(example_plan().traffic, gateways, splits) else panic("the test's shares don't fit")
}

// Fills a plan with incidents that have the longest names, and the longest account of a fault.
pub fn with_six_incidents(plan: Plan) -> Plan {
  var full = plan
  for at in 0..6 {
    faults = List.filled_by(plan.gateways.size, i => match (i + at) % 4 {
      0 => impaired(keeps: 99, out: Method.all, falls: 100).limited_to(plan.gateways[i])
      1 => impaired(keeps: 50)
      2 => Fault.down
      else => no_fault
    })

    name = "The outage we had at last year’s sale, {at}"
    full.add_incident(Incident { name, must_survive: at != 4, faults })
  }

  full
}

fn split(name: Str, card: [Int], bank: [Int], wallet: [Int]) -> Split {
  shares = Shares { card: shares_of(card), bank: shares_of(bank), wallet: shares_of(wallet) }
  Split { name, saved: shares, draft: shares }
}

pub fn open_plan(plan: Plan) -> BrowserTab {
  tab = open_blank_tab()
  tab.store(:local, "plan", json.encode(plan))
  tab.visit("/")
  tab
}

pub fn open_small() -> BrowserTab { open_plan(small_plan()) }

// The example, on a touch screen that's 390 wide.
pub fn open_phone(browser: Str = "tab") -> BrowserTab {
  tab = open_blank_tab(browser: browser)
  tab.add_touch_screen()
  tab.resize(390, 800)
  tab.visit("/")
  tab
}

// The point of a slider where its handle is, when that's this percentage of the way along.
pub fn along(tab: BrowserTab, slider: Str, percent: Int) -> (F64, F64) {
  (box, handle) = (tab.bounding_box(slider), 16.0)
  (handle / 2.0 + (box.width - handle) * F64(percent) / 100.0, box.height / 2.0)
}

pub fn click_along(tab: BrowserTab, slider: Str, percent: Int) {
  (x, y) = along(tab, slider, percent)
  tab.point_at(slider, x, y)
  tab.pointer_down()
  tab.pointer_up()
}

// Presses and lets go at one place on the screen, even if the page moves in between.
pub fn press_on(tab: BrowserTab, target: Str, by_touch: Bool) {
  box = tab.bounding_box(target)
  if by_touch {
    tab.finger_down(target, box.width / 2.0, box.height / 2.0)
    tab.finger_up()
  } else {
    tab.point_at(target, box.width / 2.0, box.height / 2.0)
    tab.pointer_down()
    tab.pointer_up()
  }
}

pub fn drag_by_finger(tab: BrowserTab, slider: Str, from: Int, to: Int) {
  (start, y) = along(tab, slider, from)
  tab.finger_down(slider, start, y)
  tab.finger_move(slider, along(tab, slider, to).0, y)
  tab.finger_up()
}

// What one type's fields show, as in "50/35/15". It leaves out Chenab's 0% in the example.
pub fn percents(tab: BrowserTab, method: Method) -> Text {
  names = tab.texts(css(".method.tone-{method.name} .share > span"))[..3]
  names.map(name => tab.value("{name}’s {method.name} share in percent")).join("/")
}

pub fn choose(tab: BrowserTab, scenario: Str) { tab.click(css(".scenario b", text: scenario)) }

pub fn start_incident(tab: BrowserTab, name: Str) {
  tab.click("Add incident")
  tab.type("Name", name)
}

pub fn toggle_last_resort(tab: BrowserTab, name: Str) {
  tab.click("Edit {name}")
  tab.click("Last resort")
  tab.click("Save gateway")
}

pub fn card_percents(tab: BrowserTab) -> Text {
  ["Asha", "Bela", "Chand"].map(name => tab.value("{name}’s card share in percent")).join(" ")
}

pub fn stored_plan(tab: BrowserTab) -> Plan {
  json.decode<Plan>(tab.stored(:local, "plan") else panic("no plan is stored"))
}

// The gateways that are marked as the last resort, on which the diagram and the table must agree.
pub fn marked(tab: BrowserTab) -> List<Text> {
  in_table = tab.texts(css("#gateways tr:has(.last-resort) .gateway-name"))
  expect tab.texts(css(".load:has(.last-resort) b")) == in_table
  expect tab.texts(css(".last-resort")) == List.filled(2 * in_table.size, Text("Last resort"))
  in_table
}

// All that the open question says, including its buttons.
pub fn question(tab: BrowserTab) -> Text? { copy tab.texts(css("dialog.confirm")).first() }

pub fn say_yes(tab: BrowserTab) { tab.click(css(".confirm-buttons button.danger")) }

pub fn say_no(tab: BrowserTab) { tab.click(css(".confirm-buttons button:not(.danger)")) }

// Whether every match is between the frame's left and right edges.
pub fn all_within(tab: BrowserTab, target: Str, frame: Str) -> Bool {
  outer = tab.bounding_box(frame)
  tab.bounding_boxes(target)
    .all(box => box.x > outer.x - 1.0 and box.x + box.width < outer.x + outer.width + 1.0)
}
