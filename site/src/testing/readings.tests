// Reads back what the page shows, stores and downloads.
import json
import test_tabs { BrowserTab, css }
import ../rules/methods { Method }
import ../rules/plan { Plan }

// What one type's fields show, from the top, as in "50/35/15/0".
pub fn percents(tab: BrowserTab, method: Method) -> Text {
  names = tab.texts(css(".method.tone-{method.name} .share > span"))
  names.map(name => tab.value("{name}’s {method.name} share in percent")).join("/")
}

pub fn stored_plan(tab: BrowserTab) -> Plan {
  json.decode<Plan>(tab.stored(:local, "plan") else panic("no plan is stored"))
}

// Clicks a button, and gives the file that it downloads.
pub fn downloaded(tab: BrowserTab, button: Str) -> List<u8> {
  count = tab.downloads().size
  tab.click(button)
  copy tab.downloads()[count].body
}

pub fn downloaded_csv(tab: BrowserTab) -> List<Text> {
  text = downloaded(tab, "Download CSV").utf8_lossy().replace("\u{feff}", "")
  text.lines().map(line => Text(line.trim()))
}

// The gateways that are marked as the last resort, on which the diagram and the table must agree.
pub fn marked(tab: BrowserTab) -> List<Text> {
  in_table = tab.texts(css("#gateways tr:has(.last-resort) .gateway-name"))
  expect tab.texts(css(".load:has(.last-resort) b")) == in_table
  expect tab.texts(css(".last-resort")) == List.filled(2 * in_table.size, Text("Last resort"))
  in_table
}

// All that the open question says, including its buttons.
pub fn question(tab: BrowserTab) -> Text? { copy tab.texts(css("dialog.confirm")).first() }

// Whether every match is between the frame's left and right edges.
pub fn all_within(tab: BrowserTab, target: Str, frame: Str) -> Bool {
  outer = tab.bounding_box(frame)
  tab.bounding_boxes(target)
    .all(box => box.x > outer.x - 1.0 and box.x + box.width < outer.x + outer.width + 1.0)
}

// The tab has taken up another's plan, in place of making its own change, and has said so.
pub fn expect_caught_up(tab: BrowserTab, theirs: Plan) {
  expect stored_plan(tab) == theirs
  expect tab.texts(css(".gateway-name")) == theirs.gateway_names()
  expect tab.is_disabled("Undo") and tab.is_disabled("Redo")
  expect tab.count(css(".toast")) == 1
  expect tab.has_text(css(".toast"), "Another browser tab had changed the plan")
}
