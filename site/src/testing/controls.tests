// Opens the page, and uses its controls by their labels.
import json
import test_tabs { BrowserTab, css, open_blank_tab }
import ../rules/plan { Plan }
import ./plans { small_plan }

pub fn open_plan(plan: Plan) -> BrowserTab {
  tab = open_blank_tab()
  tab.store(:local, "plan", json.encode(plan))
  tab.visit("/")
  tab
}

pub fn open_small() -> BrowserTab { open_plan(small_plan()) }

// The example, on a touch screen that's 390 wide.
pub fn open_phone(browser: Str = "tab") -> BrowserTab {
  tab = open_blank_tab(browser: browser)
  tab.add_touch_screen()
  tab.resize(390, 800)
  tab.visit("/")
  tab
}

pub fn choose(tab: BrowserTab, scenario: Str) { tab.click(css(".scenario b", text: scenario)) }

pub fn start_incident(tab: BrowserTab, name: Str) {
  tab.click("Add incident")
  tab.type("Name", name)
}

pub fn toggle_last_resort(tab: BrowserTab, name: Str) {
  tab.click("Edit {name}")
  tab.click("Last resort")
  tab.click("Save gateway")
}

pub fn say_yes(tab: BrowserTab) { tab.click(css(".confirm-buttons button.danger")) }

pub fn say_no(tab: BrowserTab) { tab.click(css(".confirm-buttons button:not(.danger)")) }

pub fn open_file(tab: BrowserTab, contents: [u8], name: Str = "plan.json") {
  tab.add_file(name, "application/json", contents)
  tab.type("Open a plan", name)
}

// A tab that's frozen, or kept for the Back button, doesn't hear what the others save.
pub fn save_unheard(tab: BrowserTab, theirs: Plan) {
  tab.store(:local, "plan", json.encode(theirs), is_heard: false)
}
