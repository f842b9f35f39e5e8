// Whatever follows something that was typed has to do just what it would have done after Enter.
import json
import test_tabs { BrowserTab, css, open_tab, wait }
import ../rules/helpers { card_shares }
import ../rules/plan { Plan }
import ../testing/controls { open_phone }
import ../testing/gestures { along, click_along, drag_by_finger, press_on }
import ../testing/readings { downloaded, downloaded_csv, percents }

with test_tabs

// All that the page shows and has stored.
fn state_of(tab: BrowserTab) -> List<Text> {
  fields = ["Kaveri", "Narmada", "Teesta"].flat_map(name => [
    "{name}’s card share",
    "{name}’s card share in percent",
  ])
  fields.map(field => tab.value(field))
    + tab.texts(css("[aria-selected=true], [aria-pressed=true]"))
    + [tab.screen(), tab.stored(:local, "plan") else ""]
}

// The state after something is typed and `act` follows, and then after each of two steps of Undo.
// If the text has several words, the earlier ones are entered first.
fn course(field: Str, text: Str, with_enter: Bool, act: fn(BrowserTab)) -> List<List<Text>> {
  tab = open_phone(browser: if with_enter { "with Enter" } else { "without" })
  for i, entry in text.words().list() {
    if i > 0 { tab.press("enter") }
    tab.type(field, entry)
  }

  if with_enter { tab.press("enter") }
  act(tab)

  var states: List<List<Text>> = [state_of(tab)]
  if tab.is_visible("Cancel") { tab.click("Cancel") }
  for _ in 0..2 {
    if tab.is_enabled("Undo") { tab.click("Undo") }
    states.push(state_of(tab))
  }

  states
}

type Hand = mouse | tap | drag

fn move_slider(tab: BrowserTab, slider: Str, hand: Hand) {
  match hand {
    :mouse => click_along(tab, slider, 80)
    :drag => drag_by_finger(tab, slider, 40, 80)
    :tap => {
      (x, y) = along(tab, slider, 80)
      tab.finger_down(slider, x, y)
      tab.finger_up()
    }
  }

  expect tab.value(slider) == if slider == "Traffic" { "170" } else { "80" }
}

test "any slider, however it's moved, does after typing what it does after Enter" {
  set_time_limit(120s)
  (field, text, slider) = each(
    ("Kaveri’s card share in percent", "70", "Kaveri’s card share"),
    ("Kaveri’s card share in percent", "70", "Narmada’s card share"),
    ("Kaveri’s card share in percent", "70", "Traffic"),
    ("Card payments a minute", "90000", "Godavari’s bank share"),
  )
  hand = Hand.all[each(0..3)]
  expect course(field, text, with_enter: false, tab => move_slider(tab, slider, hand))
    == course(field, text, with_enter: true, tab => move_slider(tab, slider, hand))
}

fn last_rows_cell() -> Text { css("#compare tbody tr:last-child > :nth-child(3) .result") }

// Each entry moves what's then pressed. It adds a row to the table, takes one away, or changes the
// length of the verdict and the steps.
test "any press, by mouse or by touch, does after typing what it does after Enter" {
  set_time_limit(120s)
  (share, forecast) = ("Kaveri’s card share in percent", "Card payments a minute")
  (field, text, target) = each(
    (share, "70", last_rows_cell()),
    (share, "70 50", css(".result b", text: "79,570")),
    (share, "100", css(".scenario b", text: "Teesta down")),
    (share, "100", "Worst case"),
    (share, "100", "Edit Teesta"),
    (share, "70", "Lower fees"),
    (forecast, "0", css(".scenario b", text: "Teesta down")),
    (forecast, "900000", last_rows_cell()),
  )

  // A window that holds the whole page can't scroll to keep anything still.
  (by_touch, height) = each((true, 800), (false, 6000))
  courses = [false, true].map(with_enter => course(field, text, with_enter, tab => {
    tab.resize(390, height)
    press_on(tab, target, by_touch)
    wait(1s)
  }))

  expect courses[0] == courses[1]
}

test "a lock that's clicked after typing holds the new share, and each is a step of Undo" {
  set_time_limit(120s)
  (tab, lock) = (open_tab("/"), "Lock Teesta’s card share")
  tab.type("Kaveri’s card share in percent", "70")
  tab.click(lock)
  expect percents(tab, :card) == "70/21/9/0" and tab.attribute(lock, "aria-pressed") == "true"
  tab.type("Narmada’s card share in percent", "100")
  tab.press("enter")
  expect percents(tab, :card) == "0/91/9/0"
  for (shares, is_locked) in [
    ("70/21/9/0", "true"), ("70/21/9/0", "false"), ("50/35/15/0", "false"),
  ] {
    tab.click("Undo")
    expect percents(tab, :card) == shares and tab.attribute(lock, "aria-pressed") == is_locked
  }
}

test "the CSV has a share that was still being typed" {
  tab = open_tab("/")
  tab.type("Kaveri’s card share in percent", "70")
  lines = downloaded_csv(tab)
  expect lines.has("Last Diwali (unsaved),Normal running,100,112340,7660,0,1839387.05,No")
}

test "a plan's file has a share that was still being typed, as an unsaved one" {
  tab = open_tab("/")
  tab.type("Kaveri’s card share in percent", "70")
  split = copy json.decode<Plan>(downloaded(tab, "Download this plan").utf8_lossy()).splits[0]
  expect split.saved.card == card_shares([50, 35, 0, 15, 0]).card
  expect split.draft.card == card_shares([70, 21, 0, 9, 0]).card
}
