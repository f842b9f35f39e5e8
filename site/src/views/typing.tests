// Whatever follows something that was typed has to do just what it would have done after Enter.
import json
import test_tabs { BrowserTab, css, open_tab, wait }
import ../rules/helpers { card_shares }
import ../rules/plan { Plan }
import ../testing/controls { open_phone, open_small, save_unheard }
import ../testing/gestures { along, click_along, drag_by_finger, press_on }
import ../testing/plans { small_plan }
import ../testing/readings { downloaded, downloaded_csv, expect_caught_up, percents }

with test_tabs

// All that the page shows and has stored.
fn state_of(tab: BrowserTab) -> List<Text> {
  fields = ["Kaveri", "Narmada", "Teesta"].flat_map(name => [
    "{name}’s card share",
    "{name}’s card share in percent",
  ])
  fields.map(field => tab.value(field))
    + tab.texts(css("[aria-selected=true], [aria-pressed=true]"))
    + [tab.screen(), tab.stored(:local, "plan") else ""]
}

// The state after something is typed and `act` follows, and then after each of two steps of Undo.
// If the text has several words, the earlier ones are entered first.
fn course(field: Str, text: Str, with_enter: Bool, act: fn(BrowserTab)) -> List<List<Text>> {
  tab = open_phone(browser: if with_enter { "with Enter" } else { "without" })
  for i, entry in text.words().list() {
    if i > 0 { tab.press("enter") }
    tab.type(field, entry)
  }

  if with_enter { tab.press("enter") }
  act(tab)

  var states: List<List<Text>> = [state_of(tab)]
  if tab.is_visible("Cancel") { tab.click("Cancel") }
  for _ in 0..2 {
    if tab.is_enabled("Undo") { tab.click("Undo") }
    states.push(state_of(tab))
  }

  states
}

type Hand = mouse | tap | drag

fn move_slider(tab: BrowserTab, slider: Str, hand: Hand) {
  match hand {
    :mouse => click_along(tab, slider, 80)
    :drag => drag_by_finger(tab, slider, 40, 80)
    :tap => {
      (x, y) = along(tab, slider, 80)
      tab.finger_down(slider, x, y)
      tab.finger_up()
    }
  }

  expect tab.value(slider) == if slider == "Traffic" { "170" } else { "80" }
}

test "any slider, however it's moved, does after typing what it does after Enter" {
  set_time_limit(120s)
  (field, text, slider) = each(
    ("Kaveri’s card share in percent", "70", "Kaveri’s card share"),
    ("Kaveri’s card share in percent", "70", "Narmada’s card share"),
    ("Kaveri’s card share in percent", "70", "Traffic"),
    ("Card payments a minute", "90000", "Godavari’s bank share"),
  )
  hand = Hand.all[each(0..3)]
  expect course(field, text, with_enter: false, tab => move_slider(tab, slider, hand))
    == course(field, text, with_enter: true, tab => move_slider(tab, slider, hand))
}

fn last_rows_cell() -> Text { css("#compare tbody tr:last-child > :nth-child(3) .result") }

// Each entry moves what's then pressed. It adds a row to the table, takes one away, or changes the
// length of the verdict and the steps.
test "any press, by mouse or by touch, does after typing what it does after Enter" {
  set_time_limit(120s)
  (share, forecast) = ("Kaveri’s card share in percent", "Card payments a minute")
  (field, text, target) = each(
    (share, "70", last_rows_cell()),
    (share, "70 50", css(".result b", text: "79,570")),
    (share, "100", css(".scenario b", text: "Teesta down")),
    (share, "100", "Worst case"),
    (share, "100", "Edit Teesta"),
    (share, "70", "Lower fees"),
    (forecast, "0", css(".scenario b", text: "Teesta down")),
    (forecast, "900000", last_rows_cell()),
  )

  // A window that holds the whole page can't scroll to keep anything still.
  (by_touch, height) = each((true, 800), (false, 6000))
  courses = [false, true].map(with_enter => course(field, text, with_enter, tab => {
    tab.resize(390, height)
    press_on(tab, target, by_touch)
    wait(1s)
  }))

  expect courses[0] == courses[1]
}

test "a slider that's dragged by a finger comes after a share that's still being typed" {
  set_time_limit(120s)
  tab = open_phone()
  tab.type("Kaveri’s card share in percent", "70")
  drag_by_finger(tab, "Narmada’s card share", 35, 50)
  expect percents(tab, :card) == "44/50/6/0"
  tab.tap("Save")
  expect percents(tab, :card) == "44/50/6/0" and tab.is_disabled("Discard")
  tab.reload()
  expect percents(tab, :card) == "44/50/6/0"
}

test "so does one that's clicked, and each is a step of Undo" {
  tab = open_tab("/")
  tab.type("Kaveri’s card share in percent", "70")
  click_along(tab, "Narmada’s card share", 50)
  expect percents(tab, :card) == "44/50/6/0"
  tab.click("Undo")
  expect percents(tab, :card) == "70/21/9/0"
  tab.click("Undo")
  expect percents(tab, :card) == "50/35/15/0"
}

test "a share's own slider overrides what was typed, even where its handle already was" {
  (percent, shares) = each((84, "84/11/5/0"), (50, "50/35/15/0"))
  tab = open_tab("/")
  tab.type("Kaveri’s card share in percent", "20")
  click_along(tab, "Kaveri’s card share", percent)
  expect percents(tab, :card) == shares and tab.value("Kaveri’s card share") == "{percent}"
}

test "a share that's just been typed is saved by one click" {
  tab = open_small()
  tab.type("Asha’s card share in percent", "75")
  tab.point_at("Save", 10.0, 10.0)
  tab.pointer_down()
  tab.pointer_up()
  expect tab.texts(css(".result b"))[0] == "1,275"
}

test "a lock that's clicked after typing holds the new share, and each is a step of Undo" {
  set_time_limit(120s)
  (tab, lock) = (open_tab("/"), "Lock Teesta’s card share")
  tab.type("Kaveri’s card share in percent", "70")
  tab.click(lock)
  expect percents(tab, :card) == "70/21/9/0" and tab.attribute(lock, "aria-pressed") == "true"
  tab.type("Narmada’s card share in percent", "100")
  tab.press("enter")
  expect percents(tab, :card) == "0/91/9/0"
  for (shares, is_locked) in [
    ("70/21/9/0", "true"), ("70/21/9/0", "false"), ("50/35/15/0", "false"),
  ] {
    tab.click("Undo")
    expect percents(tab, :card) == shares and tab.attribute(lock, "aria-pressed") == is_locked
  }
}

test "the CSV has a share that was still being typed" {
  tab = open_tab("/")
  tab.type("Kaveri’s card share in percent", "70")
  lines = downloaded_csv(tab)
  expect lines.has("Last Diwali (unsaved),Normal running,100,112340,7660,0,1839387.05,No")
}

test "a plan's file has a share that was still being typed, as an unsaved one" {
  tab = open_tab("/")
  tab.type("Kaveri’s card share in percent", "70")
  split = copy json.decode<Plan>(downloaded(tab, "Download this plan").utf8_lossy()).splits[0]
  expect split.saved.card == card_shares([50, 35, 0, 15, 0]).card
  expect split.draft.card == card_shares([70, 21, 0, 9, 0]).card
}

test "the cell that's pressed opens, though the press ends a typed share and so adds a row" {
  set_time_limit(120s)
  (cell, split, lost) = each(("1,12,683", "Spread wide", "0"), ("79,570", "Low fees", "34,000"))
  by_touch = each(false, true)
  tab = if by_touch { open_phone() } else { open_tab("/") }
  tab.type("Kaveri’s card share in percent", "70")
  press_on(tab, css(".result b", text: cell), by_touch)
  expect tab.texts(css("[role=tab][aria-selected=true]")) == [split]
  expect tab.texts(css(".scenario[aria-pressed=true] b")) == ["Kaveri down"]
  expect tab.texts(css(".nowhere span")) == [lost]
  tab.click(css(".tab-label", text: "Last Diwali"))
  expect percents(tab, :card) == "70/21/9/0" and tab.is_enabled("Discard")
}

test "an unsaved row's cell opens its split, though what was typed takes that row away" {
  tab = open_tab("/")
  tab.type("Kaveri’s card share", "70")
  tab.type("Kaveri’s card share in percent", "50")
  press_on(tab, css("tr:has(.draft) > :nth-child(6) .result"), by_touch: each(false, true))
  expect tab.count(css(".draft")) == 0 and percents(tab, :card) == "50/35/15/0"
  expect tab.texts(css("[role=tab][aria-selected=true]")) == ["Last Diwali"]
  expect tab.texts(css(".scenario[aria-pressed=true] b")) == ["Teesta down"]
}

test "a click below the table lands, though it ends a typed share and so adds a row" {
  tab = open_small()
  tab.type("Asha’s card share in percent", "7")
  tab.click(each("Edit Asha", "Add incident"))
  expect tab.is_visible("Cancel") and tab.count(css("#compare .name")) == 3
}

test "a press that ends typing in a tab that missed a save does nothing to a gateway that has gone" {
  tab = open_small()
  tab.type("Asha’s card share in percent", "7")
  var theirs = small_plan()
  theirs.change_gateways(:remove(2))
  save_unheard(tab, theirs)
  tab.click(
    each(
      Text("Lock Chand’s card share"),
      css(".scenario b", text: "Chand down"),
      css(".result b", text: "1,293"),
      Text("Chand’s card share"),
    )
  )
  expect_caught_up(tab, theirs)
}

test "every field that's typed in is marked as an entry, unless it's in a form" {
  tab = open_small()
  tab.click("Edit Asha")

  // There are seven shares and six figures of the forecast.
  typed = "input:not([type=range], [type=checkbox], [type=file])"
  expect tab.count(css("{typed}:not(dialog *)")) == 13
  expect tab.count(css("{typed}[data-entry]")) == 13
  expect tab.count(css("dialog {typed}")) > 0 and tab.count(css("dialog [data-entry]")) == 0
}
