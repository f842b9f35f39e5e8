import test_tabs { BrowserTab, css, open_tab, role }
import ../testing/controls { open_small, say_yes }
import ../testing/readings { percents }

with test_tabs

fn save_new(tab: BrowserTab, name: Str) {
  tab.click("Save as new…")
  tab.type("Name", name)
  tab.click("Save split")
}

test "saving as a new split leaves the first as it was saved" {
  tab = open_small()
  tab.type("Asha’s card share", "75")
  save_new(tab, " Mostly Asha ")
  expect tab.texts(css("#compare .name")) == ["Mixed", "Safe", "Mostly Asha"]
  expect percents(tab, :card) == "75/15/10" and tab.is_disabled("Discard")
  tab.click(role(:tab, "Mixed"))
  expect percents(tab, :card) == "50/30/20"
}

test "a blank or used name is refused, and canceling keeps the changes" {
  tab = open_small()
  tab.type("Asha’s card share", "75")
  save_new(tab, "  ")
  expect tab.is_visible("Enter a name.")
  tab.type("Name", "safe")
  tab.press("enter")
  expect tab.is_visible("“Safe” is already in use.")
  tab.press("escape")
  expect tab.texts(css("#compare .name")) == ["Mixed", "Mixed (unsaved)", "Safe"]
}

test "a split stays open when it's renamed, and when that's undone" {
  tab = open_small()
  tab.click(role(:tab, "Safe"))
  tab.click("More for this split")
  tab.click("Rename…")
  tab.type("Name", "SAFE")
  tab.click("Rename")
  expect tab.texts(role(:tab)) == ["Mixed", "SAFE"] and percents(tab, :card) == "80/8/12"
  tab.click("Undo")
  expect tab.texts(role(:tab)) == ["Mixed", "Safe"] and percents(tab, :card) == "80/8/12"
}

test "a deleted split can be brought back, and the last one can't be deleted" {
  tab = open_small()
  tab.click("More for this split")
  tab.click("Delete")
  say_yes(tab)
  expect tab.texts(css("#compare .name")) == ["Safe"]
  tab.click("More for this split")
  expect tab.is_disabled("Delete")
  tab.press("escape")
  tab.click("Undo")
  expect tab.texts(role(:tab)) == ["Mixed", "Safe"] and percents(tab, :card) == "50/30/20"
}

test "a full plan takes no more splits" {
  set_time_limit(120s)
  tab = open_small()
  for number in 3..=max_splits { save_new(tab, "Split {number}") }

  expect tab.is_disabled("Save as new…")
}

// Safe is the second split, so a command that went to the first would show.
fn open_changed_safe() -> BrowserTab {
  tab = open_small()
  tab.type("Asha’s card share", "75")
  tab.click(role(:tab, "Safe"))
  tab.type("Asha’s card share", "50")
  tab
}

test "Save and Discard apply to the split that's open, and leave another's changes" {
  (button, shares) = each(("Save", "50/20/30"), ("Discard", "80/8/12"))
  tab = open_changed_safe()
  tab.click(button)
  expect percents(tab, :card) == shares
  expect tab.texts(css("#compare .name")) == ["Mixed", "Mixed (unsaved)", "Safe"]
}

test "a new split is made from the one that's open" {
  tab = open_changed_safe()
  save_new(tab, "Half")
  expect percents(tab, :card) == "50/20/30"
  expect tab.texts(css("#compare .name")) == ["Mixed", "Mixed (unsaved)", "Safe", "Half"]
}

test "a new split isn't made from a different one, if another browser tab deletes its source" {
  first = open_changed_safe()
  second = open_tab("/")
  first.click("Save as new…")
  expect first.is_visible("Save split")
  second.click(css(".tab-label", text: "Safe"))
  second.click("More for this split")
  second.click("Delete")
  say_yes(second)
  expect not first.is_visible("Save split")
}

test "Delete removes the split that's open" {
  tab = open_changed_safe()
  tab.click("More for this split")
  tab.click("Delete")
  say_yes(tab)
  expect tab.texts(css("#compare .name")) == ["Mixed", "Mixed (unsaved)"]
}

test "saving a split that hasn't changed leaves nothing to undo" {
  tab = open_small()
  tab.click("Save")
  expect tab.is_disabled("Undo")
}
