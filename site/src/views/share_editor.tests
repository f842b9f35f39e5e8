import test_tabs { css, open_tab, role }
import ../testing/controls { choose, open_small }
import ../testing/readings { percents }

with test_tabs

test "a slider moves the other shares, the drill and a new row of the table" {
  tab = open_small()
  choose(tab, "Normal running")
  tab.type("Asha’s card share", "75")
  expect percents(tab, :card) == "75/15/10"
  expect tab.texts(css(".load .amount")) == ["1,050 of 2,000", "350 of 850", "100 of 700"]
  expect tab.texts(css("#compare .name")) == ["Mixed", "Mixed (unsaved)", "Safe"]
  completed = tab.texts(css(".result b"))
  expect completed[0] == "1,220" and completed[4] == "1,275"
}

test "a gateway has no slider for a type that it doesn't support" {
  tab = open_small()
  expect tab.texts(css(".method.tone-card .share > span")) == ["Asha", "Bela", "Chand"]
  expect tab.texts(css(".method.tone-bank .share > span")) == ["Asha", "Bela"]
}

test "a slider that's dragged to the end and back leaves the others as they were" {
  tab = open_small()
  for percent in ["51", "99", "100", "3", "50"] { tab.type("Asha’s card share", percent) }

  expect percents(tab, :card) == "50/30/20" and tab.is_disabled("Discard")
}

test "the same slider in another split starts from that split's shares" {
  tab = open_small()
  tab.type("Asha’s card share", "75")
  tab.click(role(:tab, "Safe"))
  tab.type("Asha’s card share", "50")
  expect percents(tab, :card) == "50/20/30"
}

test "a lock holds its share, and limits the others" {
  tab = open_small()
  tab.click("Lock Bela’s card share")
  tab.type("Asha’s card share", "90")
  tab.type("Asha’s card share", "95")
  expect percents(tab, :card) == "70/30/0" and tab.value("Asha’s card share") == "70"
  expect tab.is_disabled("Bela’s card share")
  tab.click("Lock Chand’s card share")
  expect tab.is_disabled("Asha’s card share")
  expect tab.is_visible("Unlock another share to move the one that’s left.")
}

test "a gateway that's down receives nothing, though its share is locked" {
  tab = open_small()
  tab.click("Lock Bela’s card share")
  choose(tab, "Bela down")
  expect tab.texts(css(".load .amount")) == ["1,214 of 2,000", "0 of 850", "286 of 700"]
}

test "a share can be typed, but only as a whole percentage" {
  tab = open_small()
  for typed in ["101", "-1", "half", "", "2.5"] {
    tab.type("Asha’s card share in percent", typed)
    tab.press("enter")
    expect tab.value("Asha’s card share") == "50" and tab.is_disabled("Undo")
  }

  tab.type("Asha’s card share in percent", "0")
  tab.press("enter")
  expect percents(tab, :card) == "0/60/40"
}

test "changes outlast a look at another split and a reload, until they're saved or discarded" {
  tab = open_small()
  tab.type("Asha’s card share in percent", "75")
  tab.click(role(:tab, "Safe"))
  expect percents(tab, :card) == "80/8/12"
  tab.reload()
  expect percents(tab, :card) == "75/15/10"
  tab.click("Save")
  expect tab.texts(css("#compare .name")) == ["Mixed", "Safe"]
  tab.type("Asha’s card share", "10")
  tab.click("Discard")
  expect percents(tab, :card) == "75/15/10" and tab.texts(css(".result b"))[0] == "1,275"
}

test "a saved row of the table opens the split as it was saved, and keeps its changes" {
  tab = open_small()
  tab.type("Asha’s card share", "75")
  tab.click(css(".result b", text: "1,220"))
  expect percents(tab, :card) == "50/30/20" and tab.is_disabled("Asha’s card share")
  expect tab.is_disabled("Lock Asha’s card share") and tab.is_disabled("Lower fees")
  expect tab.texts(css(".fates dd"))[0] == "1,220"
  tab.click("Back to my changes")
  expect percents(tab, :card) == "75/15/10"
  expect tab.texts(css(".result[aria-current=true] b")) == ["1,275"]
}

test "Undo takes back a whole drag, in the split where it was made" {
  tab = open_small()
  for percent in ["60", "70", "75"] { tab.type("Asha’s card share", percent) }

  tab.click(role(:tab, "Safe"))
  tab.click("Undo")
  expect percents(tab, :card) == "50/30/20" and tab.is_disabled("Undo")
  tab.press("ctrl+shift+z")
  expect percents(tab, :card) == "75/15/10"
  tab.press("ctrl+z")
  expect percents(tab, :card) == "50/30/20"
}

test "two browser tabs keep each other's changes, even in the middle of a drag" {
  first = open_small()
  second = open_tab("/")
  first.type("Asha’s card share", "60")
  second.type("Chand’s card share", "0")
  expect first.is_disabled("Undo")
  first.type("Asha’s card share", "90")
  expect percents(first, :card) == "90/10/0" and percents(second, :card) == "90/10/0"
}

test "each slider in turn moves its own share, and is its own step to undo" {
  tab = open_small()
  tab.type("Asha’s card share", "75")
  tab.type("Bela’s card share", "32")
  tab.type("Bela’s bank share", "20")
  expect percents(tab, :card) == "60/32/8" and tab.value("Asha’s bank share") == "80"
  tab.click("Undo")
  expect percents(tab, :card) == "60/32/8" and tab.value("Asha’s bank share") == "50"
  tab.click("Undo")
  expect percents(tab, :card) == "75/15/10"
}

test "a drag that begins against a lock is still a step to undo" {
  tab = open_small()
  tab.click("Lock Bela’s card share")
  tab.type("Chand’s card share", "0")
  for percent in ["90", "40"] { tab.type("Asha’s card share", percent) }

  expect percents(tab, :card) == "40/30/30"
  tab.click("Undo")
  expect percents(tab, :card) == "70/30/0"
}

test "a drag changes only the split that's open" {
  tab = open_small()
  tab.click(role(:tab, "Safe"))
  for percent in ["60", "50"] { tab.type("Asha’s card share", percent) }

  expect percents(tab, :card) == "50/20/30"
  expect tab.texts(css("#compare .name")) == ["Mixed", "Safe", "Safe (unsaved)"]
}

test "a lock is for one type in one split, and comes off again" {
  tab = open_small()
  tab.click(role(:tab, "Safe"))
  tab.click("Lock Bela’s bank share")
  expect tab.is_disabled("Bela’s bank share") and not tab.is_disabled("Bela’s card share")
  expect tab.texts(css("#compare .name")) == ["Mixed", "Safe", "Safe (unsaved)"]
  tab.click("Lock Bela’s bank share")
  expect not tab.is_disabled("Bela’s bank share") and tab.is_disabled("Discard")
}

test "a standby keeps its 1% when another share is nudged" {
  tab = open_small()
  tab.type("Asha’s card share", "1")
  expect percents(tab, :card) == "1/59/40"
  tab.type("Bela’s card share", "60")
  expect percents(tab, :card) == "1/60/39"
  choose(tab, "Bela down")
  expect tab.texts(css(".nowhere span")) == ["0"]
}

test "Undo takes back the last 200 changes, and no more" {
  set_time_limit(240s)
  tab = open_tab("/")
  tab.click("Edit Kaveri")
  tab.type("Name", "Mine")
  tab.click("Save gateway")
  for _ in 0..200 { tab.click("Lock Mine’s card share") }

  for _ in 0..200 {
    expect tab.is_enabled("Undo")
    tab.click("Undo")
  }

  expect tab.is_disabled("Undo") and tab.texts(css(".gateway-name"))[0] == "Mine"
}
