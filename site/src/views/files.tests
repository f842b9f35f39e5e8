import test_tabs { css, open_tab }
import ../rules/example { example_plan }
import ../rules/faults { only_down }
import ../rules/incidents { Incident }
import ../testing/controls { open_file, open_plan, open_small }
import ../testing/plans { small_plan }
import ../testing/readings { downloaded, percents, question }

with test_tabs

test "a downloaded plan opens in another browser, where that can be undone" {
  mine = open_small()
  mine.type("Asha’s card share", "75")
  file = downloaded(mine, "Download this plan")
  theirs = open_tab("/", browser: "colleague")
  open_file(theirs, file)
  expect percents(theirs, :card) == "75/15/10"
  expect theirs.texts(css(".result")) == mine.texts(css(".result"))
  theirs.click("Undo")
  expect theirs.texts(css("#compare .name"))[0] == "Last Diwali"
}

test "a file that breaks a plan's rules changes nothing" {
  (good, bad) = each(
    (`"percent":30`, `"percent":31`),
    (`"capacity":850`, `"capacity":-1`),
    (`"name":"Bela"`, `"name":"Asha"`),
    (`"name":"Bela"`, `"name":"asha "`),
    (`"name":"Safe"`, `"name":" "`),
    (`"wallet":{"success_rate":50`, `"bank":{"success_rate":50`),
    (`"splits":`, `"splits":[],"other":`),
    (`"traffic"`, `traffic`),
  )
  tab = open_tab("/")
  open_file(tab, json.encode(small_plan()).replace(good, bad))
  expect tab.has_text(css(".toast"), "plan.json isn’t a plan") and tab.is_disabled("Undo")
}

test "the example can be brought back" {
  tab = open_small()
  tab.click("Go back to the example")
  tab.click("Replace my plan")
  expect tab.texts(css("#compare .name")) == ["Last Diwali", "Low fees", "Spread wide"]
  tab.click("Undo")
  expect tab.texts(css("#compare .name")) == ["Mixed", "Safe"]
}

test "a file replaces someone's own plan once they agree" {
  tab = open_small()
  open_file(tab, json.encode(small_plan()).replace("Safe", "Theirs"))
  tab.click("Replace my plan")
  expect tab.texts(css("#compare .name")) == ["Mixed", "Theirs"]
}

test "nothing replaces a plan that someone has worked on without asking" {
  tab = open_tab("/")
  tab.type("Kaveri’s card share", "10")
  if each(true, false) {
    open_file(tab, json.encode(small_plan()))
  } else {
    tab.click("Go back to the example")
  }

  if each(true, false) { tab.press("escape") }
  tab.reload()
  expect tab.texts(css("#compare .name"))[1] == "Last Diwali (unsaved)"
}

test "a saved plan that can't be read is reported, and set aside at the next change" {
  tab = open_tab("/")
  tab.store(:local, "plan", "damaged")
  expect tab.has_text(css(".alert"), "couldn’t be read")
  tab.type("Kaveri’s card share", "10")
  expect tab.stored(:local, "plan.unread") == "damaged" and tab.count(css(".alert")) == 0
}

test "the page goes on working when the browser's storage is full" {
  tab = open_small()
  tab.set_storage_full(true)
  tab.type("Asha’s card share", "75")
  expect percents(tab, :card) == "75/15/10"
  tab.type("Bela’s card share", "32")
  expect percents(tab, :card) == "60/32/8"
  tab.set_storage_full(false)
  tab.click("Save")
  tab.reload()
  expect percents(tab, :card) == "60/32/8"
}

test "a browser keeps a plan that it saved before files were held to the forms' rules" {
  tab = open_tab("/")
  tab.store(:local, "plan", json.encode(small_plan()).replace("Bela", "asha"))
  tab.reload()
  expect tab.texts(css(".gateway-name")) == ["Asha", "asha", "Chand"]
}

test "the example isn't untouched once it has an incident, and the question says that it would go" {
  var plan = example_plan()
  plan.add_incident(Incident { name: "Mine", faults: only_down(0, plan.gateways) })
  tab = open_plan(plan)
  tab.click("Go back to the example")
  expect (question(tab) else "").contains("Your forecast, gateways, splits and incidents will go")
}
