import test_tabs { css, open_tab }
import ../rules/faults { no_fault }
import ../rules/helpers { abc_plan, cards_out, flaky, impaired, same_bank, throttled }
import ../testing/controls { choose, open_file, open_plan, start_incident }
import ../testing/readings { downloaded, stored_plan }

with test_tabs

test "a new incident is counted and opened, as one step of Undo" {
  tab = open_plan(abc_plan())
  start_incident(tab, " Throttled ")
  tab.type("A’s capacity kept, in percent", "50")
  tab.click("Save incident")
  expect stored_plan(tab) == abc_plan(incidents: [throttled()])
  expect tab.texts(css(".load .amount"))[0] == "4,000 of 4,000"
  expect tab.texts(css(".verdict"))
    == ["Survives every outage and counted incident, but only by filling a gateway"]
  expect tab.texts(css(".result span"))[0] == "₹15,300"
    and tab.texts(css(".capacity"))[0] == "8,000"
  tab.click("Undo")
  expect stored_plan(tab) == abc_plan() and tab.is_disabled("Undo")
}

test "an edit starts from the incident as it is, and keeps it open under a new name" {
  set_time_limit(120s)
  tab = open_plan(abc_plan(incidents: [flaky(), cards_out()]))
  tab.click("Lock A’s card share")
  tab.click("Save")
  before = stored_plan(tab)
  choose(tab, "Incident: Cards out")
  expect tab.texts(css(".load .amount")) == ["2,000 of 8,000", "4,800 of 6,000", "3,200 of 6,000"]
  tab.click("Edit incident Cards out")
  expect tab.is_checked("A’s card payments are out")
    and not tab.is_visible("A’s wallet payments are out")
  tab.type("Name", "Worse")
  tab.type("B’s capacity kept, in percent", "60")
  tab.click("Save incident")
  expect tab.texts(css(".scenario[aria-pressed=true]")) == ["Incident: Worse 1 swamped"]
  expect tab.texts(css(".load .amount")) == ["2,000 of 8,000", "3,600 of 3,600", "4,400 of 6,000"]
  expect tab.texts(css(".result span"))[4..] == ["₹13,300", "₹20,160"]
  tab.click("Undo")
  expect stored_plan(tab) == before and not tab.is_visible("Save incident")
}

test "a gateway that's down has no other fault, and Cancel saves nothing" {
  tab = open_plan(abc_plan(incidents: [flaky()]))
  for button in ["Cancel", "Save incident"] {
    expect stored_plan(tab) == abc_plan(incidents: [flaky()])
    tab.click("Edit incident Flaky")
    expect tab.value("A’s success fall, in points") == "40"
    tab.type("Name", "Same bank")
    for box in ["A is down", "B is down", "Must survive"] { tab.click(box) }

    expect tab.is_disabled("A’s success fall, in points")
    tab.click(button)
  }

  expect stored_plan(tab) == abc_plan(incidents: [same_bank(must_survive: false)])
}

test "the form refuses a name that's blank or taken, and an incident that affects nothing" {
  tab = open_plan(abc_plan(incidents: [flaky()]))
  tab.click("Add incident")
  for (name, problem) in [
    (" ", "Enter a name."),
    ("FLAKY ", "“Flaky” is already in use."),
    ("Calm", "This incident affects nothing. Say what goes wrong at one or more gateways."),
  ] {
    tab.type("Name", name)
    tab.click("Save incident")
    expect tab.texts(css("dialog [role=alert]")) == [problem]
  }

  expect stored_plan(tab) == abc_plan(incidents: [flaky()])
}

test "a figure that's out of range is refused, and isn't taken for a blank" {
  set_time_limit(120s)
  (capacity, success) = ("A’s capacity kept, in percent", "A’s success fall, in points")
  tab = open_plan(abc_plan())
  start_incident(tab, "Edges")
  tab.click("C is down")
  for (field, bad, good) in [
    (capacity, "0", "1"),
    (capacity, "50.5", ""),
    (capacity, "100", "99"),
    (success, "0", "1"),
    (success, "101", "100"),
  ] {
    tab.type(field, bad)
    tab.click("Save incident")
    expect stored_plan(tab) == abc_plan()
    tab.type(field, good)
  }

  tab.click("Save incident")
  expect stored_plan(tab).incidents[0].faults == [impaired(keeps: 99, falls: 100), no_fault, :down]
}

test "incidents in the example outlast a reload, and go with its file" {
  set_time_limit(120s)
  mine = open_tab("/")
  start_incident(mine, "Kaveri flaky")
  mine.type("Kaveri’s success fall, in points", "30")
  mine.click("Save incident")

  // Spread wide is the last row.
  spread = "#compare tbody tr:last-child"
  completed = mine.texts(css("{spread} .result b"))
  expect completed[1] == "1,12,683" and completed[6] == "1,02,632"
  expect mine.texts(css("{spread} .worst")) == ["1,02,632"]

  start_incident(mine, "Two down")
  for box in ["Kaveri is down", "Narmada is down", "Save incident"] { mine.click(box) }

  mine.reload()
  expect mine.texts(css("{spread} :is(small, .headroom)")) == ["20,000 turned away", "80%"]
  file = downloaded(mine, "Download this plan")

  theirs = open_tab("/", browser: "colleague")
  open_file(theirs, file.replace("Two down", "Kaveri flaky"), name: "twins.json")
  expect theirs.has_text(css(".toast"), "twins.json isn’t a plan") and theirs.is_disabled("Undo")
  open_file(theirs, file)
  expect theirs.texts(css(".incident-name")) == ["Kaveri flaky", "Two down"]
  expect stored_plan(theirs) == stored_plan(mine)
}
