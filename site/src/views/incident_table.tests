import test_tabs { css, open_tab }
import ../rules/helpers { abc_plan, card_trouble, flaky, same_bank }
import ../testing/controls { choose, open_plan, say_no, say_yes }
import ../testing/readings { question, stored_plan }

with test_tabs

test "the example has no incidents, and says what they're for" {
  tab = open_tab("/")
  expect tab.has_text(css("#incidents"), "Add an incident to rehearse one that throttles you")
  expect tab.count(css(".incident-name")) == 0
}

test "each incident is listed in the order added, with what goes wrong" {
  tab = open_plan(abc_plan(incidents: [same_bank(), card_trouble()]))
  expect tab.texts(css(".incident-name")) == ["Same bank", "Card trouble"]
  expect tab.texts(css(".faults"))
    == ["A: down B: down", "A: card out B: card out C: keeps 50% of capacity"]
  expect tab.count(css(".no-incidents")) == 0
}

test "unticking Must survive stops an incident counting, as one step of Undo" {
  plan = abc_plan(incidents: [same_bank()])
  tab = open_plan(plan)
  tab.click("Must survive Same bank")
  expect stored_plan(tab) == abc_plan(incidents: [same_bank(must_survive: false)])
  expect tab.texts(css(".worst, .headroom, .must-survive")) == ["9,000", "120%", "Not counted"]
  tab.click("Undo")
  expect stored_plan(tab) == plan
    and tab.is_checked("Must survive Same bank")
    and tab.is_disabled("Undo")
}

test "deleting an incident asks first, and is one step of Undo" {
  plan = abc_plan(incidents: [same_bank(), flaky()])
  tab = open_plan(plan)
  choose(tab, "Incident: Flaky")
  tab.click("Delete incident Same bank")
  expect question(tab)
    == "Delete the incident “Same bank”? Undo only lasts until you leave the page. Go back Delete incident"
  say_no(tab)
  expect stored_plan(tab) == plan

  tab.click("Delete incident Same bank")
  say_yes(tab)
  expect stored_plan(tab) == abc_plan(incidents: [flaky()])
  expect tab.texts(css(".scenario[aria-pressed=true] b")) == ["Incident: Flaky"]
  tab.click("Undo")
  expect stored_plan(tab) == plan and tab.is_disabled("Undo")
}

test "deleting the incident that's open goes back to normal running" {
  tab = open_plan(abc_plan(incidents: [flaky()]))
  choose(tab, "Incident: Flaky")
  tab.click("Delete incident Flaky")
  say_yes(tab)
  expect tab.texts(css(".scenario[aria-pressed=true] b")) == ["Normal running"]
}
