import test_tabs { BrowserTab, css, role }
import ../page_helpers { open_plan, question, say_no, say_yes, stored_plan }
import ../rules/example { example_plan }

with test_tabs

fn untick(tab: BrowserTab, name: Str, method: Method) {
  tab.click("Edit {name}")
  tab.click("Supports {method.name}")
  tab.click("Save gateway")
}

test "unticking a type asks first, and no leaves the form as it was filled in" {
  tab = open_plan(example_plan())
  tab.click(role(:tab, "Low fees"))
  untick(tab, "Chenab", :wallet)
  expect question(tab)
    == "Stop sending wallet payments to Chenab? That takes its share out of “Low fees” and “Spread wide”. Go back Save anyway"
  if each(true, false) { say_no(tab) } else { tab.press("escape") }
  expect question(tab) is none and not tab.is_checked("Supports wallet")
  expect stored_plan(tab) == example_plan()

  tab.click("Save gateway")
  say_yes(tab)
  expect tab.value("Kaveri’s wallet share") == "100" and not tab.is_visible("Save gateway")
  tab.click("Undo")
  expect stored_plan(tab) == example_plan() and tab.is_disabled("Undo")
}

test "the question says in which splits a locked share will rise" {
  tab = open_plan(example_plan())
  tab.click(role(:tab, "Low fees"))
  for name in ["Kaveri", "Godavari", "Teesta"] { tab.click("Lock {name}’s wallet share") }

  tab.click("Save")
  untick(tab, "Chenab", :wallet)
  expect question(tab)
    == "Stop sending wallet payments to Chenab? That takes its share out of “Low fees” and “Spread wide”. A locked share will rise in “Low fees”. Go back Save anyway"
  say_yes(tab)
  expect tab.value("Kaveri’s wallet share") == "100"
  expect tab.attribute("Lock Kaveri’s wallet share", "aria-pressed") == "true"
}

test "removing a gateway asks first, and counts unsaved shares" {
  tab = open_plan(example_plan())
  tab.click("Edit Narmada")
  tab.click("Remove")
  expect question(tab)
    == "Remove Narmada? That takes its share out of “Last Diwali” and “Spread wide”. Go back Remove gateway"
  say_no(tab)
  tab.click("Cancel")
  expect stored_plan(tab) == example_plan()

  tab.click(role(:tab, "Low fees"))
  tab.type("Narmada’s card share", "10")
  tab.click("Edit Narmada")
  tab.click("Remove")
  expect question(tab)
    == "Remove Narmada? That takes its share out of “Last Diwali”, “Low fees” and “Spread wide”. Go back Remove gateway"
}

test "deleting a split always asks, but a change that takes no share doesn't" {
  tab = open_plan(example_plan())
  tab.click(role(:tab, "Spread wide"))
  tab.click("More for this split")
  tab.click("Delete")
  expect question(tab)
    == "Delete “Spread wide”? Undo only lasts until you leave the page. Go back Delete split"
  if each(true, false) { say_no(tab) } else { tab.press("escape") }
  expect stored_plan(tab) == example_plan()

  tab.click("More for this split")
  tab.click("Delete")
  say_yes(tab)
  expect tab.texts(role(:tab)) == ["Last Diwali", "Low fees"]
  untick(tab, "Chenab", :card)
  expect question(tab) is none and not stored_plan(tab).gateways[4].supports(:card)
}
