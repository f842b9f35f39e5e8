import json
import test_tabs { css, open_tab, wait }
import ./rules/example { example_plan }
import ./rules/helpers { abc_plan, card_trouble, same_bank, with_last_resort }
import ./rules/incidents { Incident }
import ./rules/plan { max_splits }
import ./rules/search { Search }
import ./testing/controls { choose, open_file, open_plan, open_small, start_incident }
import ./testing/plans { diwali_plan, largest_plan, with_six_incidents }
import ./testing/readings { all_within, downloaded_csv, percents, stored_plan }

with test_tabs

test "the largest plan's figures don't overflow" {
  tab = open_plan(largest_plan())
  tab.type("Traffic", "200")
  expect tab.texts(css(".result")) == List.filled(12 * 11, Text("6,00,00,000 ₹60,60,000.00 crore"))
}

test "the largest plan's price can be scored for a suggestion" {
  plan = largest_plan()
  search = Search {
    goal: :cheap,
    traffic: plan.traffic,
    surge: 200,
    gateways: plan.gateways,
    incidents: [],
  }

  shares = plan.splits[0].saved
  expect search.score(shares, search.figures(shares)).scaled_price
    == i128(1_010_000 * 100) * 1_000_000_000_000_000_000
}

test "the largest plan follows a slider" {
  tab = open_plan(largest_plan())
  for percent in 31..=34 {
    tab.type("Brahmaputra Payments No0’s card share", "{percent}")
  }

  expect tab.count(css("#compare .name")) == max_splits + 1
}

test "the page fits a phone and a laptop" {
  set_time_limit(120s)
  tab = if each(true, false) { open_plan(largest_plan()) } else { open_tab("/") }
  for width in [360, 800, 1100] {
    tab.resize(width, 800)
    expect not tab.overflows_horizontally(css("html"))
  }
}

test "at any width, nothing is off to one side unless the table says that it has more" {
  set_time_limit(120s)
  tab = open_plan(each(example_plan(), diwali_plan(), largest_plan()))
  for width in [360, 600, 700, 800, 1100, 1280, 1920] {
    tab.resize(width, 800)
    expect not tab.overflows_horizontally(css("[role=tablist], .panel"))
    expect not tab.overflows_horizontally(css("#gateways div:has(> table)"))
    expect tab.is_visible("More columns to the right")
      == tab.overflows_horizontally(css(".pin-first"))
    if width >= 1100 {
      expect all_within(tab, css("#compare :is(.name, .worst, .headroom)"), css(".pin-first"))
    }
  }
}

test "the largest plan's incidents fit at any width, and so does their form" {
  set_time_limit(240s)
  tab = open_plan(with_six_incidents(largest_plan()))
  choose(tab, "Incident: The outage we had at last year’s sale, 0")
  for width in [360, 740, 1100, 1280] {
    tab.resize(width, 800)
    expect not tab.overflows_horizontally(css("html, .panel, #incidents div:has(> table)"))

    // The longest account of a fault, under the longest name, stays within its gateway's box.
    box = tab.bounding_box(css(".load:first-child"))
    for part in tab.bounding_boxes(css(".load:first-child > *")) {
      expect part.y >= box.y and part.y + part.height <= box.y + box.height
    }
  }

  expect all_within(tab, css("#compare :is(.name, .worst, .headroom)"), css(".pin-first"))
  tab.click("Edit incident The outage we had at last year’s sale, 0")
  for width in [360, 390, 740, 1280] {
    tab.resize(width, 800)
    expect not tab.overflows_horizontally(css("dialog, .fault-form, .types-out label"))
    expect all_within(tab, css("dialog, dialog :is(input, button)"), css("html"))
  }
}

test "the last resort's mark stays in its box, under the longest name and fault, at any width" {
  set_time_limit(240s)
  tab = open_plan(with_last_resort(with_six_incidents(largest_plan()), "Brahmaputra Payments No0"))
  choose(tab, "Incident: The outage we had at last year’s sale, 0")
  for width in [360, 740, 1280] {
    tab.resize(width, 800)
    expect not tab.overflows_horizontally(css("html, .panel, #gateways div:has(> table)"))
    (box, mark) =
      (tab.bounding_box(css(".load:first-child")), tab.bounding_box(css(".load .last-resort")))
    expect mark.y + mark.height <= box.y + box.height and mark.x + mark.width <= box.x + box.width
  }
}

test "an incident's name fits a phone even if it has no spaces" {
  name = "W".repeat(40)
  tab = open_plan(abc_plan(incidents: [Incident { ..same_bank(), name }]))
  tab.resize(360, 800)
  expect tab.has_text(css(".verdict"), name) and not tab.overflows_horizontally(css("html, .panel"))
  for (opener, closer) in [
    ("Edit incident {name}", "Cancel"),
    ("Delete incident {name}", "Go back"),
  ] {
    tab.click(opener)
    expect not tab.overflows_horizontally(css("dialog"))
    tab.click(closer)
  }
}

test "a large file from before incidents opens with none, and takes six but not a seventh" {
  set_time_limit(240s)
  older = json.encode(diwali_plan()).replace(`,"incidents":[]`, "")
  expect not older.contains("incidents")
  tab = open_tab("/")
  open_file(tab, older)
  lines = downloaded_csv(tab)
  expect lines.size == 1 + 12 * 11 and lines[0].ends_with("Fees (INR),Saved")
  expect lines[1..3] == [
    "Diwali plan 1,Normal running,100,111600,8400,0,2551455.00,Yes",
    "Diwali plan 1,Kaveri down,100,104634,7866,7500,2392080.75,Yes",
  ]

  // On a phone, the notice that the file was opened would cover the form's buttons.
  wait(10s)
  tab.resize(390, 800)
  why = "A plan holds 6 incidents. Delete one to add another."
  for number in 1..=6 {
    expect not tab.is_visible(why)
    start_incident(tab, "No{number}")
    tab.click("Krishna’s wallet payments are out")
    tab.click("Save incident")
  }

  expect stored_plan(tab).incidents.size == 6
    and tab.is_disabled("Add incident")
    and tab.is_visible(why)
}

test "whatever has a tooltip can be reached by Tab" {
  tab = open_small()
  expect tab.count(css("[data-tip]")) > 0
  expect tab.count(css("[data-tip]:not(button):not([tabindex='0'])")) == 0
}

fn add_up(figures: [Text]) -> Int {
  figures.sum(figure => figure.replace(",", "").to_int() else panic("that isn't a count"))
}

test "whatever someone does, what's offered equals what's accounted for" {
  set_time_limit(120s)
  tab = if each(true, false) {
    open_small()
  } else {
    open_plan(abc_plan(incidents: [card_trouble(), same_bank()]))
  }

  for _ in 0..15 {
    tab.run_random_steps(10)
    expect tab.count(css(".fates dd")) == 3
    expect add_up(tab.texts(css(".sources dd"))) == add_up(tab.texts(css(".fates dd")))
  }
}

test "the README's example: giving Chenab a share makes Last Diwali survive" {
  set_time_limit(120s)
  tab = open_tab("/")
  expect tab.texts(css(".scenario[aria-pressed=true]")) == ["Kaveri down 7,000 turned away"]
  expect tab.texts(css(".verdict")) == ["Turns payments away in 2 of 5 outages"]
  tab.type("Chenab’s card share in percent", "10")
  tab.press("enter")
  tab.type("Chenab’s bank share in percent", "10")
  tab.press("enter")
  expect percents(tab, :card) == "45/31/14/10" and percents(tab, :bank) == "40/23/27/10"
  expect tab.texts(css(".verdict")) == ["Survives every outage, but only by filling a gateway"]
  expect tab.texts(css(".fates dd")) == ["1,12,899", "7,101", "0"]
  expect tab.texts(css("tr:has(.draft) :is(.worst, .headroom)")) == ["1,11,178", "115%"]
  expect tab.texts(css(".headroom"))[0] == "90%"
}
