import test_tabs { css, open_tab }
import ./page_helpers { all_within, diwali_plan, open_plan, open_small }
import ./rules/example { example_plan }
import ./rules/gateways { Terms }
import ./rules/helpers { gateway, shares_of }
import ./rules/methods { Method, by_method }
import ./rules/plan { Plan, Split, max_gateways, max_splits }
import ./rules/search { Search }
import ./rules/traffic { Demand }

with test_tabs

// Every count, amount and name is as large as the page allows.
fn largest_plan() -> Plan {
  terms = Terms { success_rate: 100, fee_rate: 100, flat_fee: 10_000 }
  gateways = List.filled_by(
    max_gateways,
    i => gateway("Brahmaputra Payments No{i}", 10_000_000, Method.all, terms: terms),
  )
  shares = by_method(_ => shares_of([30, 20, 15, 10, 8, 6, 5, 3, 2, 1]))
  splits = List.filled_by(max_splits, i => Split {
    name: "The split agreed at Tuesday’s meeting {i}",
    saved: shares,
    draft: shares,
  })

  traffic = by_method(_ => Demand { per_minute: 10_000_000, average_rupees: 1_000_000 })
  Plan.of(traffic, gateways, splits) else panic("the test's shares don't fit")
}

test "the largest plan's figures don't overflow" {
  tab = open_plan(largest_plan())
  tab.type("Traffic", "200")
  expect tab.texts(css(".result")) == List.filled(12 * 11, Text("6,00,00,000 ₹60,60,000.00 crore"))
}

test "the largest plan's fees can be scored for a suggestion" {
  plan = largest_plan()
  search = Search {
    goal: :cheap,
    traffic: plan.traffic,
    surge: 200,
    gateways: plan.gateways,
    incidents: [],
  }

  shares = plan.splits[0].saved
  expect search.score(shares, search.figures(shares)).shortfall == 1_010_000 * 100 * 100
}

test "the largest plan follows a slider" {
  tab = open_plan(largest_plan())
  for percent in 31..=34 {
    tab.type("Brahmaputra Payments No0’s card share", "{percent}")
  }

  expect tab.count(css("#compare .name")) == max_splits + 1
}

test "the page fits a phone and a laptop" {
  set_time_limit(120s)
  tab = if each(true, false) { open_plan(largest_plan()) } else { open_tab("/") }
  for width in [360, 800, 1100] {
    tab.resize(width, 800)
    expect not tab.overflows_horizontally(css("html"))
  }
}

test "at any width, nothing is off to one side unless the table says that it has more" {
  set_time_limit(120s)
  tab = open_plan(each(example_plan(), diwali_plan(), largest_plan()))
  for width in [360, 600, 700, 800, 1100, 1280, 1920] {
    tab.resize(width, 800)
    expect not tab.overflows_horizontally(css("[role=tablist], .panel"))
    expect not tab.overflows_horizontally(css("#gateways div:has(> table)"))
    expect tab.is_visible("More columns to the right")
      == tab.overflows_horizontally(css(".pin-first"))
    if width >= 1100 {
      expect all_within(tab, css("#compare :is(.name, .worst, .headroom)"), css(".pin-first"))
    }
  }
}

test "whatever has a tooltip can be reached by Tab" {
  tab = open_small()
  expect tab.count(css("[data-tip]")) > 0
  expect tab.count(css("[data-tip]:not(button):not([tabindex='0'])")) == 0
}

fn add_up(figures: [Text]) -> Int {
  figures.sum(figure => figure.replace(",", "").to_int() else panic("that isn't a count"))
}

test "whatever someone does, what's offered equals what's accounted for" {
  set_time_limit(120s)
  tab = open_small()
  for _ in 0..15 {
    tab.run_random_steps(10)
    expect tab.count(css(".fates dd")) == 3
    expect add_up(tab.texts(css(".sources dd"))) == add_up(tab.texts(css(".fates dd")))
  }
}
