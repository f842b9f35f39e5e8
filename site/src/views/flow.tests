import test_tabs { BrowserTab, css, role, wait }
import ../rules/faults { no_fault }
import ../rules/helpers { abc_plan, impaired, standby_plan, throttled, with_last_resort }
import ../rules/incidents { Incident }
import ../testing/controls { choose, open_plan, open_small }
import ../testing/plans { small_plan }
import ../testing/readings { marked }

with test_tabs

test "the diagram's figures account for every payment" {
  tab = open_small()
  expect tab.texts(css(".sources dt")) == ["Card", "Bank", "Wallet"]
  expect tab.texts(css(".sources dd")) == ["1,000", "400", "100"]
  expect tab.texts(css(".load .amount")) == ["0 of 2,000", "850 of 850", "490 of 700"]
  expect tab.texts(css(".load .badge")) == ["Down", "Swamped", "70%"]
  expect tab.texts(css(".nowhere span")) == ["160"]
  expect tab.texts(css(".fates dt")) == ["Completed", "Failed", "Turned away"]
  expect tab.texts(css(".fates dd")) == ["925", "415", "160"]
  expect tab.texts(css(".fees")) == ["Fees ₹3,727 a minute, or ₹4.03 a completed payment"]
  choose(tab, "Normal running")
  expect tab.texts(css(".load .amount")) == ["800 of 2,000", "500 of 850", "200 of 700"]
  expect tab.texts(css(".fates dd")) == ["1,220", "280", "0"]
}

// Reads each ribbon back from its outline, and checks which of the four rows it ends in. The
// busiest row of the drill has 1,214 payments, and is 44 pixels thick.
fn expect_ribbons(tab: BrowserTab, side: Str, tones: [Str], amounts: [Int]) {
  expect tab.count(css("{side} path")) == amounts.size
  var stacked_to = 0.0
  for i, amount in amounts {
    outline = tab.attribute(css("{side} .tone-{tones[i / 4]}:nth-of-type({i + 1})"), "d")
      else panic("no outline")
    numbers = outline.words().list().map(word => word.to_float() else 0.0)
    (top, bottom) = (numbers[7], numbers[9])
    expect (bottom - top - F64(amount) * 44.0 / 1214.0).abs() <= 0.1
    expect F64(i % 4) * 62.0 < top and bottom < F64(i % 4 + 1) * 62.0

    // At their node, the ribbons lie one under another.
    expect if i % 4 == 0 { numbers[1] > stacked_to } else { numbers[1] == stacked_to }
    stacked_to = numbers[15]
  }
}

test "each ribbon is as thick as its traffic, and meets its own gateway" {
  tab = open_small()
  expect_ribbons(
    tab,
    ".inflow",
    ["card", "bank", "wallet"],
    [0, 510, 490, 0, 0, 340, 0, 60, 0, 0, 0, 100],
  )
  expect_ribbons(
    tab,
    ".outflow",
    ["completed", "failed", "turned_away"],
    [0, 680, 245, 0, 0, 170, 245, 0, 0, 0, 0, 160],
  )
}

test "a gauge shows a gateway's own share, and then the overflow that it took" {
  tab = open_small()
  gauge = ".load:nth-of-type(2) .gauge"
  expect tab.name_of(css(gauge)) == "510 card, 340 bank and 0 wallet, of which 350 came as overflow"
  whole = tab.bounding_box(css(gauge)).width
  for (part, amount) in [
    ("i:nth-of-type(1)", 300.0), ("i:nth-of-type(2)", 200.0), (".spilled.tone-card", 210.0),
    (".spilled.tone-bank", 140.0),
  ] {
    expect (tab.bounding_box(css("{gauge} {part}")).width / whole * 850.0).round() == amount
  }
}

test "a plan with no traffic draws zeros" {
  var plan = small_plan()
  for method in Method.all { plan.traffic.at(method).per_minute = 0 }

  tab = open_plan(plan)
  expect tab.texts(css(".fates dd")) == ["0", "0", "0"]
  expect tab.texts(css(".fees")) == ["Fees ₹0.00 a minute"]
}

test "the keyboard can find out what a gateway's load is made of" {
  tab = open_small()
  tab.focus(css(".scenario:last-child"))
  for _ in 0..2 { tab.press("tab") }

  wait(1s)
  expect tab.texts(role(:tooltip))
    == ["510 card, 340 bank and 0 wallet, of which 350 came as overflow"]
}

test "a gateway's load is shown against the capacity that an incident leaves it" {
  tab = open_plan(abc_plan(incidents: [throttled()]))
  choose(tab, "Incident: Throttled")
  expect tab.texts(css(".load .amount")) == ["4,000 of 4,000", "3,600 of 6,000", "2,400 of 6,000"]
  expect tab.texts(css(".load .badge")) == ["Swamped", "60%", "40%"]
  expect tab.texts(css(".capacity"))[0] == "8,000"

  // A's own cards are 2,400 of the 4,000.
  gauge = ".load:nth-of-type(1) .gauge"
  cards =
    tab.bounding_box(css("{gauge} i:nth-of-type(1)")).width / tab.bounding_box(css(gauge)).width
  expect (cards * 100.0).round() == 60.0
}

test "the diagram says what's wrong with each gateway, only in that incident" {
  faults = [impaired(keeps: 50, out: [:card, :bank], falls: 40), :down, no_fault]
  tab = open_plan(abc_plan(incidents: [Incident { name: "All at once", faults }]))
  expect tab.count(css(".fault")) == 0
  choose(tab, "Incident: All at once")
  expect tab.texts(css(".load:nth-of-type(1) .fault"))
    == ["Keeps 50% of capacity · card and bank out · success −40 points"]
  expect tab.count(css(".fault")) == 1
    and tab.texts(css(".load .badge")) == ["0%", "Down", "Swamped"]
}

test "the last resort is marked, and what it catches is drawn as overflow" {
  tab = open_plan(with_last_resort(standby_plan(), "D"))
  tab.type("Traffic", "150")
  expect marked(tab) == ["D"] and tab.texts(css(".nowhere span")) == ["0"]
  expect tab.texts(css(".load .badge")) == ["Down", "Swamped", "Swamped", "30%", "0%"]
  gauge = ".load:nth-of-type(4) .gauge"
  expect tab.name_of(css(gauge))
    == "1,800 card, 1,200 bank and 0 wallet, of which 3,000 came as overflow"
  whole = tab.bounding_box(css(gauge)).width
  for (part, percent) in [
    ("i:nth-of-type(1)", 0.0), (".spilled.tone-card", 18.0), (".spilled.tone-bank", 12.0),
  ] {
    expect (tab.bounding_box(css("{gauge} {part}")).width / whole * 100.0).round() == percent
  }
}
