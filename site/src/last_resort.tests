// The last resort, from its tick in a gateway's form to the figures on the page.
import test_tabs { BrowserTab, css, open_tab }
import ./rules/example { example_plan }
import ./rules/helpers { shares_of, standby_plan, with_last_resort }
import ./rules/shares { Shares }
import ./testing/controls { choose, open_file, open_plan, start_incident, toggle_last_resort }
import ./testing/readings { all_within, downloaded, downloaded_csv, marked, question, stored_plan }

with test_tabs

fn with_d_ticked(traffic: Str) -> BrowserTab {
  tab = open_plan(standby_plan())
  toggle_last_resort(tab, "D")
  tab.type("Traffic", traffic)
  tab
}

fn loads(tab: BrowserTab) -> List<Text> {
  tab.texts(css(".load .amount")).map(amount => Text(amount.cut(' ').0))
}

fn mix_at(tab: BrowserTab, row: Int) -> Text { tab.name_of(css(".load:nth-of-type({row}) .gauge")) }

fn fees(tab: BrowserTab) -> Text { copy tab.texts(css(".fees b"))[0] }

test "the last resort takes what would be turned away, in the diagram, the table and the CSV" {
  set_time_limit(120s)
  tab = open_plan(standby_plan())
  tab.type("Traffic", "150")
  expect marked(tab).is_empty() and tab.texts(css(".headroom")) == ["120%"]
  expect tab.texts(css(".result"))[1] == "10,800 ₹27,000 3,000 turned away"
  toggle_last_resort(tab, "D")
  expect marked(tab) == ["D"] and loads(tab) == ["0", "6,000", "6,000", "3,000", "0"]
  expect mix_at(tab, 4).starts_with("1,800 card, 1,200 bank")
  expect tab.texts(css(".story li")).has("D took 3,000 as the last resort.")
  expect downloaded_csv(tab)[..3] == [
    "Split,Scenario,Traffic (% of forecast),Completed,Failed,Turned away,Fees (INR),Saved",
    "Only,Normal running,150,13500,1500,0,22950.00,Yes",
    "Only,A down,150,13500,1500,0,40500.00,Yes",
  ]
  choose(tab, "B down")
  expect loads(tab)[3] == "1,000" and fees(tab) == "₹27,900"
  expect tab.has_text(css(".story"), "last resort")
  choose(tab, "Normal running")
  expect loads(tab)[3] == "0" and fees(tab) == "₹22,950"
  expect not tab.has_text(css(".story"), "last resort")
  expect tab.texts(css(".worst, .headroom")) == ["13,500", "200% or more"]
}

test "the form says who will lose the tick, and one Undo gives it back" {
  set_time_limit(120s)
  tab = with_d_ticked("150")
  for (button, holder, cost) in [("Cancel", "D", "₹40,500"), ("Save gateway", "E", "₹37,800")] {
    tab.click("Edit E")
    expect not tab.is_checked("Last resort") and not tab.has_text(css("dialog"), "will lose")
    tab.click("Last resort")
    expect tab.has_text(css("dialog"), "D will lose the tick")
    tab.click(button)
    expect marked(tab) == [holder] and fees(tab) == cost
  }

  expect loads(tab)[3..] == ["0", "3,000"]
  tab.click("Undo")
  expect marked(tab) == ["D"] and fees(tab) == "₹40,500"
}

test "a new gateway starts unticked and can take the tick, and unticking leaves none" {
  set_time_limit(120s)
  tab = open_plan(with_last_resort(standby_plan(), "D"))
  tab.click("Add gateway")
  expect not tab.is_checked("Last resort")
  tab.type("Name", "F")
  tab.type("Capacity a minute", "9")
  tab.click("Supports bank")
  tab.type("Bank success rate", "90")
  tab.click("Last resort")
  expect tab.has_text(css("dialog"), "D will lose the tick")
  tab.click("Save gateway")
  expect marked(tab) == ["F"]
  toggle_last_resort(tab, "F")
  expect marked(tab).is_empty()
}

test "the last resort catches what an incident turns away, at the success that it has then" {
  set_time_limit(120s)
  tab = open_plan(standby_plan())
  start_incident(tab, "Same bank")
  for control in ["A is down", "B is down", "Save incident"] { tab.click(control) }

  expect tab.texts(css(".nowhere span")) == ["4,000"]
  toggle_last_resort(tab, "D")
  expect mix_at(tab, 4).starts_with("2,400 card, 1,600 bank")
  expect tab.texts(css(".fates dd"))[0] == "9,000" and fees(tab) == "₹34,200"
  expect tab.texts(css(".verdict"))[0].starts_with("Survives")
  tab.click("Edit incident Same bank")
  tab.type("D’s success fall, in points", "40")
  tab.click("Save incident")
  expect mix_at(tab, 4).starts_with("2,400 card, 1,600 bank")
  expect tab.texts(css(".fates dd"))[0] == "7,400" and fees(tab) == "₹26,200"
}

test "a last resort keeps its own share, and changes nothing where nobody was turned away" {
  set_time_limit(120s)
  var plan = standby_plan()
  shares = shares_of([40, 30, 20, 10, 0])
  plan.set_draft(0, Shares { ..plan.splits[0].draft, card: shares, bank: shares })
  tab = open_plan(plan)
  tab.click("Save")
  before = downloaded_csv(tab)
  toggle_last_resort(tab, "D")
  expect marked(tab) == ["D"] and fees(tab) == "₹25,500" and downloaded_csv(tab) == before
  choose(tab, "Normal running")
  expect loads(tab)[3] == "1,000"
}

test "the tick outlasts a new name, new terms, a reload and a file, and goes with its gateway" {
  set_time_limit(120s)
  tab = with_d_ticked("100")
  tab.click("Edit D")
  expect tab.is_checked("Last resort") and not tab.has_text(css("dialog"), "will lose")
  tab.type("Name", "Damodar")
  tab.type("Card flat fee", "6")
  tab.click("Save gateway")
  expect marked(tab) == ["Damodar"]
  tab.reload()
  expect marked(tab) == ["Damodar"]

  file = downloaded(tab, "Download this plan")
  theirs = open_tab("/", browser: "colleague")
  open_file(theirs, file)
  expect marked(theirs) == ["Damodar"]

  tab.click("Edit Damodar")
  tab.click("Remove")
  expect question(tab) is none and marked(tab).is_empty()
  tab.type("Traffic", "150")
  expect tab.texts(css(".nowhere span")) == ["3,000"]
  tab.click("Undo")
  expect marked(tab) == ["Damodar"] and tab.texts(css(".nowhere span")) == ["0"]
}

test "Chenab catches what Last Diwali turns away, and its tick and mark fit a phone" {
  set_time_limit(120s)
  tab = open_tab("/")
  tab.resize(390, 800)
  tab.click("Edit Chenab")
  expect all_within(tab, css("dialog :is(label, input)"), css("html"))
  tab.click("Last resort")
  tab.click("Save gateway")
  expect marked(tab) == ["Chenab"] and all_within(tab, css(".last-resort"), css("html"))
  expect not tab.overflows_horizontally(css("html, .panel"))

  for (scenario, mix, completed) in [
    ("Kaveri down", "3,508 card, 3,492 bank and 0 wallet", "1,13,015"),
    ("Narmada down", "429 card, 0 bank and 0 wallet", "1,11,215"),
    ("Normal running", "0 card, 0 bank and 0 wallet", "1,12,410"),
  ] {
    choose(tab, scenario)
    expect mix_at(tab, 5).starts_with(mix) and tab.texts(css(".fates dd"))[0] == completed
  }

  expect tab.texts(css(".worst"))[0] == "1,11,215"
  expect stored_plan(tab).splits == example_plan().splits
}
