import test_tabs { BrowserTab, css, open_tab, role }
import ../rules/helpers { abc_plan, card_trouble, flaky, same_bank }
import ../testing/controls { open_plan, open_small }
import ../testing/plans { diwali_plan, small_plan, with_six_incidents }
import ../testing/readings { all_within, downloaded, downloaded_csv }

with test_tabs

test "the table has completed payments and cost for each scenario of each split" {
  tab = open_small()
  expect tab.texts(css("#compare thead th"))
    == ["Split", "Normal running", "Asha down", "Bela down", "Chand down", "Worst case", "Holds to"]
  expect tab.texts(css("#compare .name")) == ["Mixed", "Safe"]

  // With Bela down, Mixed sends Asha 714 cards, of which 643 complete, and Chand 286, of which 143
  // do.
  expect tab.texts(css(".result b"))
    == ["1,220", "925", "1,236", "1,293", "1,254", "990", "1,278", "1,321"]
  expect tab.texts(css(".result span"))
    == ["₹7,010", "₹3,727", "₹7,669", "₹8,200", "₹8,564", "₹3,610", "₹8,858", "₹9,388"]
  expect tab.texts(css(".result small")) == ["160 turned away"]
  expect tab.texts(css(".result.losing b")) == ["925"]
  expect tab.texts(css(".worst")) == ["925", "990"]
  expect tab.texts(css(".headroom")) == ["Under 50%", "100%"]
}

test "a row keeps its figures when the table is sorted" {
  tab = open_small()
  tab.click("Worst case")
  tab.click("Worst case")
  expect tab.texts(css("#compare .name")) == ["Safe", "Mixed"]
  expect tab.texts(css(".result b"))[..2] == ["1,254", "990"]
}

test "the table downloads with exact figures" {
  tab = open_small()
  lines = downloaded_csv(tab)
  expect lines.size == 9
  expect lines[0].ends_with("Completed,Failed,Turned away,Fees (INR),Saved")
  expect lines[2] == "Mixed,Asha down,100,925,415,160,3727.00,Yes"
}

// Safe holds to 100% as it was saved. This change leaves its wallets with no standby.
fn open_unsaved_at_half_traffic() -> BrowserTab {
  tab = open_small()
  tab.click(role(:tab, "Safe"))
  tab.type("Asha’s wallet share", "100")
  tab.type("Traffic", "50")
  tab
}

test "an unsaved row has figures of its own, at the traffic that's chosen" {
  tab = open_unsaved_at_half_traffic()
  expect tab.has_text(css("#compare header"), "at 50% of forecast")
  expect tab.texts(css("#compare .name")) == ["Mixed", "Safe", "Safe (unsaved)"]
  expect tab.texts(css("#compare .name.draft")) == ["Safe (unsaved)"]

  // In normal running Asha completes 360 + 90 + 45, Bela 32 + 80, and Chand 30.
  expect tab.texts(css(".result b"))[8..] == ["637", "470", "649", "661"]
  expect tab.texts(css(".result span"))[8..] == ["₹4,267", "₹1,730", "₹4,414", "₹4,697"]
  expect tab.texts(css(".worst"))[1..] == ["495", "470"]
  expect tab.texts(css(".headroom")) == ["Under 50%", "100%", "Under 50%"]
}

test "the download gives the traffic that's chosen, and marks an unsaved row" {
  tab = open_unsaved_at_half_traffic()
  lines = downloaded_csv(tab)
  expect lines[6] == "Safe,Asha down,50,495,255,0,1805.00,Yes"
  expect lines[9..] == [
    "Safe (unsaved),Normal running,50,637,113,0,4267.00,No",
    "Safe (unsaved),Asha down,50,470,230,50,1730.00,No",
    "Safe (unsaved),Bela down,50,649,101,0,4414.00,No",
    "Safe (unsaved),Chand down,50,661,89,0,4697.00,No",
  ]
}

test "headroom is marked as good from 100% up, and is open-ended at the top" {
  tab = open_small()
  expect tab.texts(css(".headroom.success")) == ["100%"]
  expect tab.texts(css(".headroom.danger")) == ["Under 50%"]
  tab.type("Card payments a minute", "0")
  tab.press("enter")
  expect tab.texts(css(".headroom.success")) == ["200% or more"]
}

test "a spreadsheet gets each split's name as it was typed" {
  var plan = small_plan()
  plan.rename_split(0, "दिवाली")
  plan.rename_split(1, "10-30-60")
  tab = open_plan(plan)

  // Excel needs the mark to read UTF-8, and the quote to tell a name from a date.
  file = downloaded(tab, "Download CSV")
  expect file.starts_with("\u{feff}Split,")
  expect file.contains("दिवाली") and file.contains("'10-30-60")
}

test "the download tells an unsaved row from a split that's named like one" {
  var plan = small_plan()
  plan.rename_split(1, "Mixed (unsaved)")
  tab = open_plan(plan)
  tab.type("Asha’s card share", "75")
  lines = downloaded_csv(tab)
  expect lines[5] == "Mixed (unsaved),Normal running,100,1275,225,0,8390.00,No"
  expect lines[9] == "Mixed (unsaved),Normal running,100,1254,246,0,8564.00,Yes"
}

test "a large plan's names, worst cases and headroom show without scrolling" {
  set_time_limit(120s)
  tab = open_plan(diwali_plan())
  expect tab.count(css(".result.losing")) == 12 * 10
  expect all_within(tab, css("#compare :is(.name, .worst, .headroom)"), css(".pin-first"))
}

test "a large plan's table says that it has more columns" {
  set_time_limit(120s)
  tab = open_plan(diwali_plan())
  expect tab.overflows_horizontally(css(".pin-first"))
  expect tab.is_visible("More columns to the right")
}

// The scenarios whose cells show in full, clear of the columns that are pinned at either end.
fn in_sight(tab: BrowserTab) -> List<Int> {
  frame = tab.bounding_box(css(".pin-first"))
  headers = tab.bounding_boxes(css("#compare thead th"))
  cells = tab.bounding_boxes(css("#compare tbody tr:first-child .result"))
  (left, right) =
    (headers[0].x + headers[0].width, min(headers[headers.size - 2].x, frame.x + frame.width))
  List
    .filled_by(cells.size, at => Int(at))
    .filter(at => cells[at].x > left - 1.0 and cells[at].x + cells[at].width < right + 1.0)
}

fn first_row_result(position: Int) -> Text {
  css("#compare tbody tr:first-child > :nth-child({position + 2}) .result")
}

test "the signs scroll through every scenario, and each goes at its end of the table" {
  set_time_limit(240s)
  (plan, columns) = each((diwali_plan(), 11), (with_six_incidents(diwali_plan()), 17))
  tab = open_plan(plan)
  tab.resize(each(1280, 360), 800)
  (left, right) = ("More columns to the left", "More columns to the right")
  for (sign, other) in [(right, left), (left, right)] {
    expect tab.is_visible(sign) and not tab.is_visible(other)
    var seen = List<Int>()
    for _ in 0..30 {
      seen += in_sight(tab)
      if not tab.is_visible(sign) { break }
      tab.click(sign)
    }

    expect Set.of(seen).size == columns and not tab.is_visible(sign)
  }
}

test "the keyboard brings each scenario into sight" {
  set_time_limit(120s)
  tab = open_plan(diwali_plan())
  tab.resize(each(1280, 360), 800)
  tab.focus(first_row_result(0))
  for position in 1..=10 {
    tab.press("tab")
    expect tab.is_focused(first_row_result(position)) and in_sight(tab).has(position)
  }

  for position in reverse 0..10 {
    tab.press("shift+tab")
    expect tab.is_focused(first_row_result(position)) and in_sight(tab).has(position)
  }
}

test "the example's table fits and has no sign, until heavier traffic widens its cells" {
  set_time_limit(120s)
  tab = open_tab("/")

  // The second width leaves room for the window's own scroll bar.
  tab.resize(each(1280, 1263), 800)
  for (traffic, has_more) in [("100", false), ("200", true), ("100", false)] {
    tab.type("Traffic", traffic)
    expect tab.overflows_horizontally(css(".pin-first")) == has_more
    expect tab.is_visible(css(".more-columns")) == has_more
  }
}

test "the example's table still fits once it has an unsaved row" {
  tab = open_tab("/")
  tab.click("Lock Kaveri’s card share")
  expect tab.texts(css("#compare .name.draft")) == ["Last Diwali (unsaved)"]
  expect not tab.overflows_horizontally(css(".pin-first"))
}

test "each incident has a column after the outages, and counts toward the last two" {
  tab = open_plan(abc_plan(incidents: [flaky(), card_trouble()]))
  expect tab.texts(css("#compare thead th"))[4..]
    == ["C down", "Incident: Flaky", "Incident: Card trouble", "Worst case", "Holds to"]
  expect tab.texts(css(".result"))[4..] == ["7,000 ₹13,300", "5,580 ₹12,060 3,800 turned away"]
  expect tab.texts(css(".worst, .headroom")) == ["5,580", "Under 50%"]
  tab.click(css(".result b", text: "7,000"))
  expect tab.texts(css(".scenario[aria-pressed=true] b")) == ["Incident: Flaky"]
  expect tab.texts(css(".result[aria-current=true] b")) == ["7,000"]
  expect tab.texts(css(".fates dd")) == ["7,000", "3,000", "0"]
}

test "an incident that needn't be survived keeps its figures, and is marked as not counted" {
  (must_survive, mark, summary) =
    each((true, "", "5,400 60%"), (false, " Not counted", "9,000 120%"))
  tab = open_plan(abc_plan(incidents: [same_bank(must_survive: must_survive)]))
  expect tab.texts(css("th.incident")) == ["Incident: Same bank{mark}"]
  expect tab.texts(css(".scenario"))[4] == "Incident: Same bank 4,000 turned away{mark}"
  expect tab.texts(css(".result"))[4] == "5,400 ₹16,200 4,000 turned away"
  expect tab.texts(css(".worst, .headroom")).join(" ") == summary
  expect tab.has_text(css(".verdict"), "Same bank") == must_survive
  expect tab.has_text(css("#compare .footnote"), "aren’t counted") == not must_survive
}
