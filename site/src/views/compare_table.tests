import test_tabs { css }
import ../page_helpers { open_small }

with test_tabs

test "the table has completed payments and cost for each scenario of each split" {
  tab = open_small()
  expect tab.texts(css("#compare thead th"))
    == ["Split", "Normal running", "Asha down", "Bela down", "Chand down", "Worst case", "Holds to"]
  expect tab.texts(css("#compare .name")) == ["Mixed", "Safe"]

  // With Bela down, Mixed sends Asha 714 cards, of which 643 complete, and Chand 286, of which 143
  // do.
  expect tab.texts(css(".result b"))
    == ["1,220", "925", "1,236", "1,293", "1,254", "990", "1,278", "1,321"]
  expect tab.texts(css(".result span"))
    == ["₹7,010", "₹3,727", "₹7,669", "₹8,200", "₹8,564", "₹3,610", "₹8,858", "₹9,388"]
  expect tab.texts(css(".result small")) == ["160 turned away"]
  expect tab.texts(css(".result.losing b")) == ["925"]
  expect tab.texts(css(".worst")) == ["925", "990"]
  expect tab.texts(css(".headroom")) == ["Under 50%", "100%"]
}

test "a row keeps its figures when the table is sorted" {
  tab = open_small()
  tab.click("Worst case")
  tab.click("Worst case")
  expect tab.texts(css("#compare .name")) == ["Safe", "Mixed"]
  expect tab.texts(css(".result b"))[..2] == ["1,254", "990"]
}

test "the table downloads with exact figures" {
  tab = open_small()
  tab.click("Download CSV")
  lines = tab.downloads()[0].text().lines().map(line => Text(line.trim()))
  expect lines.size == 9
  expect lines[0].ends_with("Completed,Failed,Turned away,Fees (INR)")
  expect lines[2] == "Mixed,Asha down,100,925,415,160,3727.00"
}
