import test_tabs { css, role }
import ../rules/names { max_split_name }
import ../testing/controls { open_plan }
import ../testing/plans { diwali_plan, small_plan }
import ../testing/readings { all_within }

with test_tabs

test "all twelve splits' tabs show" {
  set_time_limit(120s)
  tab = open_plan(diwali_plan())
  expect tab.count(role(:tab)) == 12 and all_within(tab, role(:tab), css(".bar"))
}

test "the widest name that a split can have fits a phone, with its dot" {
  set_time_limit(120s)
  var plan = small_plan()
  plan.rename_split(0, "W".repeat(max_split_name))
  tab = open_plan(plan)
  tab.type("Asha’s card share", "75")
  tab.resize(360, 800)
  expect all_within(tab, css("[role=tab], .unsaved"), css(".bar"))
  expect not tab.overflows_horizontally(css("[role=tablist]"))
}
