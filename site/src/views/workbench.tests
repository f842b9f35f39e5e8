import test_tabs { css, role }
import ../page_helpers { all_within, diwali_plan, open_plan }

with test_tabs

test "all twelve splits' tabs show" {
  set_time_limit(120s)
  tab = open_plan(diwali_plan())
  expect tab.count(role(:tab)) == 12 and all_within(tab, role(:tab), css(".bar"))
}
