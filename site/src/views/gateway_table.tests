import test_tabs { css }
import ../rules/helpers { gateway }
import ../testing/controls { open_plan, open_small }
import ../testing/plans { small_plan }

with test_tabs

test "the table has each gateway's capacity and terms" {
  tab = open_small()
  expect tab.texts(css(".capacity")) == ["2,000", "850", "700"]
  expect tab.texts(css(".terms"))[2..7] == [
    "90.00% succeed 2.00% fee",
    "80.00% succeed 1.00% + ₹1.00 fee",
    "80.00% succeed 1.00% + ₹1.00 fee",
    "Not supported",
    "50.00% succeed ₹3.00 fee",
  ]
}

test "a full plan takes no more gateways" {
  var plan = small_plan()
  count = each(9, 10)
  for number in 4..=count {
    plan.change_gateways(:add(gateway("No{number}", 1, [:card])))
  }

  expect open_plan(plan).is_disabled("Add gateway") == (count == 10)
}
