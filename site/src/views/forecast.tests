import test_tabs { css }
import ../testing/controls { open_small }

with test_tabs

test "the forecast sets the traffic and the fees" {
  tab = open_small()
  expect tab.texts(css(".sums b")) == ["1,500", "3,550", "1,550"]
  tab.type("Wallet payments a minute", "200")
  tab.type("Average wallet amount", "100")
  tab.press("enter")
  expect tab.texts(css(".sums b"))[0] == "1,600"
  expect tab.texts(css(".result b"))[0] == "1,310"
  expect tab.texts(css(".result span"))[0] == "₹7,280"
}

test "a forecast that isn't a count changes nothing" {
  tab = open_small()
  tab.type("Card payments a minute", each("", "-5", "lots", "10000001"))
  tab.press("enter")
  expect tab.texts(css(".sums b"))[0] == "1,500" and tab.is_disabled("Undo")
}
