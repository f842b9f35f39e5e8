import test_tabs { css, open_tab }
import ../rules/helpers { gateway }
import ../testing/controls { choose, open_plan, open_small, say_yes }
import ../testing/plans { small_plan }

with test_tabs

test "the table has each gateway's capacity and terms" {
  tab = open_small()
  expect tab.texts(css(".capacity")) == ["2,000", "850", "700"]
  expect tab.texts(css(".terms"))[2..7] == [
    "90.00% succeed 2.00% fee",
    "80.00% succeed 1.00% + ₹1.00 fee",
    "80.00% succeed 1.00% + ₹1.00 fee",
    "Not supported",
    "50.00% succeed ₹3.00 fee",
  ]
}

test "a new gateway is refused until it's complete, and then joins the drill" {
  tab = open_small()
  tab.click("Add gateway")
  tab.type("Name", "asha")
  tab.click("Save gateway")
  expect tab.is_visible("“Asha” is already in use.")
  tab.type("Name", "Dev")
  tab.click("Save gateway")
  expect tab.is_visible("Tick at least one payment type.")
  tab.type("Capacity a minute", "1,20,000")
  tab.click("Supports bank")
  tab.click("Save gateway")
  expect tab.is_visible("Fill in the capacity, and the terms of each type that’s ticked.")
  tab.type("Bank success rate", "97.5")
  tab.type("Bank fee rate", "0.4")
  tab.type("Bank flat fee", "2")
  tab.click("Save gateway")
  expect tab.texts(css(".capacity"))[3] == "1,20,000"
  expect tab.texts(css(".terms"))[9..]
    == ["Not supported", "97.50% succeed 0.40% + ₹2.00 fee", "Not supported"]
  expect tab.texts(css(".scenario b"))[4] == "Dev down" and tab.value("Dev’s bank share") == "0"
}

test "a change to a gateway reaches the drill, unless it's canceled" {
  tab = open_small()
  for (button, turned_away) in [("Cancel", "160"), ("Save gateway", "100")] {
    tab.click("Edit Bela")
    expect tab.value("Capacity a minute") == "850"
    tab.type("Capacity a minute", "1000")
    tab.click(button)
    expect tab.texts(css(".nowhere span"))[0] == turned_away
  }
}

test "a gateway that's renamed keeps its terms and its shares, and stays down" {
  tab = open_small()
  terms = tab.texts(css(".terms"))
  tab.click("Edit Asha")
  tab.type("Name", "Usha")
  tab.click("Save gateway")
  expect tab.texts(css(".scenario[aria-pressed=true] b")) == ["Usha down"]
  expect tab.value("Usha’s card share") == "50" and tab.texts(css(".terms")) == terms
}

test "gateways can be removed down to the last, and brought back" {
  tab = open_small()
  for name in ["Asha", "Chand"] {
    tab.click("Edit {name}")
    tab.click("Remove")
    say_yes(tab)
  }

  expect tab.value("Bela’s card share") == "100"
  expect tab.is_visible("No gateway supports wallet payments, so they’re all turned away.")
  expect tab.texts(css(".verdict")) == ["Turns payments away even with every gateway up"]
  expect tab.texts(css(".scenario small")) == ["650 turned away", "1,500 turned away"]
  choose(tab, "Bela down")
  expect tab.texts(css(".advice"))[0]
    == "Card: 1,000 turned away. No working gateway supports this type."
  tab.click("Edit Bela")
  expect not tab.is_visible("Remove")
  tab.click("Cancel")
  tab.click("Undo")
  expect tab.value("Bela’s card share") == "60" and not tab.is_visible("Save gateway")
}

test "unsaved shares follow a change of gateways, apart from the saved ones" {
  tab = open_small()
  tab.type("Bela’s card share", "0")
  tab.click("Edit Asha")
  tab.click("Remove")
  say_yes(tab)
  expect tab.value("Chand’s card share") == "100"
  tab.click("Discard")
  expect tab.value("Chand’s card share") == "40"
}

test "an open form stays with its gateway when another browser tab removes one before it" {
  first = open_small()
  second = open_tab("/")
  first.click("Edit Bela")
  first.type("Capacity a minute", "5")
  second.click("Edit Asha")
  second.click("Remove")
  say_yes(second)
  first.click("Save gateway")
  expect second.texts(css(".capacity")) == ["5", "700"]
}

test "an open form warns before it replaces another browser tab's change to its gateway" {
  first = open_small()
  second = open_tab("/")
  first.click("Edit Bela")
  first.type("Card fee rate", "3")
  second.click("Edit Bela")
  second.type("Capacity a minute", "5")
  second.click("Save gateway")
  first.click("Save gateway")
  expect second.texts(css(".capacity"))[1] == "5"
  expect first.has_text(css("dialog [role=alert]"), "Another browser tab has changed this gateway.")
  first.click("Save gateway")
  expect second.texts(css(".capacity"))[1] == "850"
  expect second.texts(css(".terms"))[3] == "80.00% succeed 3.00% + ₹1.00 fee"
}

test "a gateway gets no more of a type once that's unticked" {
  tab = open_small()
  tab.click("Edit Bela")
  tab.click("Supports bank")
  tab.click("Save gateway")
  say_yes(tab)
  expect tab.texts(css(".terms"))[4] == "Not supported"
  choose(tab, "Normal running")
  expect tab.texts(css(".load .amount")) == ["1,000 of 2,000", "300 of 850", "200 of 700"]
}

test "a full plan takes no more gateways" {
  var plan = small_plan()
  count = each(9, 10)
  for number in 4..=count {
    plan.change_gateways(:add(gateway("No{number}", 1, [:card])))
  }

  expect open_plan(plan).is_disabled("Add gateway") == (count == 10)
}
