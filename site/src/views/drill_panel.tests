import test_tabs { css, open_tab, role }
import ../page_helpers { choose, open_small }

with test_tabs

test "each scenario says how the split fares, and the verdict sums them up" {
  tab = open_small()
  expect tab.texts(css(".verdict")) == ["Turns payments away if Asha goes down"]
  expect tab.texts(css(".scenario small"))
    == ["All placed", "160 turned away", "All placed", "All placed"]
  tab.click(role(:tab, "Safe"))
  expect tab.texts(css(".verdict")) == ["Survives every outage, and swamps no gateway"]
}

test "the story follows the overflow, and says why payments were turned away" {
  tab = open_small()
  expect tab.texts(css(".story li")) == [
    "Asha is down, so its share of 800 has to go elsewhere.",
    "An overflow of 700 spills to Bela and Chand. That swamps Bela, leaving 150.",
    "An overflow of 90 spills to Chand. It all fits.",
  ]
  expect tab.texts(css(".advice")) == [
    "Bank: 60 turned away. Every working gateway that supports this type is full.",
    "Wallet: 100 turned away. There’s room at Chand, but a wallet share of 0% draws no overflow.",
  ]
  choose(tab, "Normal running")
  expect tab.texts(css(".story li")) == ["Every gateway has room for its share."]
  expect tab.count(css(".advice")) == 0
}

test "heavier traffic reaches the drill and the table" {
  tab = open_small()
  tab.type("Traffic", "200")
  choose(tab, "Normal running")
  expect tab.texts(css(".surge output")) == ["200% of forecast · 3,000 a minute"]
  expect tab.texts(css(".verdict")) == ["Turns payments away in 3 of 3 outages"]
  expect tab.texts(css(".scenario small"))[0] == "1 swamped"
  expect tab.texts(css(".story li"))[0] == "Bela’s own share is 150 over its capacity."

  // Asha completes 958 + 414 + 180, Bela 408 + 272, and Chand 213.
  expect tab.texts(css(".result b"))[0] == "2,445"
}

test "a cell of the table opens its split and its scenario" {
  tab = open_small()
  tab.click(css(".result b", text: "1,278"))
  expect tab.texts(css("[role=tab][aria-selected=true]")) == ["Safe"]
  expect tab.texts(css(".scenario[aria-pressed=true] b")) == ["Bela down"]
  expect tab.texts(css(".result[aria-current=true] b")) == ["1,278"]
}

test "a first visit opens on an outage that cascades" {
  tab = open_tab("/")
  expect tab.texts(css(".scenario[aria-pressed=true] small")) == ["7,000 turned away"]
  tab.type("Traffic", "90")
  expect tab.texts(css(".verdict")) == ["Survives every outage, but only by filling a gateway"]
}

test "a single payment that's turned away is shown everywhere" {
  tab = open_small()
  tab.type("Bank payments a minute", "0")
  tab.type("Wallet payments a minute", "1")
  tab.press("enter")
  expect tab.texts(css(".method h3 small")) == ["1,000 a minute", "0 a minute", "1 a minute"]
  expect tab.texts(css(".scenario small"))[1] == "1 turned away"
  expect tab.texts(css(".advice b")) == ["Wallet: 1 turned away."]
  expect tab.texts(css(".result.losing small")) == ["1 turned away"]
}
