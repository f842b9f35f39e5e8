import test_tabs { css, open_tab, role }
import ../rules/helpers {
  card_shares, card_traffic, gateway, one_split_plan, shares_of, with_last_resort,
}
import ../rules/shares { Shares }
import ../testing/controls { choose, open_plan, open_small, toggle_last_resort }

with test_tabs

test "each scenario says how the split fares, and the verdict sums them up" {
  tab = open_small()
  expect tab.texts(css(".verdict")) == ["Turns payments away if Asha goes down"]
  expect tab.texts(css(".scenario small"))
    == ["All placed", "160 turned away", "All placed", "All placed"]
  tab.click(role(:tab, "Safe"))
  expect tab.texts(css(".verdict")) == ["Survives every outage, and swamps no gateway"]
}

test "the story follows the overflow, and says why payments were turned away" {
  tab = open_small()
  expect tab.texts(css(".story li")) == [
    "Asha is down, so its share of 800 has to go elsewhere.",
    "100 wallet payments can’t spill, since no gateway with room has a share of them.",
    "An overflow of 700 spills to Bela and Chand. That swamps Bela, leaving 150.",
    "60 bank payments can’t spill, since no gateway with room has a share of them.",
    "An overflow of 90 spills to Chand. It all fits.",
    "In all, 160 are turned away (100 + 60).",
  ]
  expect tab.texts(css(".advice")) == [
    "Bank: 60 turned away. Every working gateway that supports this type is full.",
    "Wallet: 100 turned away. There’s room at Chand, but a wallet share of 0% draws no overflow.",
  ]
  choose(tab, "Normal running")
  expect tab.texts(css(".story li")) == ["Every gateway has room for its share."]
  expect tab.count(css(".advice")) == 0
}

test "heavier traffic reaches the drill and the table" {
  tab = open_small()
  tab.type("Traffic", "200")
  choose(tab, "Normal running")
  expect tab.texts(css(".surge output")) == ["200% of forecast · 3,000 a minute"]
  expect tab.texts(css(".verdict")) == ["Turns payments away in 3 of 3 outages"]
  expect tab.texts(css(".scenario small"))[0] == "1 swamped"
  expect tab.texts(css(".story li"))[0] == "Bela’s own share is 150 over its capacity."

  // Asha completes 958 + 414 + 180, Bela 408 + 272, and Chand 213.
  expect tab.texts(css(".result b"))[0] == "2,445"
}

test "a cell of the table opens its split and its scenario" {
  tab = open_small()
  tab.click(css(".result b", text: "1,278"))
  expect tab.texts(css("[role=tab][aria-selected=true]")) == ["Safe"]
  expect tab.texts(css(".scenario[aria-pressed=true] b")) == ["Bela down"]
  expect tab.texts(css(".result[aria-current=true] b")) == ["1,278"]
}

test "a first visit opens on an outage that cascades" {
  tab = open_tab("/")
  expect tab.texts(css(".scenario[aria-pressed=true] small")) == ["7,000 turned away"]
  tab.type("Traffic", "90")
  expect tab.texts(css(".verdict")) == ["Survives every outage, but only by filling a gateway"]
}

test "a single payment that's turned away is shown everywhere" {
  tab = open_small()
  tab.type("Bank payments a minute", "0")
  tab.type("Wallet payments a minute", "1")
  tab.press("enter")
  expect tab.texts(css(".method h3 small")) == ["1,000 a minute", "0 a minute", "1 a minute"]
  expect tab.texts(css(".scenario small"))[1] == "1 turned away"
  expect tab.texts(css(".advice b")) == ["Wallet: 1 turned away."]
  expect tab.texts(css(".result.losing small")) == ["1 turned away"]
  told = tab.texts(css(".story li"))
  expect told[1]
    == "1 wallet payment can’t spill, since no gateway with room has a share of that type."
  expect told.last() == "In all, 1 is turned away."
}

test "the steps tell of payments that can't spill, and lead up to the last resort's" {
  set_time_limit(120s)
  tab = open_tab("/")
  tab.click(role(:tab, "Low fees"))
  rounds: List<Text> = [
    "Kaveri is down, so its share of 54,300 has to go elsewhere. Teesta’s own share is 5,300 over its capacity.",
    "20,000 card payments can’t spill, since no gateway with room has a share of them.",
    "An overflow of 39,600 spills to Godavari and Chenab. That swamps Godavari, leaving 14,000.",
    "14,000 bank payments can’t spill, since no gateway with room has a share of them.",
  ]
  expect tab.texts(css(".story li"))
    == rounds + ["In all, 34,000 are turned away (20,000 + 14,000)."]
  toggle_last_resort(tab, "Chenab")
  expect tab.texts(css(".story li"))
    == rounds + [
      "In all, 34,000 are left for the last resort (20,000 + 14,000).",
      "Chenab was sent 34,000 as the last resort, and took 14,000. It had no room for 20,000.",
      "In the end, 20,000 are turned away.",
    ]
}

test "the steps don't end by saying that it all fits while some are turned away" {
  gateways = [
    gateway("A", 10_000, [:card, :bank]),
    gateway("B", 3000, [:card, :bank]),
    gateway("C", 10_000, [:bank]),
  ]
  shares = Shares { ..card_shares([50, 50, 0]), bank: shares_of([50, 25, 25]) }
  var traffic = card_traffic(2000)
  traffic.bank.per_minute = 4000
  tab = open_plan(one_split_plan(traffic, gateways, shares))
  expect tab.texts(css(".story li")) == [
    "A is down, so its share of 3,000 has to go elsewhere.",
    "An overflow of 3,000 spills to B and C. That swamps B, leaving 1,000.",
    "500 card payments can’t spill, since no gateway with room has a share of them.",
    "An overflow of 500 spills to C. It all fits.",
    "In all, 500 are turned away.",
  ]
  expect tab.texts(css(".nowhere span")) == ["500"]
}

test "the steps follow a single payment to a last resort that has no room" {
  gateways = [gateway("A", 100, [:card]), gateway("B", 99, [:card]), gateway("C", 0, [:card])]
  plan = one_split_plan(card_traffic(100), gateways, card_shares([50, 50, 0]))
  tab = open_plan(with_last_resort(plan, "C"))
  choose(tab, "A down")
  told = tab.texts(css(".story li"))
  expect told[told.size - 3..] == [
    "In all, 1 is left for the last resort.",
    "C was sent 1 as the last resort, and took none. It had no room for 1.",
    "In the end, 1 is turned away.",
  ]
}
