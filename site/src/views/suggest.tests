import json
import test_tabs { css, open_tab, role, wait }
import ../rules/gateways { Gateway, Rate, Terms }
import ../rules/helpers {
  abc_plan, card_gateway, card_shares, card_traffic, flaky, gateway, one_split_plan, same_bank,
  shares_of, with_last_resort,
}
import ../rules/incidents { Incident }
import ../rules/plan { Plan }
import ../rules/shares { Shares }
import ../rules/traffic { Demand }
import ../testing/controls { open_plan, open_small }
import ../testing/readings { percents, stored_plan }

with test_tabs

test "a suggestion mends a split, keeps its locks and is left unsaved" {
  tab = open_small()
  tab.click("Lock Asha’s card share")
  goal = each("Lower fees", "Complete more")
  tab.click(goal)
  wait(1s)
  expect tab.is_visible("These shares survive every outage. Save or discard them.")
  expect tab.has_text(css(".verdict"), "Survives every outage")
  expect tab.value("Asha’s card share") == "50"
  tab.click(goal)
  wait(1s)
  expect tab.is_visible("No better shares were found.")
  tab.click("Discard")
  expect percents(tab, :card) == "50/30/20"
}

test "each goal pulls its own way" {
  tab = open_small()
  tab.type("Traffic", "50")

  // Asha completes the most, and Chand charges the least. One point keeps a standby in use.
  tab.click("Complete more")
  wait(1s)
  expect tab.value("Chand’s card share") == "0"
  tab.click("Lower fees")
  wait(1s)
  expect percents(tab, :card) == "0/1/99"
}

test "a lower price isn't won by swamping the cheapest gateway in normal running" {
  tab = if each(true, false) { open_small() } else { open_tab("/") }
  tab.click("Lower fees")
  wait(1s)
  expect tab.texts(css(".scenario small"))[0] == "All placed"
}

test "a suggestion says so when payments are still turned away" {
  tab = open_small()
  tab.type("Traffic", "200")
  tab.click("Lower fees")
  wait(1s)
  expect tab.is_visible("These are the best shares found, but they still turn payments away.")
}

test "a search doesn't overwrite what was done while it ran" {
  tab = open_small()
  tab.click("Lower fees")
  expect tab.is_visible("Searching…")
  if each(true, false) {
    tab.click(role(:tab, "Safe"))
  } else {
    tab.type("Asha’s card share", "75")
  }

  shares = percents(tab, :card)
  wait(1s)
  expect percents(tab, :card) == shares
  expect tab.is_visible("Something changed during the search, so its result wasn’t used.")
}

test "a suggestion covers every type, in the split that's open" {
  tab = open_small()
  tab.click(role(:tab, "Safe"))

  // The search stops where a point moves no payment, so there have to be enough wallets.
  tab.type("Wallet payments a minute", "400")
  tab.type("Average bank amount", "1000")
  tab.press("enter")
  tab.type("Traffic", "50")
  tab.click("Lower fees")
  wait(1s)

  // Chand is the cheapest for cards, Bela for bank payments of ₹1,000, and Asha for wallets.
  expect tab.value("Chand’s card share") == "99" and tab.value("Bela’s bank share") == "99"
  expect tab.value("Asha’s wallet share") == "99"
  expect tab.texts(css("#compare .name")) == ["Mixed", "Safe", "Safe (unsaved)"]
}

test "a suggestion isn't used if the traffic changed during its search" {
  tab = open_small()
  tab.click("Lower fees")
  tab.type("Traffic", "200")
  wait(1s)
  expect percents(tab, :card) == "50/30/20"
  expect tab.is_visible("Something changed during the search, so its result wasn’t used.")
}

fn card_plan(gateways: [Gateway], percents: [Int]) -> Plan {
  one_split_plan(card_traffic(10_000), gateways, card_shares(percents))
}

test "Lower fees doesn't raise the price to avoid overflow" {
  plan = card_plan(
    [card_gateway("A", 8999, 1), card_gateway("B", 10_000, 10), card_gateway("C", 10_000, 10)],
    [90, 5, 5],
  )
  tab = open_plan(plan)
  tab.click("Lower fees")
  wait(1s)
  expect stored_plan(tab).splits[0].draft == card_shares([90, 5, 5])
  expect tab.texts(css(".result span"))[0] == "₹19,009"
  expect tab.is_visible("No better shares were found.")
}

test "Complete more doesn't lower the worst case to avoid overflow" {
  gateways = [
    card_gateway("A", 50, 1),
    card_gateway("B", 50, 1),
    card_gateway("C", 10_000, 1, success_rate: 80),
    card_gateway("D", 10_000, 1, success_rate: 80),
  ]
  tab = open_plan(card_plan(gateways, [1, 1, 49, 49]))
  tab.click("Complete more")
  wait(1s)
  expect tab.texts(css(".worst")).last() == "8,010"
}

test "a suggestion that raises the price to turn fewer away says so" {
  tab = open_plan(
    card_plan([card_gateway("A", 10_000, 1), card_gateway("B", 10_000, 10)], [100, 0])
  )
  tab.click("Lower fees")
  wait(1s)
  expect stored_plan(tab).splits[0].draft == card_shares([99, 1])
  expect tab.has_text(
    css(".toast"),
    "This goes against “Lower fees”. The price rose from ₹1.00 to ₹1.09, but the payments turned away, over all scenarios, fell from 10,000 to 0. These shares survive every outage. Save or discard them.",
  )
  expect tab.attribute(css(".toast"), "data-kind") == "warning"
}

test "a suggestion that lowers the worst case says so, and that some are still turned away" {
  // With A down, a standby that fails everything also takes some of what B would have completed.
  gateways = [
    card_gateway("A", 4000, 1),
    card_gateway("B", 10_000, 1, success_rate: 30),
    card_gateway("C", 250, 1, success_rate: 0),
  ]
  var plan = card_plan(gateways, [10, 90, 0])
  plan.set_draft(0, card_shares([80, 20, 0], locked: [0]))
  tab = open_plan(plan)
  tab.type("Traffic", "50")
  tab.click("Complete more")
  wait(1s)

  // The figures are those of the unsaved shares at half traffic. Any share fills C when A is down,
  // and B then completes 30% of 4,750.
  expect tab.has_text(
    css(".toast"),
    "This goes against “Complete more”. The worst case fell from 1,500 to 1,425, but the payments turned away, over all scenarios, fell from 1,000 to 750. These are the best shares found, but they still turn payments away.",
  )
}

test "Complete more raises a worst case that an incident sets" {
  tab = open_plan(abc_plan(incidents: [flaky()]))
  tab.click("Complete more")
  wait(1s)

  // A keeps 1% of each type, to stand in for B or C. That's 100 payments, of which 40 more fail.
  expect tab.texts(css(".worst")) == ["7,000", "8,960"] and tab.count(css(".result.losing")) == 0
  expect tab.is_visible(
    "These shares survive every outage and counted incident. Save or discard them."
  )
}

test "a suggestion doesn't say that it survives while an incident turns payments away" {
  tab = open_plan(abc_plan(incidents: [same_bank()]))
  tab.click("Lower fees")
  wait(1s)
  expect tab.is_visible("These are the best shares found, but they still turn payments away.")
}

test "a suggestion goes against its button for an incident, and says so" {
  gateways = [
    card_gateway("A", 10_000, 1), card_gateway("B", 10_000, 1), card_gateway("C", 10_000, 10),
  ]
  var plan = card_plan(gateways, [50, 50, 0])
  plan.add_incident(same_bank())
  tab = open_plan(plan)
  tab.click("Lower fees")
  wait(1s)
  expect stored_plan(tab).splits[0].draft.card[2].percent == 1
  expect tab.has_text(
    css(".toast"),
    "rose from ₹1.00 to ₹1.09, but the payments turned away, over all scenarios, fell from 10,000 to 0.",
  )
}

// The shares that are suggested, and what's said of them.
fn suggestion(plan: Plan, goal: Str) -> (Shares, List<Text>) {
  tab = open_plan(plan)
  tab.click(goal)
  wait(1s)
  found = (copy stored_plan(tab).splits[0].draft, tab.texts(css(".toast")))
  tab.close()
  found
}

test "incidents that needn't be survived change neither suggestion" {
  goal = each("Lower fees", "Complete more")
  uncounted = [same_bank(must_survive: false), Incident { ..flaky(), must_survive: false }]
  expect suggestion(abc_plan(incidents: uncounted), goal) == suggestion(abc_plan(), goal)
}

test "a suggestion isn't used if an incident came to count during its search" {
  tab = open_plan(abc_plan(incidents: [same_bank(must_survive: false)]))
  tab.click("Lower fees")
  tab.store(:local, "plan", json.encode(abc_plan(incidents: [same_bank()])))
  wait(1s)
  expect stored_plan(tab) == abc_plan(incidents: [same_bank()])
  expect tab.is_visible("Something changed during the search, so its result wasn’t used.")
}

test "a suggestion counts on the last resort, and so needn't give it a share" {
  gateways = [
    card_gateway("A", 10_000, 1), card_gateway("B", 10_000, 1), card_gateway("C", 10_000, 10),
  ]
  var plan = with_last_resort(card_plan(gateways, [50, 49, 1]), "C")
  plan.add_incident(same_bank())
  (found, said) = suggestion(plan, "Lower fees")
  expect found.card[2].percent == 0
  expect said == ["These shares survive every outage and counted incident. Save or discard them. ×"]
}

test "a suggestion isn't used if the last resort changed during its search" {
  tab = open_plan(with_last_resort(abc_plan(), "C"))
  tab.click("Lower fees")
  tab.store(:local, "plan", json.encode(abc_plan()))
  wait(1s)
  expect stored_plan(tab) == abc_plan()
  expect tab.is_visible("Something changed during the search, so its result wasn’t used.")
}

// A's percentages of the cards and of the bank payments. B has the rest.
fn at_a(card: Int, bank: Int) -> Shares {
  Shares { ..card_shares([card, 100 - card]), bank: shares_of([bank, 100 - bank]) }
}

// Cards cost far more than bank payments, so failing them lowers the fees for each that completes.
fn two_gateways(shares: Shares, card_fee_of_b: Rate = 2) -> Plan {
  var a = gateway("A", 200_000, []), b = gateway("B", 200_000, [])
  a.terms.card = Terms { success_rate: 95, fee_rate: 1.9, flat_fee: 0 }
  a.terms.bank = Terms { success_rate: 95, fee_rate: 0, flat_fee: 2 }
  b.terms.card = Terms { success_rate: 85, fee_rate: card_fee_of_b, flat_fee: 0 }
  b.terms.bank = Terms { success_rate: 90, fee_rate: 0, flat_fee: 3 }

  var traffic = card_traffic(0)
  traffic.card = Demand { per_minute: 42_000, average_rupees: 2400 }
  traffic.bank.per_minute = 60_000
  one_split_plan(traffic, [a, b], shares)
}

test "Lower fees doesn't move cards to a gateway that's dearer and less reliable" {
  expect suggestion(two_gateways(at_a(99, 99)), "Lower fees")
    == (at_a(99, 99), ["No better shares were found. ×"])

  tab = open_plan(two_gateways(at_a(50, 50)))
  tab.click("Lower fees")
  wait(1s)
  expect stored_plan(tab).splits[0].draft == at_a(99, 99)
  expect tab.texts(css("tr:has(.draft) .result b"))[0] == "96,828"
}

test "Lower fees says so if the fees for each completed payment rise, though the price doesn't" {
  (found, said) = suggestion(two_gateways(at_a(1, 99)), "Lower fees")
  expect found == at_a(99, 99)
  expect said == [
    "The fees for each completed payment rose from ₹19.73 to ₹19.96, but the price hasn’t risen. These shares survive every outage. Save or discard them. ×",
  ]
}

test "the tip on Lower fees explains the price" {
  expect open_small().attribute("Lower fees", "data-tip")
    == "The lowest price: the average fee of the payments that gateways receive in normal running, as if all of those completed"
}

test "Lower fees takes the less reliable gateway only if it really is cheaper" {
  expect suggestion(two_gateways(at_a(50, 50), card_fee_of_b: 1.9), "Lower fees").0 == at_a(99, 99)
  expect suggestion(two_gateways(at_a(50, 50), card_fee_of_b: 1.8), "Lower fees").0 == at_a(1, 99)
}

test "Lower fees prefers a cheaper gateway, however often it fails" {
  gateways = [
    card_gateway("A", 10_000, 2, success_rate: 95),
    card_gateway("B", 10_000, 1, success_rate: 60),
  ]
  tab = open_plan(card_plan(gateways, [50, 50]))
  tab.click("Lower fees")
  wait(1s)
  expect stored_plan(tab).splits[0].draft == card_shares([1, 99])
  expect tab.texts(css(".toast")) == ["These shares survive every outage. Save or discard them. ×"]
  expect tab.texts(css("#compare tbody tr > :nth-child(2) .result"))
    == ["7,750 ₹12,500", "6,035 ₹6,130"]
}
