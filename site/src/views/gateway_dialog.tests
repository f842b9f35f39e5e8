import test_tabs { BrowserTab, css, open_tab, role }
import ../rules/example { example_plan }
import ../rules/faults { no_fault }
import ../rules/helpers {
  abc_plan, card_traffic, cards_out, gateway, impaired, plan_of, quoted_in, same_bank, shares_of,
}
import ../rules/incidents { Incident }
import ../rules/plan { Plan, Split }
import ../rules/shares { Share, Shares }
import ../testing/controls { choose, open_plan, open_small, say_no, say_yes }
import ../testing/readings { question, stored_plan }

with test_tabs

test "a new gateway is refused until it's complete, and then joins the drill" {
  tab = open_small()
  tab.click("Add gateway")
  tab.type("Name", "asha")
  tab.click("Save gateway")
  expect tab.is_visible("“Asha” is already in use.")
  tab.type("Name", "Dev")
  tab.click("Save gateway")
  expect tab.is_visible("Tick at least one payment type.")
  tab.type("Capacity a minute", "1,20,000")
  tab.click("Supports bank")
  tab.click("Save gateway")
  expect tab.is_visible("Fill in the capacity, and the terms of each type that’s ticked.")
  tab.type("Bank success rate", "97.5")
  tab.type("Bank fee rate", "0.4")
  tab.type("Bank flat fee", "2")
  tab.click("Save gateway")
  expect tab.texts(css(".capacity"))[3] == "1,20,000"
  expect tab.texts(css(".terms"))[9..]
    == ["Not supported", "97.50% succeed 0.40% + ₹2.00 fee", "Not supported"]
  expect tab.texts(css(".scenario b"))[4] == "Dev down" and tab.value("Dev’s bank share") == "0"
}

test "a change to a gateway reaches the drill, unless it's canceled" {
  tab = open_small()
  for (button, turned_away) in [("Cancel", "160"), ("Save gateway", "100")] {
    tab.click("Edit Bela")
    expect tab.value("Capacity a minute") == "850"
    tab.type("Capacity a minute", "1000")
    tab.click(button)
    expect tab.texts(css(".nowhere span"))[0] == turned_away
  }
}

test "a gateway that's renamed keeps its terms and its shares, and stays down" {
  tab = open_small()
  terms = tab.texts(css(".terms"))
  tab.click("Edit Asha")
  tab.type("Name", "Usha")
  tab.click("Save gateway")
  expect tab.texts(css(".scenario[aria-pressed=true] b")) == ["Usha down"]
  expect tab.value("Usha’s card share") == "50" and tab.texts(css(".terms")) == terms
}

test "a gateway gets no more of a type once that's unticked" {
  tab = open_small()
  tab.click("Edit Bela")
  tab.click("Supports bank")
  tab.click("Save gateway")
  say_yes(tab)
  expect tab.texts(css(".terms"))[4] == "Not supported"
  choose(tab, "Normal running")
  expect tab.texts(css(".load .amount")) == ["1,000 of 2,000", "300 of 850", "200 of 700"]
}

test "gateways can be removed down to the last, and brought back" {
  tab = open_small()
  for name in ["Asha", "Chand"] {
    tab.click("Edit {name}")
    tab.click("Remove")
    say_yes(tab)
  }

  expect tab.value("Bela’s card share") == "100"
  expect tab.is_visible("No gateway supports wallet payments, so they’re all turned away.")
  expect tab.texts(css(".verdict")) == ["Turns payments away even with every gateway up"]
  expect tab.texts(css(".scenario small")) == ["650 turned away", "1,500 turned away"]
  choose(tab, "Bela down")
  expect tab.texts(css(".advice"))[0]
    == "Card: 1,000 turned away. No working gateway supports this type."
  tab.click("Edit Bela")
  expect not tab.is_visible("Remove")
  tab.click("Cancel")
  tab.click("Undo")
  expect tab.value("Bela’s card share") == "60" and not tab.is_visible("Save gateway")
}

test "unsaved shares follow a change of gateways, apart from the saved ones" {
  tab = open_small()
  tab.type("Bela’s card share", "0")
  tab.click("Edit Asha")
  tab.click("Remove")
  say_yes(tab)
  expect tab.value("Chand’s card share") == "100"
  tab.click("Discard")
  expect tab.value("Chand’s card share") == "40"
}

test "an open form stays with its gateway when another browser tab removes one before it" {
  first = open_small()
  second = open_tab("/")
  first.click("Edit Bela")
  first.type("Capacity a minute", "5")
  second.click("Edit Asha")
  second.click("Remove")
  say_yes(second)
  first.click("Save gateway")
  expect second.texts(css(".capacity")) == ["5", "700"]
}

test "an open form warns before it replaces another browser tab's change to its gateway" {
  first = open_small()
  second = open_tab("/")
  first.click("Edit Bela")
  first.type("Card fee rate", "3")
  second.click("Edit Bela")
  second.type("Capacity a minute", "5")
  second.click("Save gateway")
  first.click("Save gateway")
  expect second.texts(css(".capacity"))[1] == "5"
  expect first.has_text(css("dialog [role=alert]"), "Another browser tab has changed this gateway.")
  first.click("Save gateway")
  expect second.texts(css(".capacity"))[1] == "850"
  expect second.texts(css(".terms"))[3] == "80.00% succeed 3.00% + ₹1.00 fee"
}

fn untick(tab: BrowserTab, name: Str, method: Method) {
  tab.click("Edit {name}")
  tab.click("Supports {method.name}")
  tab.click("Save gateway")
}

test "unticking a type asks first, and no leaves the form as it was filled in" {
  tab = open_plan(example_plan())
  tab.click(role(:tab, "Low fees"))
  untick(tab, "Chenab", :wallet)
  expect question(tab)
    == "Stop sending wallet payments to Chenab? That takes its share out of “Low fees” and “Spread wide”. Go back Save anyway"
  if each(true, false) { say_no(tab) } else { tab.press("escape") }
  expect question(tab) is none and not tab.is_checked("Supports wallet")
  expect stored_plan(tab) == example_plan()

  tab.click("Save gateway")
  say_yes(tab)
  expect tab.value("Kaveri’s wallet share") == "100" and not tab.is_visible("Save gateway")
  tab.click("Undo")
  expect stored_plan(tab) == example_plan() and tab.is_disabled("Undo")
}

test "the question says in which splits a locked share will rise" {
  tab = open_plan(example_plan())
  tab.click(role(:tab, "Low fees"))
  for name in ["Kaveri", "Godavari", "Teesta"] { tab.click("Lock {name}’s wallet share") }

  tab.click("Save")
  untick(tab, "Chenab", :wallet)
  expect question(tab)
    == "Stop sending wallet payments to Chenab? That takes its share out of “Low fees” and “Spread wide”. A locked share will rise in “Low fees”. Go back Save anyway"
  say_yes(tab)
  expect tab.value("Kaveri’s wallet share") == "100"
  expect tab.attribute("Lock Kaveri’s wallet share", "aria-pressed") == "true"
}

test "removing a gateway asks first, and counts unsaved shares" {
  tab = open_plan(example_plan())
  tab.click("Edit Narmada")
  tab.click("Remove")
  expect question(tab)
    == "Remove Narmada? That takes its share out of “Last Diwali” and “Spread wide”. Go back Remove gateway"
  say_no(tab)
  tab.click("Cancel")
  expect stored_plan(tab) == example_plan()

  tab.click(role(:tab, "Low fees"))
  tab.type("Narmada’s card share", "10")
  tab.click("Edit Narmada")
  tab.click("Remove")
  expect question(tab)
    == "Remove Narmada? That takes its share out of “Last Diwali”, “Low fees” and “Spread wide”. Go back Remove gateway"
}

test "deleting a split always asks, but a change that takes no share doesn't" {
  tab = open_plan(example_plan())
  tab.click(role(:tab, "Spread wide"))
  tab.click("More for this split")
  tab.click("Delete")
  expect question(tab)
    == "Delete “Spread wide”? Undo only lasts until you leave the page. Go back Delete split"
  if each(true, false) { say_no(tab) } else { tab.press("escape") }
  expect stored_plan(tab) == example_plan()

  tab.click("More for this split")
  tab.click("Delete")
  say_yes(tab)
  expect tab.texts(role(:tab)) == ["Last Diwali", "Low fees"]
  untick(tab, "Chenab", :card)
  expect question(tab) is none and not stored_plan(tab).gateways[4].supports(:card)
}

test "a gateway that has no shares is removed unasked, and its form stays closed after Undo" {
  var plan = example_plan()
  plan.change_gateways(:add(gateway("Idle", 9, [:card])))
  tab = open_plan(plan)
  tab.click("Edit Idle")
  tab.click("Remove")
  expect stored_plan(tab) == example_plan()
  tab.click("Undo")
  expect stored_plan(tab) == plan and not tab.is_visible("Save gateway")
}

test "incidents follow a renamed gateway unasked, and one question covers its removal" {
  set_time_limit(120s)
  tab = open_plan(abc_plan(incidents: [same_bank(), cards_out()]))
  figures = tab.texts(css(".result"))
  tab.click("Edit A")
  tab.type("Name", "Asha")
  tab.click("Save gateway")
  expect question(tab) is none and tab.texts(css(".result")) == figures
  renamed = stored_plan(tab)

  tab.click("Edit Asha")
  tab.click("Remove")
  expect question(tab)
    == "Remove Asha? That takes its share out of “Only”. The incident “Same bank” will change. The incident “Cards out” would affect nothing, and will be deleted. Go back Remove gateway"
  say_no(tab)
  expect stored_plan(tab) == renamed

  tab.click("Remove")
  say_yes(tab)
  expect question(tab) is none
  expect stored_plan(tab).incidents == [Incident { name: "Same bank", faults: [:down, no_fault] }]
  expect tab.texts(css(".result"))[3] == tab.texts(css(".result"))[1]
  tab.click("Undo")
  expect stored_plan(tab) == renamed and renamed.incident_names() == ["Same bank", "Cards out"]
}

test "an incident's loss is asked about though no share is lost, and another stays open" {
  var plan = abc_plan()
  plan.change_gateways(:add(gateway("D", 9, [:card, :bank])))
  plan.add_incident(Incident {
    name: "D’s cards",
    faults: [no_fault, no_fault, no_fault, impaired(out: [:card])],
  })

  plan.add_incident(Incident {
    name: "D slow",
    faults: [no_fault, no_fault, no_fault, impaired(keeps: 5)],
  })

  tab = open_plan(plan)
  choose(tab, "Incident: D slow")
  untick(tab, "D", :card)
  expect question(tab)
    == "Stop sending card payments to D? The incident “D’s cards” would affect nothing, and will be deleted. Go back Save anyway"
  say_yes(tab)
  expect stored_plan(tab).incidents == plan.incidents[1..]
  expect tab.texts(css(".scenario[aria-pressed=true] b")) == ["Incident: D slow"]
}

// One type's shares among A, B and C, of which B is the gateway that's changed.
data Draw { b_has_share: Bool, locks: [Bool; 3] }

fn Draw.shares(self) -> List<Share> {
  percents = if @b_has_share { [99, 1, 0] } else { [40, 0, 60] }
  List.filled_by(3, i => Share { percent: percents[i], is_locked: @locks[i] })
}

fn drawn_plan(draws: [[Draw; 4]; 3]) -> Plan {
  wallet = shares_of([0, 0, 0])
  splits = List.filled_by(3, i => Split {
    name: ["Zed", "Alpha", "Mid"][i],
    saved: Shares { card: draws[i][0].shares(), bank: draws[i][1].shares(), wallet },
    draft: Shares { card: draws[i][2].shares(), bank: draws[i][3].shares(), wallet },
  })

  gateways = ["A", "B", "C"].map(name => gateway(name, 9, [:card, :bank]))
  plan_of(card_traffic(10), gateways, splits)
}

// The splits in which some share has moved in this way, found by comparing the two plans.
fn splits_where(before: Plan, after: Plan, has_moved: fn(Share, Int) -> Bool) -> List<Text> {
  var found = List<Text>()
  for at, split in before.splits {
    now = after.splits[at]
    for (was, is_now) in [(split.saved, now.saved), (split.draft, now.draft)] {
      for method in Method.all {
        for i, share in was.at(method) {
          position = after.find_gateway(before.gateways[i].name)
          percent = position.map(j => Int(is_now.at(method)[j].percent)) else 0
          if has_moved(share, percent) and not found.has(split.name) { found.push(split.name) }
        }
      }
    }
  }

  found
}

test "the question names just the splits that yes then changes" (
  draws: [[Draw; 4]; 3],
  removes: Bool,
) {
  set_time_limit(120s)
  before = drawn_plan(draws)
  var after = copy before
  after.change_gateways(if removes { :remove(1) } else { :update(1, gateway("B", 9, [:card])) })
  losing = splits_where(before, after, (was, now) => now < was.percent)
  raised = splits_where(before, after, (was, now) => was.is_locked and now > was.percent)

  tab = open_plan(before)
  if removes {
    tab.click("Edit B")
    tab.click("Remove")
  } else {
    untick(tab, "B", :bank)
  }

  expect (question(tab) is none) == losing.is_empty()
  if question(tab) is some(asked) {
    (about_shares, about_locks) = asked.cut_text("A locked share will rise")
    expect quoted_in(about_shares) == losing and quoted_in(about_locks else "") == raised
    expect stored_plan(tab) == before
    say_yes(tab)
  }

  expect stored_plan(tab) == after
}
