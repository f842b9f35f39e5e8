import ./rules/drill { run_drill }
import ./rules/faults { no_fault }
import ./rules/helpers {
  abc_gateways, abc_plan, abc_shares, abc_traffic, card_shares, card_traffic, card_trouble,
  cards_out, flaky, gateway, impaired, same_bank, standby_plan, throttled, with_last_resort,
}
import ./rules/incidents { Incident }
import ./rules/shares { Shares }

fn three(capacities: [Int]) -> List<Gateway> {
  List.filled_by(3, i => gateway(["A", "B", "C"][i], capacities[i], [:card]))
}

// A's share is 400, and the others have 200 each. Without A they're sent 400 each.
fn verdict_for(capacities: [Int]) -> Text {
  gateways = three(capacities)
  verdict(gateways, run_drill(card_traffic(800), 100, gateways, [], card_shares([50, 25, 25]))).text
}

test verdict_for {
  [800, 400, 400] => "Survives every outage, and swamps no gateway"
  [800, 399, 401] => "Survives every outage, but only by filling a gateway"
  [800, 200, 800] => "Survives every outage, but only by filling a gateway"
  [800, 399, 400] => "Turns payments away if A goes down"
  [400, 399, 800] => "Turns payments away if C goes down"
  [400, 399, 400] => "Turns payments away in 2 of 3 outages"
  [400, 200, 200] => "Turns payments away in 3 of 3 outages"
  [400, 200, 199] => "Turns payments away even with every gateway up"
}

fn verdict_with(incidents: [Incident], surge: Int = 100) -> Text {
  verdict(
    abc_gateways(),
    run_drill(abc_traffic(), surge, abc_gateways(), incidents, abc_shares()),
  ).text
}

test "the verdict tells incidents from outages, and names one that alone turns payments away" {
  expect verdict_with([]) == "Survives every outage, and swamps no gateway"
  expect verdict_with([flaky()])
    == "Survives every outage and counted incident, and swamps no gateway"
  expect verdict_with([throttled()])
    == "Survives every outage and counted incident, but only by filling a gateway"
  expect verdict_with([flaky(), same_bank()]) == "Turns payments away in the incident “Same bank”"
  expect verdict_with([flaky(), same_bank(), card_trouble()])
    == "Turns payments away in 2 of 3 counted incidents"
  expect verdict_with([flaky()], surge: 125) == "Turns payments away if A goes down"
  expect verdict_with([same_bank()], surge: 125)
    == "Turns payments away in 1 of 3 outages and 1 of 1 counted incident"
}

test "an incident that needn't be survived doesn't change a word of the verdict" {
  uncounted = Incident { ..each(throttled(), same_bank()), must_survive: false }
  surge = each(100, 125)
  expect verdict_with([uncounted], surge: surge) == verdict_with([], surge: surge)
  expect verdict_with([uncounted, card_trouble()], surge: surge)
    == verdict_with([card_trouble()], surge: surge)
}

test "an idle gateway that goes down loses nothing" {
  gateways = three([800, 800, 800])
  drill = run_drill(card_traffic(800), 100, gateways, [], card_shares([50, 50, 0]))
  expect steps(gateways, drill.outages[2]) == ["C is down, but had no traffic to lose."]
}

test "the story says why overflow passed a gateway by" {
  gateways = three([800, 200, 800])
  drill = run_drill(card_traffic(800), 100, gateways, [], card_shares([50, 25, 25]))
  expect steps(gateways, drill.normal) == ["Every gateway has room for its share."]
  expect steps(gateways, drill.outages[0])[1..] == [
    "An overflow of 400 spills to C. It all fits.",
    "B filled up exactly, and so had no room for the overflow that was left.",
  ]
}

fn abc_outcome(faults: [Fault], shares: Shares = abc_shares()) -> Outcome {
  incident = Incident { name: "Any", faults }
  copy run_drill(abc_traffic(), 100, abc_gateways(), [incident], shares).incidents[0].outcome
}

fn abc_steps(faults: [Fault]) -> List<Text> { steps(abc_gateways(), abc_outcome(faults)) }

test "the steps tell each kind of fault" {
  expect abc_steps(throttled().faults) == [
    "A keeps 50% of its capacity, which is 4,000. A’s own share is 1,000 over the capacity that it has left.",
    "An overflow of 1,000 spills to B and C. It all fits.",
  ]
  expect abc_steps(cards_out().faults) == [
    "A’s card payments are out, so its share of 3,000 has to go elsewhere.",
    "An overflow of 3,000 spills to B and C. It all fits.",
  ]
  expect abc_steps(flaky().faults) == [
    "A’s success rates fall by 40 points, which the router doesn’t notice. Every gateway has room for its share.",
  ]
  expect abc_steps(same_bank().faults) == [
    "A is down, so its share of 5,000 has to go elsewhere. B is down, so its share of 3,000 has to go elsewhere.",
    "An overflow of 8,000 spills to C. That swamps C, leaving 4,000.",
    "2,400 card payments can’t spill, since no gateway with room has a share of them.",
    "1,600 bank payments can’t spill, since no gateway with room has a share of them.",
    "In all, 4,000 are turned away (2,400 + 1,600).",
  ]
}

test "the steps say why there's no spill at all" {
  out = impaired(out: [:card])
  expect abc_steps([out, out, out])[1..] == [
    "6,000 card payments can’t spill, since that type is out at A, B and C, and no other gateway with room has a share of them.",
    "In all, 6,000 are turned away.",
  ]

  var traffic = abc_traffic()
  traffic.wallet.per_minute = 30
  drill = run_drill(traffic, 100, abc_gateways(), [], abc_shares())
  expect steps(abc_gateways(), drill.normal) == [
    "Every gateway has room for its share.",
    "30 wallet payments can’t be sent anywhere, since no gateway supports that type.",
    "In all, 30 are turned away.",
  ]
}

test "what's over a gateway's capacity leaves out the types that it has out" {
  expect abc_steps([impaired(keeps: 20, out: [:card], falls: 1), no_fault, no_fault])[0]
    == "A keeps 20% of its capacity, which is 1,600. A’s card payments are out, so its share of 3,000 has to go elsewhere. A’s success rates fall by 1 point, which the router doesn’t notice. A’s share of its other types is 400 over the capacity that it has left."
}

fn c_takes_no_cards() -> Shares {
  Shares { ..abc_shares(), card: card_shares([50, 50, 0]).card }
}

test "a type that's out where it had no share loses nothing" {
  outcome = abc_outcome([no_fault, no_fault, impaired(out: [:card])], shares: c_takes_no_cards())
  expect steps(abc_gateways(), outcome)
    == ["C’s card payments are out, but it had none to lose. Every gateway has room for its share."]
}

fn card_advice(faults: [Fault], shares: Shares = abc_shares()) -> Text {
  outcome = abc_outcome(faults, shares: shares)
  if outcome.turned_away.card == 0 { panic("no card was turned away") }
  advice(abc_gateways(), outcome, :card)
}

test "the advice offers no room that an incident has taken away" {
  out = impaired(out: [:card])
  expect card_advice(card_trouble().faults)
    == "This type is out at A and B. Every other working gateway that supports this type is full, with less capacity than usual at C."
  expect card_advice([:down, impaired(keeps: 10), no_fault])
    == "Every working gateway that supports this type is full, with less capacity than usual at B."
  expect card_advice([out, :down, out])
    == "This type is out at A and C. No other working gateway supports this type."
  expect card_advice([out, :down, no_fault], shares: c_takes_no_cards())
    == "This type is out at A. There’s room at C, but a card share of 0% draws no overflow."
}

test "the advice blames a share of 0% just where a share would have drawn overflow" (
  faults: [Fault; 3],
) {
  outcome = abc_outcome(faults, shares: c_takes_no_cards())
  if outcome.turned_away.card == 0 { return }

  said = advice(abc_gateways(), outcome, :card)
  is_idle = faults[2] is :up(it)
    and not it.types_out.card
    and outcome.work[2].bank.received() < 60 * (it.capacity_percent else 100)
  expect said.contains("0%") == is_idle and said.contains("room at C,") == is_idle
}

// At 150% with A down, 1,800 card and 1,200 bank payments are left for D, the last resort.
fn left_to_d(at_d: Fault, types: List<Method> = [:card, :bank]) -> (List<Gateway>, Outcome) {
  var plan = standby_plan()
  plan.change_gateways(:update(3, Gateway { ..gateway("D", 10_000, types), is_last_resort: true }))
  incident = Incident { name: "Any", faults: [:down, no_fault, no_fault, at_d, no_fault] }
  drill = run_drill(plan.traffic, 150, plan.gateways, [incident], plan.splits[0].saved)
  (copy plan.gateways, copy drill.incidents[0].outcome)
}

fn step_of_d(at_d: Fault, types: List<Method> = [:card, :bank]) -> Text {
  (gateways, outcome) = left_to_d(at_d, types: types)
  told = steps(gateways, outcome)
  expect told[1..6] == [
    "An overflow of 7,500 spills to B and C. That swamps B, leaving 3,000.",
    "C filled up exactly, and so had no room for the overflow that was left.",
    "1,800 card payments can’t spill, since no gateway with room has a share of them.",
    "1,200 bank payments can’t spill, since no gateway with room has a share of them.",
    "In all, 3,000 are left for the last resort (1,800 + 1,200).",
  ]
  told[6..].join(" / ")
}

test "a step of its own says how many the last resort took, and why not the rest" {
  expect step_of_d(no_fault) == "D took 3,000 as the last resort."
  expect step_of_d(impaired(keeps: 30)) == "D took 3,000 as the last resort."
  expect step_of_d(:down)
    == "D took none as the last resort, since it’s down. / In the end, 3,000 are turned away."
  expect step_of_d(impaired(keeps: 10))
    == "D was sent 3,000 as the last resort, and took 1,000. It had no room for 2,000. / In the end, 2,000 are turned away."
  expect step_of_d(impaired(out: [:card]))
    == "D took 1,200 as the last resort. It wasn’t sent 1,800 card payments, since it has that type out. / In the end, 1,800 are turned away."
  expect step_of_d(impaired(out: [:card]), types: [:card])
    == "D took none as the last resort. It wasn’t sent 1,800 card payments, since it has that type out. It wasn’t sent 1,200 bank payments, since it doesn’t support that type. / In the end, 3,000 are turned away."
}

test "the advice offers no room that the last resort has used up" {
  (gateways, outcome) = left_to_d(impaired(keeps: 10))
  expect advice(gateways, outcome, :card)
    == "There’s room at E, but a card share of 0% draws no overflow."
}

test "no step speaks of a last resort that nothing was left for, even if it's down" {
  plan = with_last_resort(standby_plan(), "D")
  drill = run_drill(plan.traffic, 150, plan.gateways, [], plan.splits[0].saved)
  expect steps(plan.gateways, drill.normal) == ["Every gateway has room for its share."]
  expect steps(plan.gateways, drill.outages[3]) == ["D is down, but had no traffic to lose."]
}

fn figures(turned_away: Int, price: Fee? = none, fee: Fee? = none) -> Figures {
  Figures { turned_away, normal_overflow: 0, worst_case: 0, completed: 0, price, fee }
}

test "a rise in the fees shows, however small it is and however large they are" {
  (before, after, rise) = each(
    (Fee { paise: 100, payments: 1 }, Fee { paise: 10_004, payments: 100 }, "₹1.0000 to ₹1.0004"),
    (
      Fee { paise: 500_000, payments: 1 },
      Fee { paise: 500_020, payments: 1 },
      "₹5,000.00 to ₹5,000.20",
    ),
    (
      Fee { paise: 6_000_000_000_000_001, payments: 60_000_000 },
      Fee { paise: 5_999_999_900_000_001, payments: 59_999_999 },
      "₹10,00,000.000000000166666667 to ₹10,00,000.000000000166666669",
    ),
    (
      Fee { paise: 600_000_000_000_000_001, payments: 6_000_000_000 },
      Fee { paise: 599_999_990_000_000_001, payments: 5_999_999_900 },
      "₹10,00,000.00000000000166666667 to ₹10,00,000.00000000000166666669",
    ),
  )
  expect trade_off(:cheap, figures(7, price: after), figures(123_456, price: before))
    == "The price rose from {rise}, but the payments turned away, over all scenarios, fell from 1,23,456 to 7."
  expect fee_note(figures(0, fee: after), figures(0, fee: before))
    == "The fees for each completed payment rose from {rise}, but the price hasn’t risen."
  expect fee_note(figures(0, fee: before), figures(0, fee: after)) is none
  expect fee_note(figures(0, fee: before), figures(0, fee: before)) is none
}

test "shares that complete nothing have no fee for each payment to quote" {
  completing = figures(0, fee: Fee { paise: 250, payments: 2 })
  expect fee_note(figures(0), completing)
    == "The fees for each completed payment were ₹1.25. The price hasn’t risen, but now nothing completes in normal running."
  expect fee_note(completing, figures(0)) is none
}

fn quoted_in(sentence: Str) -> List<Text> {
  sentence.split_text("“").list()[1..].map(part => Text(part.cut_text("”").0))
}

// An incident's faults at the gateways that have any.
fn affected(plan: Plan, incident: Incident) -> List<(Text, Fault)> {
  List
    .filled_by(plan.gateways.size, i => (Text(plan.gateways[i].name), incident.faults[i]))
    .filter(it => it.1 != no_fault)
}

type Kind = Int where 0 <= it <= 5

test "the question names just the incidents that then change, and those that then go" (
  kinds: [[Kind; 2]; 4],
  removes: Bool,
) {
  faults = [
    no_fault,
    Fault.down,
    impaired(out: [:card]),
    impaired(out: [:bank]),
    impaired(out: [:card, :bank]),
    impaired(out: [:card], falls: 1),
  ]
  incidents = List.filled_by(4, i => Incident {
    name: "No{i}",
    faults: [no_fault, faults[kinds[i][0]], faults[kinds[i][1] / 4]],
  })

  before = abc_plan(incidents: incidents.filter(it => it.affects_something()))
  change: GatewayChange = if removes { :remove(1) } else { :update(1, gateway("B", 9, [:bank])) }
  var after = copy before
  after.change_gateways(change)

  var changed = List<Text>(), gone = List<Text>()
  for incident in before.incidents {
    match after.find_incident(incident.name) {
      none => gone.push(incident.name)
      some(at) => if affected(after, after.incidents[at]) != affected(before, incident) {
        changed.push(incident.name)
      }
    }
  }

  sentences = (loss_warning(before, change) else "").split_text(". ").list().map(it => Text(it))
  expect sentences.filter(it => it.contains("will change")).flat_map(it => quoted_in(it)) == changed
  expect sentences.filter(it => it.contains("will be deleted")).flat_map(it => quoted_in(it))
    == gone
}
