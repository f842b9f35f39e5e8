import ./rules/drill { run_drill }
import ./rules/faults { no_fault }
import ./rules/helpers {
  abc_gateways, abc_shares, abc_traffic, card_shares, card_traffic, card_trouble, cards_out, flaky,
  gateway, impaired, same_bank, standby_plan, throttled, with_capacities, with_last_resort,
}
import ./rules/methods { by_method, no_payments, plus }
import ./rules/outcome { all_types }
import ./rules/setups { Draw, Setup, left_to_d }
import ./rules/shares { Shares }

test "an idle gateway that goes down loses nothing" {
  gateways = with_capacities([800, 800, 800])
  drill = run_drill(card_traffic(800), 100, gateways, [], card_shares([50, 50, 0]))
  expect steps(gateways, drill.outages[2]) == ["C is down, but had no traffic to lose."]
}

test "the steps say why overflow passed a gateway by" {
  gateways = with_capacities([800, 200, 800])
  drill = run_drill(card_traffic(800), 100, gateways, [], card_shares([50, 25, 25]))
  expect steps(gateways, drill.normal) == ["Every gateway has room for its share."]
  expect steps(gateways, drill.outages[0])[1..] == [
    "An overflow of 400 spills to C. It all fits.",
    "B filled up exactly, and so had no room for the overflow that was left.",
  ]
}

fn abc_outcome(faults: [Fault], shares: Shares = abc_shares()) -> Outcome {
  Setup { traffic: abc_traffic(), gateways: abc_gateways(), shares, faults }.played()
}

fn abc_steps(faults: [Fault]) -> List<Text> { steps(abc_gateways(), abc_outcome(faults)) }

test "the steps tell each kind of fault" {
  expect abc_steps(throttled().faults) == [
    "A keeps 50% of its capacity, which is 4,000. A’s own share is 1,000 over the capacity that it has left.",
    "An overflow of 1,000 spills to B and C. It all fits.",
  ]
  expect abc_steps(cards_out().faults) == [
    "A’s card payments are out, so its share of 3,000 has to go elsewhere.",
    "An overflow of 3,000 spills to B and C. It all fits.",
  ]
  expect abc_steps(flaky().faults) == [
    "A’s success rates fall by 40 points, which the router doesn’t notice. Every gateway has room for its share.",
  ]
  expect abc_steps(same_bank().faults) == [
    "A is down, so its share of 5,000 has to go elsewhere. B is down, so its share of 3,000 has to go elsewhere.",
    "An overflow of 8,000 spills to C. That swamps C, leaving 4,000.",
    "2,400 card payments can’t spill, since no gateway with room has a share of them.",
    "1,600 bank payments can’t spill, since no gateway with room has a share of them.",
    "In all, 4,000 are turned away (2,400 + 1,600).",
  ]
}

test "the steps say why there's no spill at all" {
  out = impaired(out: [:card])
  expect abc_steps([out, out, out])[1..] == [
    "6,000 card payments can’t spill, since that type is out at A, B and C, and no other gateway with room has a share of them.",
    "In all, 6,000 are turned away.",
  ]

  var traffic = abc_traffic()
  traffic.wallet.per_minute = 30
  drill = run_drill(traffic, 100, abc_gateways(), [], abc_shares())
  expect steps(abc_gateways(), drill.normal) == [
    "Every gateway has room for its share.",
    "30 wallet payments can’t be sent anywhere, since no gateway supports that type.",
    "In all, 30 are turned away.",
  ]
}

test "what's over a gateway's capacity leaves out the types that it has out" {
  expect abc_steps([impaired(keeps: 20, out: [:card], falls: 1), no_fault, no_fault])[0]
    == "A keeps 20% of its capacity, which is 1,600. A’s card payments are out, so its share of 3,000 has to go elsewhere. A’s success rates fall by 1 point, which the router doesn’t notice. A’s share of its other types is 400 over the capacity that it has left."
}

fn c_takes_no_cards() -> Shares {
  Shares { ..abc_shares(), card: card_shares([50, 50, 0]).card }
}

test "a type that's out where it had no share loses nothing" {
  outcome = abc_outcome([no_fault, no_fault, impaired(out: [:card])], shares: c_takes_no_cards())
  expect steps(abc_gateways(), outcome)
    == ["C’s card payments are out, but it had none to lose. Every gateway has room for its share."]
}

fn card_advice(faults: [Fault], shares: Shares = abc_shares()) -> Text {
  outcome = abc_outcome(faults, shares: shares)
  if outcome.turned_away.card == 0 { panic("no card was turned away") }
  advice(abc_gateways(), outcome, :card)
}

test "the advice offers no room that an incident has taken away" {
  out = impaired(out: [:card])
  expect card_advice(card_trouble().faults)
    == "This type is out at A and B. Every other working gateway that supports this type is full, with less capacity than usual at C."
  expect card_advice([:down, impaired(keeps: 10), no_fault])
    == "Every working gateway that supports this type is full, with less capacity than usual at B."
  expect card_advice([out, :down, out])
    == "This type is out at A and C. No other working gateway supports this type."
  expect card_advice([out, :down, no_fault], shares: c_takes_no_cards())
    == "This type is out at A. There’s room at C, but a card share of 0% draws no overflow."
}

test "the advice blames a share of 0% just where a share would have drawn overflow" (
  faults: [Fault; 3],
) {
  outcome = abc_outcome(faults, shares: c_takes_no_cards())
  if outcome.turned_away.card == 0 { return }

  said = advice(abc_gateways(), outcome, :card)
  is_idle = faults[2] is :up(it)
    and not it.types_out.card
    and outcome.work[2].bank.received() < 60 * (it.capacity_percent else 100)
  expect said.contains("0%") == is_idle and said.contains("room at C,") == is_idle
}

fn step_of_d(at_d: Fault, types: List<Method> = [:card, :bank]) -> Text {
  setup = left_to_d(at_d, types: types)
  told = steps(setup.gateways, setup.played())
  expect told[1..6] == [
    "An overflow of 7,500 spills to B and C. That swamps B, leaving 3,000.",
    "C filled up exactly, and so had no room for the overflow that was left.",
    "1,800 card payments can’t spill, since no gateway with room has a share of them.",
    "1,200 bank payments can’t spill, since no gateway with room has a share of them.",
    "In all, 3,000 are left for the last resort (1,800 + 1,200).",
  ]
  told[6..].join(" / ")
}

test "a step of its own says how many the last resort took, and why not the rest" {
  expect step_of_d(no_fault) == "D took 3,000 as the last resort."
  expect step_of_d(impaired(keeps: 30)) == "D took 3,000 as the last resort."
  expect step_of_d(:down)
    == "D took none as the last resort, since it’s down. / In the end, 3,000 are turned away."
  expect step_of_d(impaired(keeps: 10))
    == "D was sent 3,000 as the last resort, and took 1,000. It had no room for 2,000. / In the end, 2,000 are turned away."
  expect step_of_d(impaired(out: [:card]))
    == "D took 1,200 as the last resort. It wasn’t sent 1,800 card payments, since it has that type out. / In the end, 1,800 are turned away."
  expect step_of_d(impaired(out: [:card]), types: [:card])
    == "D took none as the last resort. It wasn’t sent 1,800 card payments, since it has that type out. It wasn’t sent 1,200 bank payments, since it doesn’t support that type. / In the end, 3,000 are turned away."
}

test "the advice offers no room that the last resort has used up" {
  setup = left_to_d(impaired(keeps: 10))
  expect advice(setup.gateways, setup.played(), :card)
    == "There’s room at E, but a card share of 0% draws no overflow."
}

test "no step speaks of a last resort that nothing was left for, even if it's down" {
  plan = with_last_resort(standby_plan(), "D")
  drill = run_drill(plan.traffic, 150, plan.gateways, [], plan.splits[0].saved)
  expect steps(plan.gateways, drill.normal) == ["Every gateway has room for its share."]
  expect steps(plan.gateways, drill.outages[3]) == ["D is down, but had no traffic to lose."]
}

// The tests from here on read the steps as a colleague would, from their words alone.

fn numbers_in(sentence: Str) -> List<Int> {
  sentence.words().list().filter_map(word => {
    word.replace(",", "").replace(".", "").replace("(", "").replace(")", "").to_int()
  })
}

// As in "500 card payments".
fn typed_count(sentence: Str) -> Counts {
  by_method(method => {
    number = numbers_in(sentence)[0]
    if sentence.replace(",", "").contains("{number} {method.name} payment") { number } else { 0 }
  })
}

// Where the sentences so far have put the payments that had to move.
data Books {
  waiting: Int = 0,
  spilling: Int = 0,
  stuck: Counts = no_payments,
  for_last_resort: Int = 0,
  caught: Int = 0,
  passed_over: Int = 0,
  turned_away: Int = 0,
}

fn Books.enter(edit self, sentence: Str) {
  numbers = numbers_in(sentence)
  if sentence.contains("has to go elsewhere") or sentence.contains(" over ") {
    @waiting += numbers[0]
  } else if sentence.contains("can’t spill, since") {
    @waiting -= numbers[0]
    @stuck = plus(@stuck, typed_count(sentence))
  } else if sentence.contains("since no gateway supports") {
    @stuck = plus(@stuck, typed_count(sentence))
  } else if sentence.starts_with("An overflow of") {
    expect numbers[0] == @waiting
    (@spilling, @waiting) = (@spilling + @waiting, 0)
  } else if sentence.starts_with("That swamps") {
    (@spilling, @waiting) = (@spilling - numbers[0], numbers[0])
  } else if sentence.starts_with("In all") {
    expect numbers[0] == total(@stuck) and (numbers.size == 1 or numbers[1..].sum() == numbers[0])
    if sentence.contains("last resort") {
      @for_last_resort = numbers[0]
    } else {
      @turned_away = numbers[0]
    }
  } else if sentence.contains("as the last resort") {
    @caught = if sentence.contains("took none") { 0 } else { numbers[numbers.size - 1] }
    if sentence.contains("it’s down") { @passed_over = @for_last_resort }
  } else if sentence.starts_with("It had no room for") or sentence.starts_with("It wasn’t sent") {
    @passed_over += numbers[0]
  } else if sentence.starts_with("In the end") {
    expect numbers[0] == @passed_over
    @turned_away = numbers[0]
  }
}

fn sentences_of(told: [Text]) -> List<Text> {
  told.flat_map(step => step.split_text(". ").list().map(sentence => Text(sentence)))
}

test "in any scenario, the steps account once for each payment that has to move" (draw: Draw) {
  setup = draw.setup()
  outcome = setup.played()
  told = steps(setup.gateways, outcome)
  var books = Books {}
  for sentence in sentences_of(told) { books.enter(sentence) }

  // The figures to agree with are those of the gateways, and not of the rounds.
  received = outcome.work.sum(work => all_types(work).received())
  own = outcome.first_round.sum(offer => total(offer.taken))
  expect books.waiting == 0 and books.spilling + books.caught == received - own
  expect books.stuck == plus(outcome.turned_away, outcome.caught())
  expect books.for_last_resort == books.caught + books.passed_over
  expect books.turned_away == total(outcome.turned_away)
  expect told[told.size - 1].contains("turned away") == (books.turned_away > 0)
}

test "the reason that the steps give for a type that can't spill is true" (draw: Draw) {
  setup = draw.setup()
  (gateways, shares, outcome) = (setup.gateways, setup.shares, setup.played())
  for sentence in sentences_of(steps(gateways, outcome)) {
    if not sentence.contains("can’t") { continue }
    method = Method.all.first_where(it => typed_count(sentence).at(it) > 0) else panic("no type")
    expect sentence.contains("no gateway supports") == not gateways.any(it => it.supports(method))
    out = sentence.cut_text(" out at ").1 else ""
    for i, it in gateways {
      has_share = shares.at(method)[i].percent > 0
      is_out = outcome.faults[i].types_out().at(method)
      expect out.contains(it.name) == (has_share and is_out)
      if has_share and not is_out {
        expect all_types(outcome.work[i]).received() == outcome.faults[i].capacity_left(it.capacity)
      }
    }
  }
}
