// Puts the result of a drill, the course of an outage and the cost of a change into sentences.
import ./format { count, names, unit_price }
import ./rules/drill { Drill }
import ./rules/gateways { Gateway }
import ./rules/lineup { GatewayChange }
import ./rules/methods { Method, total }
import ./rules/outcome { Outcome, all_types }
import ./rules/plan { Plan, Split }
import ./rules/routing { Round }
import ./rules/search { Fee, Figures, Goal }

pub type Health = clear | swamped | losing

pub fn health(outcome: Outcome) -> Health {
  if total(outcome.turned_away) > 0 { return :losing }
  if outcome.swamped_count() > 0 { :swamped } else { :clear }
}

pub data Verdict { health: Health, text: Text }

pub fn verdict(gateways: [Gateway], drill: Drill) -> Verdict {
  require drill.outages.size == gateways.size

  // A split is never passed if any counted scenario turns even one payment away, or failed if none
  // does.
  claim (result.health == :losing)
    == (total(drill.normal.turned_away) > 0
      or (any outage in drill.outages { total(outage.turned_away) > 0 })
      or any it in drill.incidents { it.is_counted and total(it.outcome.turned_away) > 0 })
  claim result.text.starts_with(
    if result.health == :losing { "Turns payments away" } else { "Survives" }
  )

  if health(drill.normal) == :losing {
    return Verdict { health: :losing, text: "Turns payments away even with every gateway up" }
  }

  counted = drill.incidents.filter(it => it.is_counted)
  outages = names_where(gateways, i => health(drill.outages[i]) == :losing)
  incidents = counted.filter(it => health(it.outcome) == :losing).map(it => copy it.name)
  if outages.size + incidents.size > 0 {
    where_lost = fatal_scenarios(outages, gateways.size, incidents, counted.size)
    return Verdict { health: :losing, text: "Turns payments away {where_lost}" }
  }

  survived = every_scenario(counted.size)
  if health(drill.normal) == :swamped
      or drill.outages.any(outage => health(outage) == :swamped)
      or counted.any(it => health(it.outcome) == :swamped) {
    return Verdict { health: :swamped, text: "Survives {survived}, but only by filling a gateway" }
  }

  Verdict { health: :clear, text: "Survives {survived}, and swamps no gateway" }
}

// Names the scenario if there's only one, and otherwise counts each kind.
fn fatal_scenarios(outages: [Text], of_outages: Int, incidents: [Text], of_incidents: Int) -> Text {
  some_outages = "{outages.size} of {of_outages.with_noun("outage", "outages")}"
  some_incidents =
    "{incidents.size} of {of_incidents.with_noun("counted incident", "counted incidents")}"
  match (outages.size, incidents.size) {
    (1, 0) => "if {outages[0]} goes down"
    (0, 1) => "in the incident “{incidents[0]}”"
    (_, 0) => "in {some_outages}"
    (0, _) => "in {some_incidents}"
    else => "in {some_outages} and {some_incidents}"
  }
}

// All that a split has to survive.
pub fn every_scenario(counted_incidents: Int) -> Str {
  if counted_incidents == 0 { "every outage" } else { "every outage and counted incident" }
}

// A sentence or two for each round of routing.
pub fn steps(gateways: [Gateway], outcome: Outcome) -> List<Text> {
  var told: List<Text> = [opening(gateways, outcome)]
  for round in outcome.spills { told.push(spill(gateways, round)) }

  full = names_where(gateways, i => outcome.is_passed_by(i))
  if not full.is_empty() {
    told.push("{names(full)} filled up exactly, and so had no room for the overflow that was left.")
  }

  told
}

fn opening(gateways: [Gateway], outcome: Outcome) -> Text {
  var sentences = List<Text>()
  for at, gateway in gateways {
    if not outcome.is_down(at) { continue }
    sentences.push(match outcome.first_round[at].refused() {
      0 => "{gateway.name} is down, but had no traffic to lose."
      lost => "{gateway.name} is down, so its share of {count(lost)} has to go elsewhere."
    })
  }

  for i, offer in outcome.first_round {
    if not outcome.is_down(i) and offer.refused() > 0 {
      sentences.push(
        "{gateways[i].name}’s own share is {count(offer.refused())} over its capacity."
      )
    }
  }

  if sentences.is_empty() { "Every gateway has room for its share." } else { sentences.join(" ") }
}

fn spill(gateways: [Gateway], round: Round) -> Text {
  amount = count(round.sum(offer => total(offer.sent)))
  takers = names(names_where(gateways, i => total(round[i].sent) > 0))
  swamped = names(names_where(gateways, i => round[i].refused() > 0))
  ending = match round.sum(offer => offer.refused()) {
    0 => "It all fits."
    left => "That swamps {swamped}, leaving {count(left)}."
  }

  "An overflow of {amount} spills to {takers}. {ending}"
}

// Why payments of one type were turned away, and what would help.
pub fn advice(gateways: [Gateway], outcome: Outcome, method: Method) -> Text {
  working = names_where(gateways, i => not outcome.is_down(i) and gateways[i].supports(method))
  if working.is_empty() { return "No working gateway supports this type." }

  idle = names_where(gateways, i => {
    has_room = all_types(outcome.work[i]).received() < gateways[i].capacity
    not outcome.is_down(i) and gateways[i].supports(method) and has_room
  })

  if idle.is_empty() {
    return "Every working gateway that supports this type is full."
  }

  "There’s room at {names(idle)}, but a {method.name} share of 0% draws no overflow."
}

// What a change to a gateway would cost the splits, if anything.
pub fn loss_warning(plan: Plan, change: GatewayChange) -> Text? {
  claim (result is not none) == any split in plan.splits {
    change.takes_from(split.saved) or change.takes_from(split.draft)
  }

  claim every split in plan.splits {
    if change.takes_from(split.saved) or change.takes_from(split.draft) {
      result is some(text) and text.contains("“{split.name}”")
    }
  }

  losing = plan.losing_a_share(change)
  if losing.is_empty() { return none }

  warning = "That takes its share out of {quoted_names(losing)}."
  raised = plan.raising_a_lock(change)
  if raised.is_empty() { return warning }
  "{warning} A locked share will rise in {quoted_names(raised)}."
}

fn quoted_names(splits: [Split]) -> Text {
  claim every split in splits { result.contains("“{split.name}”") }

  names(splits.map(split => "“{split.name}”"))
}

// What a suggestion that goes against its goal gave up, and what it got for that.
pub fn trade_off(goal: Goal, now: Figures, was: Figures) -> Text {
  given_up = match (goal, was.fee, now.fee) {
    (:reliable, _, _) =>
      "The worst case fell from {count(was.worst_case)} to {count(now.worst_case)}"
    (:cheap, some(before), some(after)) =>
      "The fees for each completed payment rose from {fee_rise(before, after)}"
    (:cheap, some(before), none) => "The fees for each completed payment were {unit_price(before.paise, before.payments, 2)}, and now nothing completes in normal running"
    (:cheap, none, _) => panic("there were no fees to raise")
  }

  "{given_up}, but the payments turned away, over all scenarios, fell from {count(was.turned_away)} to {count(now.turned_away)}."
}

// A rise of less than a paisa gets as many decimal places as it takes to show.
fn fee_rise(before: Fee, after: Fee) -> Text {
  require after.is_above(before)

  var places = 2
  loop {
    from = unit_price(before.paise, before.payments, places)
    to = unit_price(after.paise, after.payments, places)
    if from != to { return "{from} to {to}" }
    places += 1
  }
}

fn names_where(gateways: [Gateway], is_wanted: fn(Size) -> Bool) -> List<Text> {
  var found = List<Text>()
  for i, gateway in gateways {
    if is_wanted(i) { found.push(gateway.name) }
  }

  found
}
