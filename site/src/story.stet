// Puts the result of a drill, the course of a scenario and the cost of a change into sentences.
import ./format { count, names, unit_price }
import ./rules/drill { Drill }
import ./rules/faults { Fault }
import ./rules/gateways { Gateway }
import ./rules/incidents { Incident }
import ./rules/last_resort { LastResort }
import ./rules/lineup { GatewayChange }
import ./rules/methods { Counts, Method, Methods, leaving_out, no_methods, total }
import ./rules/outcome { Outcome }
import ./rules/plan { Plan, Split }
import ./rules/routing { Offer, Round }
import ./rules/search { Fee, Figures, Goal }

pub type Health = clear | swamped | losing

pub fn health(outcome: Outcome) -> Health {
  if total(outcome.turned_away) > 0 { return :losing }
  if outcome.swamped_count() > 0 { :swamped } else { :clear }
}

pub data Verdict { health: Health, text: Text }

pub fn verdict(gateways: [Gateway], drill: Drill) -> Verdict {
  require drill.outages.size == gateways.size

  // A split is never passed if any counted scenario turns even one payment away, or failed if none
  // does.
  claim (result.health == :losing)
    == (total(drill.normal.turned_away) > 0
      or (any outage in drill.outages { total(outage.turned_away) > 0 })
      or any it in drill.incidents { it.is_counted and total(it.outcome.turned_away) > 0 })
  claim result.text.starts_with(
    if result.health == :losing { "Turns payments away" } else { "Survives" }
  )

  if health(drill.normal) == :losing {
    return Verdict { health: :losing, text: "Turns payments away even with every gateway up" }
  }

  counted = drill.incidents.filter(it => it.is_counted)
  outages = names_where(gateways, i => health(drill.outages[i]) == :losing)
  incidents = counted.filter(it => health(it.outcome) == :losing).map(it => copy it.name)
  if outages.size + incidents.size > 0 {
    where_lost = fatal_scenarios(outages, gateways.size, incidents, counted.size)
    return Verdict { health: :losing, text: "Turns payments away {where_lost}" }
  }

  survived = every_scenario(counted.size)
  if health(drill.normal) == :swamped
      or drill.outages.any(outage => health(outage) == :swamped)
      or counted.any(it => health(it.outcome) == :swamped) {
    return Verdict { health: :swamped, text: "Survives {survived}, but only by filling a gateway" }
  }

  Verdict { health: :clear, text: "Survives {survived}, and swamps no gateway" }
}

// Names the scenario if there's only one, and otherwise counts each kind.
fn fatal_scenarios(outages: [Text], of_outages: Int, incidents: [Text], of_incidents: Int) -> Text {
  some_outages = "{outages.size} of {of_outages.with_noun("outage", "outages")}"
  some_incidents =
    "{incidents.size} of {of_incidents.with_noun("counted incident", "counted incidents")}"
  match (outages.size, incidents.size) {
    (1, 0) => "if {outages[0]} goes down"
    (0, 1) => "in the incident “{incidents[0]}”"
    (_, 0) => "in {some_outages}"
    (0, _) => "in {some_incidents}"
    else => "in {some_outages} and {some_incidents}"
  }
}

// All that a split has to survive.
pub fn every_scenario(counted_incidents: Int) -> Str {
  if counted_incidents == 0 { "every outage" } else { "every outage and counted incident" }
}

// A sentence or two for each round of routing, and for whatever a round leaves with nowhere to go.
pub fn steps(gateways: [Gateway], outcome: Outcome) -> List<Text> {
  var told: List<Text> = [opening(gateways, outcome)]
  stuck = outcome.stuck()
  for at, round in outcome.spills {
    told.append(cannot_spill(gateways, outcome, stuck[at]))
    told.push(spill(gateways, round))
  }

  full = names_where(gateways, i => outcome.is_passed_by(i))
  if not full.is_empty() {
    told.push("{names(full)} filled up exactly, and so had no room for the overflow that was left.")
  }

  told.append(cannot_spill(gateways, outcome, stuck[outcome.spills.size]))
  parts = stuck.flat_map(counts => Method.all.map(method => counts.at(method))).filter(it => it > 0)
  if parts.is_empty() { return told }

  (left, lost) = (parts.sum(), total(outcome.turned_away))
  sum = if parts.size > 1 { " ({parts.map(count).join(" + ")})" } else { "" }
  last_resort = outcome.last_resort else return told + ["In all, {are(left)} turned away{sum}."]

  told.push("In all, {are(left)} left for the last resort{sum}.")
  told.push(catching(gateways[last_resort.at], outcome, last_resort))
  if lost > 0 { told.push("In the end, {are(lost)} turned away.") }
  told
}

fn are(number: Int) -> Text {
  if number == 1 { "1 is" } else { "{count(number)} are" }
}

fn payments(number: Int, method: Method) -> Text {
  "{count(number)} {method.name} {if number == 1 { "payment" } else { "payments" }}"
}

// A step for each type that's stuck, which says why.
fn cannot_spill(gateways: [Gateway], outcome: Outcome, stuck: Counts) -> List<Text> {
  Method.all.filter(method => stuck.at(method) > 0).map(method => {
    what = payments(stuck.at(method), method)
    if not gateways.any(gateway => gateway.supports(method)) {
      return "{what} can’t be sent anywhere, since no gateway supports that type."
    }

    share = if stuck.at(method) == 1 { "a share of that type" } else { "a share of them" }
    out = names_where(
      gateways,
      i => outcome.lanes[i].weights.at(method) > 0 and outcome.lanes[i].types_out.at(method),
    )
    if out.is_empty() {
      return "{what} can’t spill, since no gateway with room has {share}."
    }

    "{what} can’t spill, since that type is out at {names(out)}, and no other gateway with room has {share}."
  })
}

// How many the last resort took, and why it didn't take the rest.
fn catching(gateway: Gateway, outcome: Outcome, last_resort: LastResort) -> Text {
  LastResort { at, offer } = last_resort
  name = gateway.name
  if outcome.is_down(at) {
    return "{name} took none as the last resort, since it’s down."
  }

  taken = if total(offer.taken) == 0 { "none" } else { count(total(offer.taken)) }
  var sentences = List<Text>()
  if offer.refused() > 0 {
    sentences.push(
      "{name} was sent {count(total(offer.sent))} as the last resort, and took {taken}."
    )
    sentences.push("It had no room for {count(offer.refused())}.")
  } else {
    sentences.push("{name} took {taken} as the last resort.")
  }

  for method in Method.all {
    left = outcome.turned_away.at(method)
    if left == 0 or offer.sent.at(method) > 0 { continue }
    why = if gateway.supports(method) {
      "it has that type out"
    } else {
      "it doesn’t support that type"
    }

    sentences.push("It wasn’t sent {payments(left, method)}, since {why}.")
  }

  sentences.join(" ")
}

fn opening(gateways: [Gateway], outcome: Outcome) -> Text {
  var sentences = List<Text>()
  for at, gateway in gateways {
    sentences.append(what_went_wrong(gateway, outcome.faults[at], outcome.first_round[at]))
  }

  for at, gateway in gateways {
    :up(impairment) = outcome.faults[at] else continue
    excess = outcome.own_excess(at)
    if excess == 0 { continue }
    share = if impairment.types_out == no_methods {
      "own share"
    } else {
      "share of its other types"
    }

    limit = if impairment.capacity_percent is none {
      "its capacity"
    } else {
      "the capacity that it has left"
    }

    sentences.push("{gateway.name}’s {share} is {count(excess)} over {limit}.")
  }

  is_all_placed = outcome.first_round.all(offer => offer.refused() == 0)
  if is_all_placed and not outcome.faults.has(:down) {
    sentences.push("Every gateway has room for its share.")
  }

  sentences.join(" ")
}

// `own` is the gateway's part in the first round.
fn what_went_wrong(gateway: Gateway, fault: Fault, own: Offer) -> List<Text> {
  name = gateway.name
  :up(impairment) = fault else {
    if own.refused() == 0 { return ["{name} is down, but had no traffic to lose."] }
    return ["{name} is down, so its share of {count(own.refused())} has to go elsewhere."]
  }

  var sentences = List<Text>()
  if impairment.capacity_percent is some(percent) {
    sentences.push(
      "{name} keeps {percent}% of its capacity, which is {count(fault.capacity_left(gateway.capacity))}."
    )
  }

  if impairment.types_out != no_methods {
    what = "{name}’s {type_names(impairment.types_out)} payments are out"
    sentences.push(match total(own.sent) - total(leaving_out(own.sent, impairment.types_out)) {
      0 => "{what}, but it had none to lose."
      lost => "{what}, so its share of {count(lost)} has to go elsewhere."
    })
  }

  if impairment.success_fall is some(points) {
    sentences.push(
      "{name}’s success rates fall by {points.with_noun("point", "points")}, which the router doesn’t notice."
    )
  }

  sentences
}

// What's wrong with a gateway in a few words, which is empty if nothing is.
pub fn fault_label(fault: Fault) -> Text {
  :up(impairment) = fault else return "down"
  var parts = List<Text>()
  if impairment.capacity_percent is some(percent) { parts.push("keeps {percent}% of capacity") }
  if impairment.types_out != no_methods { parts.push("{type_names(impairment.types_out)} out") }
  if impairment.success_fall is some(points) {
    parts.push("success −{points.with_noun("point", "points")}")
  }

  parts.join(" · ")
}

fn type_names(types: Methods) -> Text {
  names(Method.all.filter(method => types.at(method)).map(method => Text(method.name)))
}

fn spill(gateways: [Gateway], round: Round) -> Text {
  amount = count(round.sum(offer => total(offer.sent)))
  takers = names(names_where(gateways, i => total(round[i].sent) > 0))
  swamped = names(names_where(gateways, i => round[i].refused() > 0))
  ending = match round.sum(offer => offer.refused()) {
    0 => "It all fits."
    left => "That swamps {swamped}, leaving {count(left)}."
  }

  "An overflow of {amount} spills to {takers}. {ending}"
}

// Why payments of one type were turned away, and what would help.
pub fn advice(gateways: [Gateway], outcome: Outcome, method: Method) -> Text {
  out = names_where(gateways, i => outcome.lanes[i].types_out.at(method))
  if out.is_empty() {
    return why_no_room(gateways, outcome, method, "working gateway")
  }

  "This type is out at {names(out)}. {why_no_room(gateways, outcome, method, "other working gateway")}"
}

fn why_no_room(gateways: [Gateway], outcome: Outcome, method: Method, noun: Str) -> Text {
  is_open = List.filled_by(
    gateways.size,
    i => gateways[i].supports(method)
      and not outcome.is_down(i)
      and not outcome.lanes[i].types_out.at(method),
  )
  if not is_open.has(true) { return "No {noun} supports this type." }

  idle = names_where(gateways, i => is_open[i] and outcome.lanes[i].room() > 0)
  if not idle.is_empty() {
    return "There’s room at {names(idle)}, but a {method.name} share of 0% draws no overflow."
  }

  full = "Every {noun} that supports this type is full"
  cut = names_where(gateways, i => is_open[i] and outcome.lanes[i].capacity < gateways[i].capacity)
  if cut.is_empty() { "{full}." } else { "{full}, with less capacity than usual at {names(cut)}." }
}

// What a change to a gateway would cost the splits and the incidents, if anything.
pub fn loss_warning(plan: Plan, change: GatewayChange) -> Text? {
  claim (result is not none)
    == ((any split in plan.splits {
      change.takes_from(split.saved) or change.takes_from(split.draft)
    }) or any incident in plan.incidents { change.cuts(incident) })

  claim every split in plan.splits {
    if change.takes_from(split.saved) or change.takes_from(split.draft) {
      result is some(text) and text.contains("“{split.name}”")
    }
  }

  claim every incident in plan.incidents {
    if change.cuts(incident) { result is some(text) and text.contains("“{incident.name}”") }
  }

  about_shares = share_warning(plan, change)
  about_incidents = incident_warning(plan, change) else return about_shares
  if about_shares is some(first) { "{first} {about_incidents}" } else { about_incidents }
}

fn incident_warning(plan: Plan, change: GatewayChange) -> Text? {
  claim (result is not none) == any incident in plan.incidents { change.cuts(incident) }
  claim every incident in plan.incidents {
    if change.cuts(incident) { result is some(text) and text.contains("“{incident.name}”") }
  }

  cut = plan.incidents.filter(it => change.cuts(it))
  if cut.is_empty() { return none }

  emptied = cut.filter(it => not change.rest_of(it, plan.gateways).affects_something())
  kept = cut.filter(it => not emptied.has(it))
  changes = "{quoted_incidents(kept)} will change."
  deletions = "{quoted_incidents(emptied)} would affect nothing, and will be deleted."
  prove every it in kept { changes.contains("“{it.name}”") }

  if emptied.is_empty() {
    changes
  } else if kept.is_empty() {
    deletions
  } else {
    "{changes} {deletions}"
  }
}

fn quoted_incidents(incidents: [Incident]) -> Text {
  claim every incident in incidents { result.contains("“{incident.name}”") }

  noun = if incidents.size == 1 { "incident" } else { "incidents" }
  "The {noun} {names(incidents.map(incident => "“{incident.name}”"))}"
}

fn share_warning(plan: Plan, change: GatewayChange) -> Text? {
  claim (result is not none) == any split in plan.splits {
    change.takes_from(split.saved) or change.takes_from(split.draft)
  }

  claim every split in plan.splits {
    if change.takes_from(split.saved) or change.takes_from(split.draft) {
      result is some(text) and text.contains("“{split.name}”")
    }
  }

  losing = plan.losing_a_share(change)
  if losing.is_empty() { return none }

  warning = "That takes its share out of {quoted_names(losing)}."
  raised = plan.raising_a_lock(change)
  if raised.is_empty() { return warning }
  "{warning} A locked share will rise in {quoted_names(raised)}."
}

fn quoted_names(splits: [Split]) -> Text {
  claim every split in splits { result.contains("“{split.name}”") }

  names(splits.map(split => "“{split.name}”"))
}

// What a suggestion that goes against its goal gave up, and what it got for that.
pub fn trade_off(goal: Goal, now: Figures, was: Figures) -> Text {
  given_up = match (goal, was.price, now.price) {
    (:reliable, _, _) =>
      "The worst case fell from {count(was.worst_case)} to {count(now.worst_case)}"
    (:cheap, some(before), some(after)) => "The price rose from {fee_rise(before, after)}"
    (:cheap, _, _) => panic("shares that place nothing have no price, and turn the most away")
  }

  "{given_up}, but the payments turned away, over all scenarios, fell from {count(was.turned_away)} to {count(now.turned_away)}."
}

// Completing more of a dear type raises the fees for each completed payment, even at a lower price.
pub fn fee_note(now: Figures, was: Figures) -> Text? {
  before = try was.fee
  after = now.fee
    else return "The fees for each completed payment were {unit_price(before.paise, before.payments, 2)}. The price hasn’t risen, but now nothing completes in normal running."
  if not after.is_above(before) { return none }
  "The fees for each completed payment rose from {fee_rise(before, after)}, but the price hasn’t risen."
}

// A rise of less than a paisa gets as many decimal places as it takes to show.
fn fee_rise(before: Fee, after: Fee) -> Text {
  require after.is_above(before)

  var places = 2
  loop {
    from = unit_price(before.paise, before.payments, places)
    to = unit_price(after.paise, after.payments, places)
    if from != to { return "{from} to {to}" }
    places += 1
  }
}

fn names_where(gateways: [Gateway], is_wanted: fn(Size) -> Bool) -> List<Text> {
  var found = List<Text>()
  for i, gateway in gateways {
    if is_wanted(i) { found.push(gateway.name) }
  }

  found
}
