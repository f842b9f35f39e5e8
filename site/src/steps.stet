// Tells the course of one scenario: the steps under the diagram, and the advice that follows them.
import ./format { count, names }
import ./labels { type_names }
import ./rules/faults { Fault }
import ./rules/gateways { Gateway, names_where }
import ./rules/last_resort { LastResort }
import ./rules/methods { Counts, Method, leaving_out, no_methods, total }
import ./rules/outcome { Outcome }
import ./rules/routing { Offer, Round }

// A sentence or two for each round of routing, and for whatever a round leaves with nowhere to go.
pub fn steps(gateways: [Gateway], outcome: Outcome) -> List<Text> {
  var told: List<Text> = [opening(gateways, outcome)]
  stuck = outcome.stuck()
  for at, round in outcome.spills {
    told.append(cannot_spill(gateways, outcome, stuck[at]))
    told.push(spill(gateways, round))
  }

  full = names_where(gateways, i => outcome.is_passed_by(i))
  if not full.is_empty() {
    told.push("{names(full)} filled up exactly, and so had no room for the overflow that was left.")
  }

  told.append(cannot_spill(gateways, outcome, stuck[outcome.spills.size]))
  parts = stuck.flat_map(counts => Method.all.map(method => counts.at(method))).filter(it => it > 0)
  if parts.is_empty() { return told }

  (left, lost) = (parts.sum(), total(outcome.turned_away))
  sum = if parts.size > 1 { " ({parts.map(count).join(" + ")})" } else { "" }
  last_resort = outcome.last_resort else return told + ["In all, {are(left)} turned away{sum}."]

  told.push("In all, {are(left)} left for the last resort{sum}.")
  told.push(catching(gateways[last_resort.at], outcome, last_resort))
  if lost > 0 { told.push("In the end, {are(lost)} turned away.") }
  told
}

fn opening(gateways: [Gateway], outcome: Outcome) -> Text {
  var sentences = List<Text>()
  for at, gateway in gateways {
    sentences.append(what_went_wrong(gateway, outcome.faults[at], outcome.first_round[at]))
  }

  for at, gateway in gateways {
    :up(impairment) = outcome.faults[at] else continue
    excess = outcome.own_excess(at)
    if excess == 0 { continue }
    share = if impairment.types_out == no_methods {
      "own share"
    } else {
      "share of its other types"
    }

    limit = if impairment.capacity_percent is none {
      "its capacity"
    } else {
      "the capacity that it has left"
    }

    sentences.push("{gateway.name}’s {share} is {count(excess)} over {limit}.")
  }

  is_all_placed = outcome.first_round.all(offer => offer.refused() == 0)
  if is_all_placed and not outcome.faults.has(:down) {
    sentences.push("Every gateway has room for its share.")
  }

  sentences.join(" ")
}

// `own` is the gateway's part in the first round.
fn what_went_wrong(gateway: Gateway, fault: Fault, own: Offer) -> List<Text> {
  name = gateway.name
  :up(impairment) = fault else {
    if own.refused() == 0 { return ["{name} is down, but had no traffic to lose."] }
    return ["{name} is down, so its share of {count(own.refused())} has to go elsewhere."]
  }

  var sentences = List<Text>()
  if impairment.capacity_percent is some(percent) {
    sentences.push(
      "{name} keeps {percent}% of its capacity, which is {count(fault.capacity_left(gateway.capacity))}."
    )
  }

  if impairment.types_out != no_methods {
    what = "{name}’s {type_names(impairment.types_out)} payments are out"
    sentences.push(match total(own.sent) - total(leaving_out(own.sent, impairment.types_out)) {
      0 => "{what}, but it had none to lose."
      lost => "{what}, so its share of {count(lost)} has to go elsewhere."
    })
  }

  if impairment.success_fall is some(points) {
    sentences.push(
      "{name}’s success rates fall by {points.with_noun("point", "points")}, which the router doesn’t notice."
    )
  }

  sentences
}

fn spill(gateways: [Gateway], round: Round) -> Text {
  amount = count(round.sum(offer => total(offer.sent)))
  takers = names(names_where(gateways, i => total(round[i].sent) > 0))
  swamped = names(names_where(gateways, i => round[i].refused() > 0))
  ending = match round.sum(offer => offer.refused()) {
    0 => "It all fits."
    left => "That swamps {swamped}, leaving {count(left)}."
  }

  "An overflow of {amount} spills to {takers}. {ending}"
}

// A step for each type that's stuck, which says why.
fn cannot_spill(gateways: [Gateway], outcome: Outcome, stuck: Counts) -> List<Text> {
  Method.all.filter(method => stuck.at(method) > 0).map(method => {
    what = payments(stuck.at(method), method)
    if not gateways.any(gateway => gateway.supports(method)) {
      return "{what} can’t be sent anywhere, since no gateway supports that type."
    }

    share = if stuck.at(method) == 1 { "a share of that type" } else { "a share of them" }
    out = names_where(
      gateways,
      i => outcome.lanes[i].weights.at(method) > 0 and outcome.lanes[i].types_out.at(method),
    )
    if out.is_empty() {
      return "{what} can’t spill, since no gateway with room has {share}."
    }

    "{what} can’t spill, since that type is out at {names(out)}, and no other gateway with room has {share}."
  })
}

// How many the last resort took, and why it didn't take the rest.
fn catching(gateway: Gateway, outcome: Outcome, last_resort: LastResort) -> Text {
  LastResort { at, offer } = last_resort
  name = gateway.name
  if outcome.is_down(at) {
    return "{name} took none as the last resort, since it’s down."
  }

  taken = if total(offer.taken) == 0 { "none" } else { count(total(offer.taken)) }
  var sentences = List<Text>()
  if offer.refused() > 0 {
    sentences.push(
      "{name} was sent {count(total(offer.sent))} as the last resort, and took {taken}."
    )
    sentences.push("It had no room for {count(offer.refused())}.")
  } else {
    sentences.push("{name} took {taken} as the last resort.")
  }

  for method in Method.all {
    left = outcome.turned_away.at(method)
    if left == 0 or offer.sent.at(method) > 0 { continue }
    why = if gateway.supports(method) {
      "it has that type out"
    } else {
      "it doesn’t support that type"
    }

    sentences.push("It wasn’t sent {payments(left, method)}, since {why}.")
  }

  sentences.join(" ")
}

fn are(number: Int) -> Text {
  if number == 1 { "1 is" } else { "{count(number)} are" }
}

fn payments(number: Int, method: Method) -> Text {
  "{count(number)} {method.name} {if number == 1 { "payment" } else { "payments" }}"
}

// Why payments of one type were turned away, and what would help.
pub fn advice(gateways: [Gateway], outcome: Outcome, method: Method) -> Text {
  out = names_where(gateways, i => outcome.lanes[i].types_out.at(method))
  if out.is_empty() {
    return why_no_room(gateways, outcome, method, "working gateway")
  }

  "This type is out at {names(out)}. {why_no_room(gateways, outcome, method, "other working gateway")}"
}

fn why_no_room(gateways: [Gateway], outcome: Outcome, method: Method, noun: Str) -> Text {
  is_open = List.filled_by(
    gateways.size,
    i => gateways[i].supports(method)
      and not outcome.is_down(i)
      and not outcome.lanes[i].types_out.at(method),
  )
  if not is_open.has(true) { return "No {noun} supports this type." }

  idle = names_where(gateways, i => is_open[i] and outcome.lanes[i].room() > 0)
  if not idle.is_empty() {
    return "There’s room at {names(idle)}, but a {method.name} share of 0% draws no overflow."
  }

  full = "Every {noun} that supports this type is full"
  cut = names_where(gateways, i => is_open[i] and outcome.lanes[i].capacity < gateways[i].capacity)
  if cut.is_empty() { "{full}." } else { "{full}, with less capacity than usual at {names(cut)}." }
}
