// Puts the cost of a change, and of a suggestion, into sentences.
import ./format { count, names, unit_price }
import ./rules/incidents { Incident }
import ./rules/lineup { GatewayChange }
import ./rules/plan { Plan, Split }
import ./rules/search { Fee, Figures, Goal }

// What a change to a gateway would cost the splits and the incidents, if anything.
pub fn loss_warning(plan: Plan, change: GatewayChange) -> Text? {
  claim (result is not none)
    == ((any split in plan.splits {
      change.takes_from(split.saved) or change.takes_from(split.draft)
    }) or any incident in plan.incidents { change.cuts(incident) })

  claim every split in plan.splits {
    if change.takes_from(split.saved) or change.takes_from(split.draft) {
      result is some(text) and text.contains("“{split.name}”")
    }
  }

  claim every incident in plan.incidents {
    if change.cuts(incident) { result is some(text) and text.contains("“{incident.name}”") }
  }

  about_shares = share_warning(plan, change)
  about_incidents = incident_warning(plan, change) else return about_shares
  if about_shares is some(first) { "{first} {about_incidents}" } else { about_incidents }
}

fn incident_warning(plan: Plan, change: GatewayChange) -> Text? {
  claim (result is not none) == any incident in plan.incidents { change.cuts(incident) }
  claim every incident in plan.incidents {
    if change.cuts(incident) { result is some(text) and text.contains("“{incident.name}”") }
  }

  cut = plan.incidents.filter(it => change.cuts(it))
  if cut.is_empty() { return none }

  emptied = cut.filter(it => not change.rest_of(it, plan.gateways).affects_something())
  kept = cut.filter(it => not emptied.has(it))
  changes = "{quoted_incidents(kept)} will change."
  deletions = "{quoted_incidents(emptied)} would affect nothing, and will be deleted."
  prove every it in kept { changes.contains("“{it.name}”") }

  if emptied.is_empty() {
    changes
  } else if kept.is_empty() {
    deletions
  } else {
    "{changes} {deletions}"
  }
}

fn quoted_incidents(incidents: [Incident]) -> Text {
  claim every incident in incidents { result.contains("“{incident.name}”") }

  noun = if incidents.size == 1 { "incident" } else { "incidents" }
  "The {noun} {names(incidents.map(incident => "“{incident.name}”"))}"
}

fn share_warning(plan: Plan, change: GatewayChange) -> Text? {
  claim (result is not none) == any split in plan.splits {
    change.takes_from(split.saved) or change.takes_from(split.draft)
  }

  claim every split in plan.splits {
    if change.takes_from(split.saved) or change.takes_from(split.draft) {
      result is some(text) and text.contains("“{split.name}”")
    }
  }

  losing = plan.losing_a_share(change)
  if losing.is_empty() { return none }

  warning = "That takes its share out of {quoted_names(losing)}."
  raised = plan.raising_a_lock(change)
  if raised.is_empty() { return warning }
  "{warning} A locked share will rise in {quoted_names(raised)}."
}

fn quoted_names(splits: [Split]) -> Text {
  claim every split in splits { result.contains("“{split.name}”") }

  names(splits.map(split => "“{split.name}”"))
}

// What a suggestion that goes against its goal gave up, and what it got for that.
pub fn trade_off(goal: Goal, now: Figures, was: Figures) -> Text {
  given_up = match (goal, was.price, now.price) {
    (:reliable, _, _) =>
      "The worst case fell from {count(was.worst_case)} to {count(now.worst_case)}"
    (:cheap, some(before), some(after)) => "The price rose from {fee_rise(before, after)}"
    (:cheap, _, _) => panic("shares that place nothing have no price, and turn the most away")
  }

  "{given_up}, but the payments turned away, over all scenarios, fell from {count(was.turned_away)} to {count(now.turned_away)}."
}

// Completing more of a dear type raises the fees for each completed payment, even at a lower price.
pub fn fee_note(now: Figures, was: Figures) -> Text? {
  before = try was.fee
  after = now.fee
    else return "The fees for each completed payment were {unit_price(before.paise, before.payments, 2)}. The price hasn’t risen, but now nothing completes in normal running."
  if not after.is_above(before) { return none }
  "The fees for each completed payment rose from {fee_rise(before, after)}, but the price hasn’t risen."
}

// A rise of less than a paisa gets as many decimal places as it takes to show.
fn fee_rise(before: Fee, after: Fee) -> Text {
  require after.is_above(before)

  var places = 2
  loop {
    from = unit_price(before.paise, before.payments, places)
    to = unit_price(after.paise, after.payments, places)
    if from != to { return "{from} to {to}" }
    places += 1
  }
}
