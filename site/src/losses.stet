// Words the question that's asked before a change to a gateway loses a share or a fault.
import ./format { names }
import ./labels { type_names }
import ./rules/gateways { Gateway }
import ./rules/incidents { Incident }
import ./rules/lineup { GatewayChange }
import ./rules/methods { by_method }
import ./rules/plan { Plan, Split }

pub fn loss_question(gateways: [Gateway], change: GatewayChange) -> Text {
  match change {
    :add(gateway) => "Add {gateway.name}?"
    :remove(at) => "Remove {gateways[at].name}?"
    :update(at, gateway) => {
      dropped = by_method(method => gateways[at].supports(method) and not gateway.supports(method))
      "Stop sending {type_names(dropped)} payments to {gateway.name}?"
    }
  }
}

// What a change to a gateway would cost the splits and the incidents, if anything.
pub fn loss_warning(plan: Plan, change: GatewayChange) -> Text? {
  claim (result is not none)
    == ((any split in plan.splits {
      change.takes_from(split.saved) or change.takes_from(split.draft)
    }) or any incident in plan.incidents { change.cuts(incident) })

  claim every split in plan.splits {
    if change.takes_from(split.saved) or change.takes_from(split.draft) {
      result is some(text) and text.contains("“{split.name}”")
    }
  }

  claim every incident in plan.incidents {
    if change.cuts(incident) { result is some(text) and text.contains("“{incident.name}”") }
  }

  about_shares = share_warning(plan, change)
  about_incidents = incident_warning(plan, change) else return about_shares
  if about_shares is some(first) { "{first} {about_incidents}" } else { about_incidents }
}

fn share_warning(plan: Plan, change: GatewayChange) -> Text? {
  claim (result is not none) == any split in plan.splits {
    change.takes_from(split.saved) or change.takes_from(split.draft)
  }

  claim every split in plan.splits {
    if change.takes_from(split.saved) or change.takes_from(split.draft) {
      result is some(text) and text.contains("“{split.name}”")
    }
  }

  losing = plan.losing_a_share(change)
  if losing.is_empty() { return none }

  warning = "That takes its share out of {quoted_splits(losing)}."
  raised = plan.raising_a_lock(change)
  if raised.is_empty() { return warning }
  "{warning} A locked share will rise in {quoted_splits(raised)}."
}

fn quoted_splits(splits: [Split]) -> Text {
  claim every split in splits { result.contains("“{split.name}”") }

  names(splits.map(split => "“{split.name}”"))
}

fn incident_warning(plan: Plan, change: GatewayChange) -> Text? {
  claim (result is not none) == any incident in plan.incidents { change.cuts(incident) }
  claim every incident in plan.incidents {
    if change.cuts(incident) { result is some(text) and text.contains("“{incident.name}”") }
  }

  cut = plan.incidents.filter(it => change.cuts(it))
  if cut.is_empty() { return none }

  emptied = cut.filter(it => not change.rest_of(it, plan.gateways).affects_something())
  kept = cut.filter(it => not emptied.has(it))
  changes = "{quoted_incidents(kept)} will change."
  deletions = "{quoted_incidents(emptied)} would affect nothing, and will be deleted."
  prove every it in kept { changes.contains("“{it.name}”") }

  if emptied.is_empty() {
    changes
  } else if kept.is_empty() {
    deletions
  } else {
    "{changes} {deletions}"
  }
}

fn quoted_incidents(incidents: [Incident]) -> Text {
  claim every incident in incidents { result.contains("“{incident.name}”") }

  noun = if incidents.size == 1 { "incident" } else { "incidents" }
  "The {noun} {names(incidents.map(incident => "“{incident.name}”"))}"
}
