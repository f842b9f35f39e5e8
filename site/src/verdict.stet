// Sums up how a split fares in one scenario, and in its whole drill.
import ./rules/drill { Drill }
import ./rules/gateways { Gateway, names_where }
import ./rules/methods { total }
import ./rules/outcome { Outcome }

pub type Health = clear | swamped | losing

pub fn health(outcome: Outcome) -> Health {
  if total(outcome.turned_away) > 0 { return :losing }
  if outcome.swamped_count() > 0 { :swamped } else { :clear }
}

pub data Verdict { health: Health, text: Text }

pub fn verdict(gateways: [Gateway], drill: Drill) -> Verdict {
  require drill.outages.size == gateways.size

  // A split is never passed if any counted scenario turns even one payment away, or failed if none
  // does.
  claim (result.health == :losing)
    == (total(drill.normal.turned_away) > 0
      or (any outage in drill.outages { total(outage.turned_away) > 0 })
      or any it in drill.incidents { it.is_counted and total(it.outcome.turned_away) > 0 })
  claim result.text.starts_with(
    if result.health == :losing { "Turns payments away" } else { "Survives" }
  )

  if health(drill.normal) == :losing {
    return Verdict { health: :losing, text: "Turns payments away even with every gateway up" }
  }

  counted = drill.incidents.filter(it => it.is_counted)
  outages = names_where(gateways, i => health(drill.outages[i]) == :losing)
  incidents = counted.filter(it => health(it.outcome) == :losing).map(it => copy it.name)
  if outages.size + incidents.size > 0 {
    where_lost = fatal_scenarios(outages, gateways.size, incidents, counted.size)
    return Verdict { health: :losing, text: "Turns payments away {where_lost}" }
  }

  survived = every_scenario(counted.size)
  if health(drill.normal) == :swamped
      or drill.outages.any(outage => health(outage) == :swamped)
      or counted.any(it => health(it.outcome) == :swamped) {
    return Verdict { health: :swamped, text: "Survives {survived}, but only by filling a gateway" }
  }

  Verdict { health: :clear, text: "Survives {survived}, and swamps no gateway" }
}

// Names the scenario if there's only one, and otherwise counts each kind.
fn fatal_scenarios(outages: [Text], of_outages: Int, incidents: [Text], of_incidents: Int) -> Text {
  some_outages = "{outages.size} of {of_outages.with_noun("outage", "outages")}"
  some_incidents =
    "{incidents.size} of {of_incidents.with_noun("counted incident", "counted incidents")}"
  match (outages.size, incidents.size) {
    (1, 0) => "if {outages[0]} goes down"
    (0, 1) => "in the incident “{incidents[0]}”"
    (_, 0) => "in {some_outages}"
    (0, _) => "in {some_incidents}"
    else => "in {some_outages} and {some_incidents}"
  }
}

// All that a split has to survive.
pub fn every_scenario(counted_incidents: Int) -> Str {
  if counted_incidents == 0 { "every outage" } else { "every outage and counted incident" }
}
