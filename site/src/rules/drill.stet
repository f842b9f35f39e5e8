// A drill plays a split in normal running, then with each gateway knocked out in turn, and then in
// each incident.
import ./faults { only_down }
import ./gateways { Gateway }
import ./incidents { Incident }
import ./methods { total }
import ./outcome { Outcome }
import ./play { play }
import ./play_spec { all_offered, keeps_the_brief }
import ./shares { Shares, all_fit }
import ./traffic { Surge, Traffic, max_surge, min_surge, surge_step }

// How a split fares in an incident. One that needn't be survived isn't counted.
pub data Rehearsal { name: Text, is_counted: Bool, outcome: Outcome }

pub data Drill { normal: Outcome, outages: List<Outcome>, incidents: List<Rehearsal> }

pub fn all_line_up(incidents: [Incident], gateways: [Gateway]) -> Bool {
  incidents.all(incident => incident.faults.size == gateways.size)
}

pub fn run_drill(
  traffic: Traffic,
  surge: Surge,
  gateways: [Gateway],
  incidents: [Incident],
  shares: Shares,
) -> Drill {
  require all_fit(shares, gateways) and all_line_up(incidents, gateways)
  claim result.normal.faults == only_down(none, gateways) and result.outages.size == gateways.size
  claim every i, outage in result.outages { outage.faults == only_down(i, gateways) }
  claim keeps_the_brief(result.normal, gateways)
  claim every outage in result.outages { keeps_the_brief(outage, gateways) }
  claim every rehearsal in result.incidents { keeps_the_brief(rehearsal.outcome, gateways) }
  spec offered = all_offered(traffic, surge)
  claim result.normal.payments() == offered
    and (every outage in result.outages { outage.payments() == offered })
    and every rehearsal in result.incidents { rehearsal.outcome.payments() == offered }

  // Each scenario is just what `play` gives, so all that's claimed there holds of it, and no
  // incident changes another scenario.
  claim result.normal == play(traffic, surge, gateways, shares, only_down(none, gateways))
  claim every i, outage in result.outages {
    outage == play(traffic, surge, gateways, shares, only_down(i, gateways))
  }

  claim result.incidents.size == incidents.size and every i, incident in incidents {
    result.incidents[i].name == incident.name
      and result.incidents[i].is_counted == incident.must_survive
      and result.incidents[i].outcome == play(traffic, surge, gateways, shares, incident.faults)
  }

  // What "Holds to" and the search go by includes all that a counted incident turns away.
  claim every it in result.incidents {
    not it.is_counted or result.turned_away() >= total(it.outcome.turned_away)
  }

  drill = Drill {
    normal: play(traffic, surge, gateways, shares, only_down(none, gateways)),
    outages: List.filled_by(
      gateways.size,
      i => play(traffic, surge, gateways, shares, only_down(i, gateways)),
    ),
    incidents: incidents.map(incident => Rehearsal {
      name: incident.name,
      is_counted: incident.must_survive,
      outcome: play(traffic, surge, gateways, shares, incident.faults),
    }),
  }

  proof total_covers(drill)
  drill
}

// A scenario has the position of the gateway that's down, or of the incident.
pub type Scenario = normal | outage(Size) | incident(Size)

pub fn Drill.scenario(self, scenario: Scenario) -> read Outcome {
  match scenario {
    :normal => @normal
    :outage(at) => @outages[at]
    :incident(at) => @incidents[at].outcome
  }
}

// The payments that are turned away, added up over all the counted scenarios.
pub fn Drill.turned_away(self) -> Int {
  total(@normal.turned_away)
    + @outages.sum(outage => total(outage.turned_away))
    + @incidents.sum(it => if it.is_counted { total(it.outcome.turned_away) } else { 0 })
}

// The payments that their own gateways have no room for, with every gateway up.
pub fn Drill.normal_overflow(self) -> Int { @normal.first_round.sum(offer => offer.refused()) }

// Normal running counts too, since losing a gateway that often fails can be an improvement.
pub fn Drill.fewest_completed(self) -> Int {
  claim result <= @normal.totals().completed
  claim every outage in @outages { result <= outage.totals().completed }
  claim every it in @incidents { not it.is_counted or result <= it.outcome.totals().completed }
  claim result == @normal.totals().completed
    or (any outage in @outages { result == outage.totals().completed })
    or any it in @incidents { it.is_counted and result == it.outcome.totals().completed }

  var fewest = @normal.totals().completed
  for outage in @outages { fewest = min(fewest, outage.totals().completed) }

  for rehearsal in @incidents {
    if rehearsal.is_counted { fewest = min(fewest, rehearsal.outcome.totals().completed) }
  }

  fewest
}

proof fn total_covers(drill: Drill) {
  require total(drill.normal.turned_away) >= 0
  require every outage in drill.outages { total(outage.turned_away) >= 0 }
  require every it in drill.incidents { total(it.outcome.turned_away) >= 0 }
  claim every it in drill.incidents {
    not it.is_counted or drill.turned_away() >= total(it.outcome.turned_away)
  }
}

// Raises the traffic a step at a time, and gives the last level before any counted scenario turns a
// payment away. It's none if even the lightest traffic is too much.
pub fn headroom(
  traffic: Traffic,
  gateways: [Gateway],
  incidents: [Incident],
  shares: Shares,
) -> Surge? {
  require all_fit(shares, gateways) and all_line_up(incidents, gateways)
  spec first_to_lose = if result is some(level) { level + surge_step } else { min_surge }
  claim first_to_lose % surge_step == 0
  claim every surge: Surge {
    if surge % surge_step == 0 and surge <= first_to_lose {
      (run_drill(traffic, surge, gateways, incidents, shares).turned_away() > 0)
        == (surge == first_to_lose)
    }
  }

  var held: Surge? = none
  for surge in min_surge..=max_surge by surge_step {
    if run_drill(traffic, surge, gateways, incidents, shares).turned_away() > 0 { break }
    held = surge
  }

  held
}
