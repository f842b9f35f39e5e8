// A drill plays a split in normal running, and then with each gateway knocked out in turn.
import ./faults { only_down }
import ./gateways { Gateway }
import ./methods { total }
import ./outcome { Outcome, keeps_the_brief, play }
import ./shares { Shares, all_fit }
import ./traffic { Surge, Traffic, max_surge, min_surge, surge_step }

pub data Drill { normal: Outcome, outages: List<Outcome> }

pub fn run_drill(traffic: Traffic, surge: Surge, gateways: [Gateway], shares: Shares) -> Drill {
  require all_fit(shares, gateways)
  claim result.normal.faults == only_down(none, gateways) and result.outages.size == gateways.size
  claim every i, outage in result.outages { outage.faults == only_down(i, gateways) }
  claim keeps_the_brief(result.normal, gateways)
  claim every outage in result.outages { keeps_the_brief(outage, gateways) }

  // Each scenario is just what `play` gives, so all that's claimed there holds of it.
  claim result.normal == play(traffic, surge, gateways, shares, only_down(none, gateways))
  claim every i, outage in result.outages {
    outage == play(traffic, surge, gateways, shares, only_down(i, gateways))
  }

  Drill {
    normal: play(traffic, surge, gateways, shares, only_down(none, gateways)),
    outages: List.filled_by(
      gateways.size,
      i => play(traffic, surge, gateways, shares, only_down(i, gateways)),
    ),
  }
}

pub fn Drill.scenario(self, down: Size?) -> read Outcome {
  if down is some(at) { @outages[at] } else { @normal }
}

// The payments that are turned away, added up over all the scenarios.
pub fn Drill.turned_away(self) -> Int {
  total(@normal.turned_away) + @outages.sum(outage => total(outage.turned_away))
}

// The payments that their own gateways have no room for, with every gateway up.
pub fn Drill.normal_overflow(self) -> Int { @normal.first_round.sum(offer => offer.refused()) }

// Normal running counts too, since losing a gateway that often fails can be an improvement.
pub fn Drill.fewest_completed(self) -> Int {
  claim result <= @normal.totals().completed
  claim every outage in @outages { result <= outage.totals().completed }
  claim result == @normal.totals().completed
    or any outage in @outages { result == outage.totals().completed }

  var fewest = @normal.totals().completed
  for outage in @outages { fewest = min(fewest, outage.totals().completed) }

  fewest
}

// Raises the traffic a step at a time, and gives the last level before any scenario turns a payment
// away. It's none if even the lightest traffic is too much.
pub fn headroom(traffic: Traffic, gateways: [Gateway], shares: Shares) -> Surge? {
  require all_fit(shares, gateways)
  spec first_to_lose = if result is some(level) { level + surge_step } else { min_surge }
  claim first_to_lose % surge_step == 0
  claim every surge: Surge {
    if surge % surge_step == 0 and surge <= first_to_lose {
      (run_drill(traffic, surge, gateways, shares).turned_away() > 0) == (surge == first_to_lose)
    }
  }

  var held: Surge? = none
  for surge in min_surge..=max_surge by surge_step {
    if run_drill(traffic, surge, gateways, shares).turned_away() > 0 { break }
    held = surge
  }

  held
}
