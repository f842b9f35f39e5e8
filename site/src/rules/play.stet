// Works out what becomes of a minute's payments, whatever faults the gateways have. All the figures
// on the page come from `play`, so the brief's rules are claimed there.
import ./faults { Fault }
import ./gateways { Gateway, find_last_resort, without_last_resort }
import ./last_resort { follows_catch, send_to_last_resort }
import ./methods { Counts, Method, by_method, no_payments, total }
import ./outcome { Outcome, Tally, Work, all_types }
import ./play_spec {
  all_offered, catches_what_is_left, follows_shares, follows_terms, handled, keeps_the_brief,
  lanes_for, respects,
}
import ./routing { Lane, Routing, accounted, route }
import ./shares { Shares, all_fit }
import ./traffic { Surge, Traffic }

part proofs/play

pub fn play(
  traffic: Traffic,
  surge: Surge,
  gateways: [Gateway],
  shares: Shares,
  take faults: List<Fault>,
) -> Outcome {
  proved require all_fit(shares, gateways) and faults.size == gateways.size
  claim result.work.size == gateways.size and result.faults == faults
  claim every method: Method {
    result.offered.at(method) == traffic.at(method).offered(surge)
  }

  // Every offered payment is counted once, as completed, failed or turned away.
  claim every method: Method {
    handled(result.work, method) + result.turned_away.at(method) == result.offered.at(method)
  }

  claim result.totals().completed + result.totals().failed + result.totals().turned_away
    == total(result.offered)
  claim result.payments() == all_offered(traffic, surge)
  claim every method: Method {
    result.turned_away.at(method) >= 0 and every work in result.work {
      work.at(method).completed >= 0 and work.at(method).failed >= 0
    }
  }

  // No gateway receives a type that it doesn't support, or more than its capacity.
  claim every i, gateway in gateways {
    every method: Method {
      gateway.supports(method) or result.work[i].at(method).received() == 0
    }
  }

  claim every i, gateway in gateways { all_types(result.work[i]).received() <= gateway.capacity }

  // A gateway that's down receives nothing, whatever its shares and locks.
  claim every i, work in result.work { faults[i] != :down or all_types(work).received() == 0 }

  // Nor does one that's up receive a type that's out, or more than the capacity that it has left.
  claim every i, work in result.work { respects(work, faults[i], gateways[i]) }

  // Together, those are the brief's rules.
  claim keeps_the_brief(result, gateways)

  // No customer is turned away, or left to the last resort, while a working gateway that has a
  // share of their type, and doesn't have it out, has room.
  claim every i, gateway in gateways {
    every method: Method {
      if (result.turned_away.at(method) > 0 or result.caught().at(method) > 0)
          and not faults[i].types_out().at(method)
          and shares.at(method)[i].percent > 0 {
        all_types(result.work[i]).received() == faults[i].capacity_left(gateway.capacity)
      }
    }
  }

  // Nor is anyone turned away while the last resort could take them, whatever its shares.
  claim if find_last_resort(gateways) is some(i) {
    every method: Method {
      if result.turned_away.at(method) > 0
          and not faults[i].types_out().at(method)
          and gateways[i].supports(method) {
        all_types(result.work[i]).received() == faults[i].capacity_left(gateways[i].capacity)
      }
    }
  }

  // No other gateway is used for a type of which it was given no share.
  claim every i, work in result.work {
    every method: Method {
      gateways[i].is_last_resort
        or shares.at(method)[i].percent > 0
        or work.at(method).received() == 0
    }
  }

  // Payments and their overflow are divided by the shares. A gateway gets nothing else, but for
  // what the last resort catches after the rounds.
  claim follows_shares(result, gateways, shares)
  claim catches_what_is_left(result, gateways)

  // Each gateway completes payments, and charges for them, by its own terms for their type, less
  // any fall in its success.
  claim every i, gateway in gateways { follows_terms(result.work[i], gateway, faults[i], traffic) }

  // The rounds are played as if there were no last resort.
  claim adds_only_the_catch(
    result,
    route(result.offered, empty_lanes(gateways, shares, faults)),
    gateways,
    traffic,
  )

  offered = by_method(method => traffic.at(method).offered(surge))
  var routing = route(offered, empty_lanes(gateways, shares, faults))
  left_by_rounds = copy routing.turned_away
  last_resort = send_to_last_resort(edit routing, gateways)
  work = process_all(gateways, faults, routing.lanes, traffic)
  proof totals_agree(work)

  Outcome {
    faults,
    offered,
    work,
    turned_away: routing.turned_away,
    lanes: routing.lanes,
    first_round: routing.first_round,
    spills: routing.spills,
    left_by_rounds,
    last_resort,
  }
}

fn empty_lanes(gateways: [Gateway], shares: Shares, faults: [Fault]) -> List<Lane> {
  proved require all_fit(shares, gateways) and faults.size == gateways.size
  claim result == lanes_for(gateways, shares, faults)

  List.filled_by(gateways.size, i => Lane {
    capacity: faults[i].capacity_left(gateways[i].capacity),
    weights: by_method(method => Int(shares.at(method)[i].percent)),
    types_out: faults[i].types_out(),
  })
}

fn process_all(
  gateways: [Gateway],
  faults: [Fault],
  lanes: [Lane],
  traffic: Traffic,
) -> List<Work> {
  proved require lanes.size == gateways.size and faults.size == gateways.size
  proved require every i, lane in lanes {
    every method: Method {
      lane.received.at(method) >= 0
        and (gateways[i].supports(method) or lane.received.at(method) == 0)
    }
  }

  claim result.size == lanes.size
    and every i, work in result { accounts_for(work, lanes[i].received) }
  claim every method: Method {
    handled(result, method) == accounted(lanes, no_payments, method)
  }

  claim every i, work in result { follows_terms(work, gateways[i], faults[i], traffic) }
  claim every i, work in result {
    work == process(gateways[i], faults[i], lanes[i].received, traffic)
  }

  var works = List<Work>()
  for at, lane in lanes {
    works.push(process(gateways[at], faults[at], lane.received, traffic))
  }

  works
}

fn process(gateway: Gateway, fault: Fault, received: Counts, traffic: Traffic) -> Work {
  proved require every method: Method {
    received.at(method) >= 0 and (gateway.supports(method) or received.at(method) == 0)
  }

  claim accounts_for(result, received) and follows_terms(result, gateway, fault, traffic)

  by_method(method => {
    terms = gateway.terms.at(method) else return Tally {}
    completed = fault.lowered(terms).completed(received.at(method))
    Tally {
      completed,
      failed: received.at(method) - completed,
      cost: terms.cost(completed, traffic.at(method).average_rupees),
    }
  })
}
