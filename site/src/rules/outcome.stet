// What becomes of a minute's payments, whatever faults the gateways have. All the figures on the
// page come from `play`, so the rules of the specification are claimed there.
import ./by_weight { go_by_weight, is_admitted, room_after, taken_by, waiting_after }
import ./faults { Fault }
import ./gateways { Gateway, find_last_resort, without_last_resort }
import ./last_resort { LastResort, follows_catch, send_to_last_resort }
import ./methods { ByMethod, Counts, Method, by_method, leaving_out, no_payments, plus, total }
import ./routing { Lane, Round, Routing, accounted, route }
import ./shares { Shares, all_fit }
import ./traffic { Surge, Traffic }

// What one gateway did with the payments of one type. The cost is in paise.
pub data Tally { completed: Int = 0, failed: Int = 0, cost: Int = 0 }

pub fn Tally.received(self) -> Int { @completed + @failed }

// What one gateway did with each type.
pub type Work = ByMethod<Tally>

pub fn all_types(work: Work) -> Tally {
  Tally {
    completed: work.card.completed + work.bank.completed + work.wallet.completed,
    failed: work.card.failed + work.bank.failed + work.wallet.failed,
    cost: work.card.cost + work.bank.cost + work.wallet.cost,
  }
}

pub data Outcome {
  faults: List<Fault>,
  offered: Counts,
  work: List<Work>,
  turned_away: Counts,
  lanes: List<Lane>,
  first_round: Round,
  spills: List<Round>,
  last_resort: LastResort?,
}

pub data Totals { completed: Int, failed: Int, turned_away: Int, cost: Int }

// All the payments that completed, failed or were turned away.
pub spec fn Outcome.payments(self) -> Int {
  opaque
  @work.sum(it => it.card.completed + it.bank.completed + it.wallet.completed)
    + @work.sum(it => it.card.failed + it.bank.failed + it.wallet.failed)
    + (@turned_away.card + @turned_away.bank + @turned_away.wallet)
}

pub spec fn all_offered(traffic: Traffic, surge: Surge) -> Int {
  traffic.card.offered(surge) + traffic.bank.offered(surge) + traffic.wallet.offered(surge)
}

pub fn Outcome.totals(self) -> Totals {
  claim result.completed + result.failed + result.turned_away == @payments()
  claim result.completed
    == @work.sum(it => it.card.completed + it.bank.completed + it.wallet.completed)
  claim result.failed == @work.sum(it => it.card.failed + it.bank.failed + it.wallet.failed)
  claim result.cost == @work.sum(it => it.card.cost + it.bank.cost + it.wallet.cost)
  claim result.turned_away == @turned_away.card + @turned_away.bank + @turned_away.wallet

  Totals {
    completed: @work.sum(work => all_types(work).completed),
    failed: @work.sum(work => all_types(work).failed),
    turned_away: total(@turned_away),
    cost: @work.sum(work => all_types(work).cost),
  }
}

pub fn play(
  traffic: Traffic,
  surge: Surge,
  gateways: [Gateway],
  shares: Shares,
  take faults: List<Fault>,
) -> Outcome {
  proved require all_fit(shares, gateways) and faults.size == gateways.size
  claim result.work.size == gateways.size and result.faults == faults
  claim every method: Method {
    result.offered.at(method) == traffic.at(method).offered(surge)
  }

  // Every offered payment is counted once, as completed, failed or turned away.
  claim every method: Method {
    handled(result.work, method) + result.turned_away.at(method) == result.offered.at(method)
  }

  claim result.totals().completed + result.totals().failed + result.totals().turned_away
    == total(result.offered)
  claim result.payments() == all_offered(traffic, surge)
  claim every method: Method {
    result.turned_away.at(method) >= 0 and every work in result.work {
      work.at(method).completed >= 0 and work.at(method).failed >= 0
    }
  }

  // No gateway receives a type that it doesn't support, or more than its capacity.
  claim every i, gateway in gateways {
    every method: Method {
      gateway.supports(method) or result.work[i].at(method).received() == 0
    }
  }

  claim every i, gateway in gateways { all_types(result.work[i]).received() <= gateway.capacity }

  // A gateway that's down receives nothing, whatever its shares and locks.
  claim every i, work in result.work { faults[i] != :down or all_types(work).received() == 0 }

  // Nor does one that's up receive a type that's out, or more than the capacity that it has left.
  claim every i, work in result.work { respects(work, faults[i], gateways[i]) }

  // Together, those are the brief's rules.
  claim keeps_the_brief(result, gateways)

  // No customer is turned away, or left to the last resort, while a working gateway that has a
  // share of their type, and doesn't have it out, has room.
  claim every i, gateway in gateways {
    every method: Method {
      if (result.turned_away.at(method) > 0 or result.caught().at(method) > 0)
          and not faults[i].types_out().at(method)
          and shares.at(method)[i].percent > 0 {
        all_types(result.work[i]).received() == faults[i].capacity_left(gateway.capacity)
      }
    }
  }

  // Nor is anyone turned away while the last resort could take them, whatever its shares.
  claim if find_last_resort(gateways) is some(i) {
    every method: Method {
      if result.turned_away.at(method) > 0
          and not faults[i].types_out().at(method)
          and gateways[i].supports(method) {
        all_types(result.work[i]).received() == faults[i].capacity_left(gateways[i].capacity)
      }
    }
  }

  // No other gateway is used for a type of which it was given no share.
  claim every i, work in result.work {
    every method: Method {
      gateways[i].is_last_resort
        or shares.at(method)[i].percent > 0
        or work.at(method).received() == 0
    }
  }

  // Payments and their overflow are divided by the shares. A gateway gets nothing else, but for
  // what the last resort catches after the rounds.
  claim follows_shares(result, gateways, shares)
  claim catches_what_is_left(result, gateways)

  // Each gateway completes payments, and charges for them, by its own terms for their type, less
  // any fall in its success.
  claim every i, gateway in gateways { follows_terms(result.work[i], gateway, faults[i], traffic) }

  // The rounds are played as if there were no last resort.
  claim adds_only_the_catch(
    result,
    route(result.offered, empty_lanes(gateways, shares, faults)),
    gateways,
    traffic,
  )

  offered = by_method(method => traffic.at(method).offered(surge))
  var routing = route(offered, empty_lanes(gateways, shares, faults))
  last_resort = send_to_last_resort(edit routing, gateways)
  work = process_all(gateways, faults, routing.lanes, traffic)
  proof totals_agree(work)

  Outcome {
    faults,
    offered,
    work,
    turned_away: routing.turned_away,
    lanes: routing.lanes,
    first_round: routing.first_round,
    spills: routing.spills,
    last_resort,
  }
}

fn empty_lanes(gateways: [Gateway], shares: Shares, faults: [Fault]) -> List<Lane> {
  proved require all_fit(shares, gateways) and faults.size == gateways.size
  claim result == lanes_for(gateways, shares, faults)

  List.filled_by(gateways.size, i => Lane {
    capacity: faults[i].capacity_left(gateways[i].capacity),
    weights: by_method(method => Int(shares.at(method)[i].percent)),
    types_out: faults[i].types_out(),
  })
}

// What a last resort may change, compared with the same plan without one.
pub proof fn last_resort_does_no_harm(
  traffic: Traffic,
  surge: Surge,
  gateways: [Gateway],
  shares: Shares,
  faults: List<Fault>,
) {
  require all_fit(shares, gateways) and faults.size == gateways.size

  spec before = play(traffic, surge, without_last_resort(gateways), shares, faults)
  spec after = play(traffic, surge, gateways, shares, faults)

  // No other gateway's load, results or fees change.
  claim every i, gateway in gateways { gateway.is_last_resort or after.work[i] == before.work[i] }

  // A scenario that turned nobody away keeps all its figures.
  claim if total(before.turned_away) == 0 { after == before }

  // It catches only what would have been turned away, so no more of any type is.
  claim every method: Method {
    after.caught().at(method) >= 0
      and after.turned_away.at(method) == before.turned_away.at(method) - after.caught().at(method)
  }

  prove empty_lanes(without_last_resort(gateways), shares, faults)
    == empty_lanes(gateways, shares, faults)
  prove before.offered == after.offered
  prove before.last_resort is none
}

// The outcome is what the rounds gave, but for the payments that the last resort then took.
spec fn adds_only_the_catch(
  outcome: Outcome,
  rounds: Routing,
  gateways: [Gateway],
  traffic: Traffic,
) -> Bool {
  opaque
  outcome.first_round == rounds.first_round
    and outcome.spills == rounds.spills
    and follows_catch(outcome.lanes, outcome.turned_away, rounds, outcome.last_resort, gateways)
    and every i, work in outcome.work {
      work == process(gateways[i], outcome.faults[i], outcome.lanes[i].received, traffic)
    }
}

// The brief's three rules, and an incident's, under one name, for the callers of `play` to claim.
pub spec fn keeps_the_brief(outcome: Outcome, gateways: [Gateway]) -> Bool {
  opaque
  outcome.work.size == gateways.size
    and outcome.faults.size == gateways.size
    and (every method: Method {
      handled(outcome.work, method) + outcome.turned_away.at(method) == outcome.offered.at(method)
    })
    and every i, work in outcome.work {
      load = received_of(work, :card) + received_of(work, :bank) + received_of(work, :wallet)
      load <= gateways[i].capacity
        and respects(work, outcome.faults[i], gateways[i])
        and every method: Method {
          gateways[i].supports(method) or received_of(work, method) == 0
        }
    }
}

spec fn respects(work: Work, fault: Fault, gateway: Gateway) -> Bool {
  load = received_of(work, :card) + received_of(work, :bank) + received_of(work, :wallet)
  match fault {
    :down => load == 0
    :up(impairment) => load * 100 <= gateway.capacity * (impairment.capacity_percent else 100)
      and every method: Method {
        not impairment.types_out.at(method) or received_of(work, method) == 0
      }
  }
}

spec fn received_of(work: Work, method: Method) -> Int {
  work.at(method).completed + work.at(method).failed
}

// The payments of one type that completed or failed.
pub spec fn handled(works: [Work], method: Method) -> Int {
  works.sum(work => work.at(method).completed + work.at(method).failed)
}

pub spec fn follows_shares(outcome: Outcome, gateways: [Gateway], shares: Shares) -> Bool {
  opaque
  rounds = [outcome.first_round] + outcome.spills
  go_by_weight(rounds, outcome.offered, lanes_for(gateways, shares, outcome.faults))
    and every i, work in outcome.work {
      every method: Method {
        received_of(work, method) == taken_by(rounds, i, method) + outcome.caught_by(i).at(method)
      }
    }
}

// The last resort is sent all that the rounds left of the types that it can take, and takes what it
// still has room for. With no last resort, nothing is caught.
pub spec fn catches_what_is_left(outcome: Outcome, gateways: [Gateway]) -> Bool {
  opaque
  rounds = [outcome.first_round] + outcome.spills
  at = find_last_resort(gateways) else return outcome.last_resort is none
  LastResort { at: catcher, offer } = outcome.last_resort
    else return every method: Method { waiting_after(rounds, outcome.offered, method) == 0 }

  fault = outcome.faults[at]
  room = room_after(rounds, fault.capacity_left(gateways[at].capacity), at)
  catcher == at and is_admitted(offer.taken, offer.sent, room) and every method: Method {
    can_take = gateways[at].supports(method) and not fault.types_out().at(method)
    offer.sent.at(method)
      == if can_take { waiting_after(rounds, outcome.offered, method) } else { 0 }
  }
}

// A gateway's weights are its shares, locked or not, whatever its fault.
spec fn lanes_for(gateways: [Gateway], shares: Shares, faults: [Fault]) -> [Lane] {
  range_list(0, gateways.size).map(i => Lane {
    capacity: faults[i].capacity_left(gateways[i].capacity),
    weights: Counts {
      card: shares.card[i].percent,
      bank: shares.bank[i].percent,
      wallet: shares.wallet[i].percent,
    },
    types_out: faults[i].types_out(),
  })
}

// What completes is the success rate of what was received, to the nearest payment. The cost is the
// fee on each of those, to the nearest paisa.
pub spec fn follows_terms(work: Work, gateway: Gateway, fault: Fault, traffic: Traffic) -> Bool {
  opaque
  every method: Method {
    tally = work.at(method)
    if gateway.terms.at(method) is some(terms) {
      received = tally.completed + tally.failed
      fee = terms.exact_fee(traffic.at(method).average_rupees)
      -5000 < tally.completed * 10_000 - received * fault.lowered(terms).success_rate.units <= 5000
        and -50 < tally.cost * 100 - tally.completed * fee <= 50
    } else {
      tally == Tally {}
    }
  }
}

// Adding up the work by result or by payment type comes to the same.
proof fn totals_agree(works: [Work]) {
  claim works.sum(work => work.card.completed + work.bank.completed + work.wallet.completed)
      + works.sum(work => work.card.failed + work.bank.failed + work.wallet.failed)
    == handled(works, :card) + handled(works, :bank) + handled(works, :wallet)

  if works.size > 0 { totals_agree(works[..works.size - 1]) }
}

spec fn accounts_for(work: Work, received: Counts) -> Bool {
  every method: Method {
    work.at(method).completed + work.at(method).failed == received.at(method)
      and work.at(method).completed >= 0
      and work.at(method).failed >= 0
  }
}

fn process_all(
  gateways: [Gateway],
  faults: [Fault],
  lanes: [Lane],
  traffic: Traffic,
) -> List<Work> {
  proved require lanes.size == gateways.size and faults.size == gateways.size
  proved require every i, lane in lanes {
    every method: Method {
      lane.received.at(method) >= 0
        and (gateways[i].supports(method) or lane.received.at(method) == 0)
    }
  }

  claim result.size == lanes.size
    and every i, work in result { accounts_for(work, lanes[i].received) }
  claim every method: Method {
    handled(result, method) == accounted(lanes, no_payments, method)
  }

  claim every i, work in result { follows_terms(work, gateways[i], faults[i], traffic) }
  claim every i, work in result {
    work == process(gateways[i], faults[i], lanes[i].received, traffic)
  }

  var works = List<Work>()
  for at, lane in lanes {
    works.push(process(gateways[at], faults[at], lane.received, traffic))
  }

  works
}

fn process(gateway: Gateway, fault: Fault, received: Counts, traffic: Traffic) -> Work {
  proved require every method: Method {
    received.at(method) >= 0 and (gateway.supports(method) or received.at(method) == 0)
  }

  claim accounts_for(result, received) and follows_terms(result, gateway, fault, traffic)

  by_method(method => {
    terms = gateway.terms.at(method) else return Tally {}
    completed = fault.lowered(terms).completed(received.at(method))
    Tally {
      completed,
      failed: received.at(method) - completed,
      cost: terms.cost(completed, traffic.at(method).average_rupees),
    }
  })
}

// What would have been turned away, but for the last resort.
pub fn Outcome.caught(self) -> Counts { @last_resort.map(it => it.offer.taken) else no_payments }

pub fn Outcome.caught_by(self, gateway: Size) -> Counts {
  if @last_resort is some(it) and it.at == gateway { it.offer.taken } else { no_payments }
}

// What each round left with nowhere to go, beginning with the first. Gateways only fill up, so a
// type that misses one spill misses the rest, and all that's left of it is stuck there.
pub fn Outcome.stuck(self) -> List<Counts> {
  var stuck = List.filled(@spills.size + 1, no_payments)
  for method in Method.all {
    last_round = @spills.count(round => round.any(offer => offer.sent.at(method) > 0))
    stuck[last_round].at(method) = @turned_away.at(method) + @caught().at(method)
  }

  stuck
}

// How much of a gateway's load came to it from the others.
pub fn Outcome.spilled_in(self, gateway: Size) -> Int {
  @spills.sum(round => total(round[gateway].taken)) + total(@caught_by(gateway))
}

pub fn Outcome.is_down(self, gateway: Size) -> Bool { @faults[gateway] == :down }

// How much of its own share it had no room for. A type that's out isn't refused for want of room.
pub fn Outcome.own_excess(self, gateway: Size) -> Int {
  offer = @first_round[gateway]
  total(leaving_out(offer.sent, @lanes[gateway].types_out)) - total(offer.taken)
}

// How much was sent its way that it had no room for.
pub fn Outcome.refused(self, gateway: Size) -> Int {
  at_last = if @last_resort is some(it) and it.at == gateway { it.offer.refused() } else { 0 }
  @own_excess(gateway) + @spills.sum(round => round[gateway].refused()) + at_last
}

// Overflow isn't sent to a full gateway. So one that fills exactly refuses nothing, even if more of
// its types is left to place.
pub fn Outcome.is_passed_by(self, gateway: Size) -> Bool {
  lane = @lanes[gateway]
  if @is_down(gateway) or lane.room() > 0 or @refused(gateway) > 0 { return false }

  // A last resort that caught anything had room all through the rounds.
  if total(@caught_by(gateway)) > 0 { return false }

  var left = plus(@turned_away, @caught())
  for round in reverse @spills {
    if total(round[gateway].taken) > 0 { break }
    for offer in round { left = plus(left, offer.taken) }
  }

  Method.all.any(method => lane.accepts(method) and left.at(method) > 0)
}

// A gateway is swamped if it's up, and had no room for some of what was due to it.
pub fn Outcome.is_swamped(self, gateway: Size) -> Bool {
  (not @is_down(gateway) and @refused(gateway) > 0) or @is_passed_by(gateway)
}

pub fn Outcome.swamped_count(self) -> Int {
  List.filled_by(@work.size, i => @is_swamped(i)).count(is_swamped => is_swamped)
}
