part of play

// What a last resort may change, compared with the same plan without one.
pub proof fn last_resort_does_no_harm(
  traffic: Traffic,
  surge: Surge,
  gateways: [Gateway],
  shares: Shares,
  faults: List<Fault>,
) {
  require all_fit(shares, gateways) and faults.size == gateways.size

  spec before = play(traffic, surge, without_last_resort(gateways), shares, faults)
  spec after = play(traffic, surge, gateways, shares, faults)

  // No other gateway's load, results or fees change.
  claim every i, gateway in gateways { gateway.is_last_resort or after.work[i] == before.work[i] }

  // A scenario that turned nobody away keeps all its figures.
  claim if total(before.turned_away) == 0 { after == before }

  // It catches only what would have been turned away, so no more of any type is.
  claim every method: Method {
    after.caught().at(method) >= 0
      and after.turned_away.at(method) == before.turned_away.at(method) - after.caught().at(method)
  }

  prove empty_lanes(without_last_resort(gateways), shares, faults)
    == empty_lanes(gateways, shares, faults)
  prove before.offered == after.offered
  prove before.last_resort is none
}

// The outcome is what the rounds gave, but for the payments that the last resort then took.
spec fn adds_only_the_catch(
  outcome: Outcome,
  rounds: Routing,
  gateways: [Gateway],
  traffic: Traffic,
) -> Bool {
  opaque
  outcome.first_round == rounds.first_round
    and outcome.spills == rounds.spills
    and outcome.left_by_rounds == rounds.turned_away
    and follows_catch(outcome.lanes, outcome.turned_away, rounds, outcome.last_resort, gateways)
    and every i, work in outcome.work {
      work == process(gateways[i], outcome.faults[i], outcome.lanes[i].received, traffic)
    }
}

// Adding up the work by result or by payment type comes to the same.
proof fn totals_agree(works: [Work]) {
  claim works.sum(work => work.card.completed + work.bank.completed + work.wallet.completed)
      + works.sum(work => work.card.failed + work.bank.failed + work.wallet.failed)
    == handled(works, :card) + handled(works, :bank) + handled(works, :wallet)

  if works.size > 0 { totals_agree(works[..works.size - 1]) }
}

spec fn accounts_for(work: Work, received: Counts) -> Bool {
  every method: Method {
    work.at(method).completed + work.at(method).failed == received.at(method)
      and work.at(method).completed >= 0
      and work.at(method).failed >= 0
  }
}
