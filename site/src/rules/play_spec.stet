// What it means for an outcome to be right. Nothing here runs, and play.stet is proved against it.
import ./by_weight { go_by_weight, is_admitted, room_after, taken_by, waiting_after }
import ./faults { Fault }
import ./gateways { Gateway, find_last_resort }
import ./last_resort { LastResort }
import ./methods { Counts, Method }
import ./outcome { Outcome, Tally, Work }
import ./routing { Lane }
import ./shares { Shares }
import ./traffic { Surge, Traffic }

// The brief's three rules, and an incident's, under one name, for the callers of `play` to claim.
pub spec fn keeps_the_brief(outcome: Outcome, gateways: [Gateway]) -> Bool {
  opaque
  outcome.work.size == gateways.size
    and outcome.faults.size == gateways.size
    and (every method: Method {
      handled(outcome.work, method) + outcome.turned_away.at(method) == outcome.offered.at(method)
    })
    and every i, work in outcome.work {
      load = received_of(work, :card) + received_of(work, :bank) + received_of(work, :wallet)
      load <= gateways[i].capacity
        and respects(work, outcome.faults[i], gateways[i])
        and every method: Method {
          gateways[i].supports(method) or received_of(work, method) == 0
        }
    }
}

pub spec fn respects(work: Work, fault: Fault, gateway: Gateway) -> Bool {
  load = received_of(work, :card) + received_of(work, :bank) + received_of(work, :wallet)
  match fault {
    :down => load == 0
    :up(impairment) => load * 100 <= gateway.capacity * (impairment.capacity_percent else 100)
      and every method: Method {
        not impairment.types_out.at(method) or received_of(work, method) == 0
      }
  }
}

spec fn received_of(work: Work, method: Method) -> Int {
  work.at(method).completed + work.at(method).failed
}

// The payments of one type that completed or failed.
pub spec fn handled(works: [Work], method: Method) -> Int {
  works.sum(work => work.at(method).completed + work.at(method).failed)
}

pub spec fn all_offered(traffic: Traffic, surge: Surge) -> Int {
  traffic.card.offered(surge) + traffic.bank.offered(surge) + traffic.wallet.offered(surge)
}

pub spec fn follows_shares(outcome: Outcome, gateways: [Gateway], shares: Shares) -> Bool {
  opaque
  rounds = [outcome.first_round] + outcome.spills
  go_by_weight(rounds, outcome.offered, lanes_for(gateways, shares, outcome.faults))
    and every i, work in outcome.work {
      every method: Method {
        received_of(work, method) == taken_by(rounds, i, method) + caught_by(outcome, i, method)
      }
    }
}

spec fn caught_by(outcome: Outcome, at: Int, method: Method) -> Int {
  if outcome.last_resort is some(it) and it.at == at { it.offer.taken.at(method) } else { 0 }
}

// A gateway's weights are its shares, locked or not, whatever its fault.
pub spec fn lanes_for(gateways: [Gateway], shares: Shares, faults: [Fault]) -> [Lane] {
  range_list(0, gateways.size).map(i => Lane {
    capacity: faults[i].capacity_left(gateways[i].capacity),
    weights: Counts {
      card: shares.card[i].percent,
      bank: shares.bank[i].percent,
      wallet: shares.wallet[i].percent,
    },
    types_out: faults[i].types_out(),
  })
}

// The last resort is sent all that the rounds left of the types that it can take, and takes what it
// still has room for. With no last resort, nothing is caught.
pub spec fn catches_what_is_left(outcome: Outcome, gateways: [Gateway]) -> Bool {
  opaque
  rounds = [outcome.first_round] + outcome.spills
  at = find_last_resort(gateways) else return outcome.last_resort is none
  LastResort { at: catcher, offer } = outcome.last_resort
    else return every method: Method { waiting_after(rounds, outcome.offered, method) == 0 }

  fault = outcome.faults[at]
  room = room_after(rounds, fault.capacity_left(gateways[at].capacity), at)
  catcher == at and is_admitted(offer.taken, offer.sent, room) and every method: Method {
    can_take = gateways[at].supports(method) and not fault.types_out().at(method)
    offer.sent.at(method)
      == if can_take { waiting_after(rounds, outcome.offered, method) } else { 0 }
  }
}

// What completes is the success rate of what was received, to the nearest payment. The cost is the
// fee on each of those, to the nearest paisa.
pub spec fn follows_terms(work: Work, gateway: Gateway, fault: Fault, traffic: Traffic) -> Bool {
  opaque
  every method: Method {
    tally = work.at(method)
    if gateway.terms.at(method) is some(terms) {
      received = tally.completed + tally.failed
      fee = terms.exact_fee(traffic.at(method).average_rupees)
      -5000 < tally.completed * 10_000 - received * fault.lowered(terms).success_rate.units <= 5000
        and -50 < tally.cost * 100 - tally.completed * fee <= 50
    } else {
      tally == Tally {}
    }
  }
}
