// Routes a minute's payments in rounds. In the first round each gateway is sent its own share. What
// it can't take spills, by the same weights, to those that still have room. That may fill them in
// turn, so the rounds go on until all is placed or there's nowhere left to send it.
import ./apportion { apportion, is_apportioned }
import ./by_weight {
  are_filled_by, go_by_weight, is_admitted, is_next_round, placed_in, room_after, sent_in,
  waiting_after, weights_after,
}
import ./methods {
  Counts, Method, Methods, by_method, leaving_out, minus, no_methods, no_payments, none_negative,
  plus, total,
}

part proofs/routing

// A gateway as routing sees it. It's sent its own share of a type that's out, and takes none.
pub data Lane {
  capacity: Int,
  weights: Counts,
  types_out: Methods = no_methods,
  received: Counts = no_payments,
}

// What one gateway was sent in one round, and how much of that it took.
pub data Offer { sent: Counts, taken: Counts }

// A round has an offer for each gateway.
pub type Round = List<Offer>

pub data Routing { lanes: List<Lane>, turned_away: Counts, first_round: Round, spills: List<Round> }

pub fn Offer.refused(self) -> Int { total(@sent) - total(@taken) }

pub fn Lane.room(self) -> Int { @capacity - total(@received) }

pub fn Lane.accepts(self, method: Method) -> Bool {
  @weights.at(method) > 0 and not @types_out.at(method)
}

pub spec fn Lane.is_sound(self) -> Bool {
  none_negative(@weights)
    and none_negative(@received)
    and total(@received) <= @capacity
    and every method: Method { @accepts(method) or @received.at(method) == 0 }
}

// The payments of one type that have been placed or are still waiting.
pub spec fn accounted(lanes: [Lane], waiting: Counts, method: Method) -> Int {
  lanes.sum(lane => lane.received.at(method)) + waiting.at(method)
}

// The lanes are the same ones as before, and each is within its limits.
pub spec fn are_filled_from(lanes: [Lane], before: [Lane]) -> Bool {
  lanes.size == before.size and every i, lane in lanes {
    lane.is_sound()
      and lane.capacity == before[i].capacity
      and lane.weights == before[i].weights
      and lane.types_out == before[i].types_out
  }
}

pub fn route(offered: Counts, empty_lanes: [Lane]) -> Routing {
  proved require none_negative(offered)
  proved require every lane in empty_lanes { lane.is_sound() and lane.received == no_payments }
  claim terminates
  claim are_filled_from(result.lanes, empty_lanes) and none_negative(result.turned_away)
  claim every method: Method {
    accounted(result.lanes, result.turned_away, method) == offered.at(method)
  }

  claim every lane in result.lanes { not lane.can_take(result.turned_away) }

  claim go_by_weight([result.first_round] + result.spills, offered, empty_lanes)
  claim are_filled_by(result.lanes, [result.first_round] + result.spills)
  claim every method: Method {
    result.turned_away.at(method)
      == waiting_after([result.first_round] + result.spills, offered, method)
  }

  var lanes: List<Lane> = empty_lanes, waiting = offered, spills = List<Round>()
  first_round = play_round(edit lanes, edit waiting, is_spill: false)
  proof one_more_round([], first_round, offered, empty_lanes, empty_lanes, offered)
  while lanes.any(lane => lane.can_take(waiting)) {
    // A round only moves payments from waiting to placed, and it always moves at least one.
    invariant every method: Method { accounted(lanes, waiting, method) == offered.at(method) }

    // The rounds so far have gone by weight, and the running totals are what they add up to.
    invariant go_by_weight([first_round] + spills, offered, empty_lanes)
    invariant are_filled_by(lanes, [first_round] + spills)

    // What's waiting is just what those rounds left.
    invariant every method: Method {
      waiting.at(method) == waiting_after([first_round] + spills, offered, method)
    }

    decreases total(waiting)

    spec earlier = [first_round] + spills
    spec lanes_before = lanes
    spec waiting_before = waiting
    round = play_round(edit lanes, edit waiting, is_spill: true)
    proof one_more_round(earlier, round, offered, empty_lanes, lanes_before, waiting_before)
    spills.push(round)
  }

  Routing { lanes, turned_away: waiting, first_round, spills }
}

pub fn Lane.can_take(self, waiting: Counts) -> Bool {
  @room() > 0 and Method.all.any(method => waiting.at(method) > 0 and @accepts(method))
}

fn play_round(edit lanes: List<Lane>, edit waiting: Counts, is_spill: Bool) -> Round {
  proved require none_negative(waiting) and every lane in lanes { lane.is_sound() }
  claim are_filled_from(lanes, old lanes) and none_negative(waiting)
  claim every method: Method {
    accounted(lanes, waiting, method) == accounted(old lanes, old waiting, method)
  }

  claim if is_spill and (old lanes).any(lane => lane.can_take(old waiting)) {
    total(waiting) < total(old waiting)
  }

  claim is_round_for(result, old lanes, old waiting, is_spill)
  claim result.size == lanes.size and every i, lane in lanes {
    every method: Method {
      lane.received.at(method) == (old lanes)[i].received.at(method) + result[i].taken.at(method)
    }
  }

  claim every method: Method {
    waiting.at(method) == (old waiting).at(method) - placed_in(result, method)
  }

  var round = List<Offer>()
  portions = divide(waiting, lanes, is_spill)
  for i, sent in portions {
    invariant are_filled_from(lanes, old lanes)
    invariant every later in i..lanes.size { lanes[later] == (old lanes)[later] }
    invariant every method: Method {
      accounted(lanes, waiting, method) == accounted(old lanes, old waiting, method)
    }

    invariant every method: Method {
      waiting.at(method) >= (old waiting).at(method) - portions[..i].sum(part => part.at(method))
    }

    invariant total(waiting) <= total(old waiting)
    invariant every done in 0..i {
      if (old lanes)[done].can_take(portions[done]) { total(waiting) < total(old waiting) }
    }

    invariant round.size == i
    invariant every done, offer in round {
      offer.sent == portions[done]
        and is_admitted(
          offer.taken,
          leaving_out(offer.sent, (old lanes)[done].types_out),
          room_in((old lanes)[done]),
        )
    }

    invariant every done, offer in round {
      every method: Method {
        lanes[done].received.at(method)
          == (old lanes)[done].received.at(method) + offer.taken.at(method)
      }
    }

    invariant every method: Method {
      waiting.at(method) == (old waiting).at(method) - placed_in(round, method)
    }

    taken = admit(leaving_out(sent, lanes[i].types_out), lanes[i].room())
    lanes[i].received = plus(lanes[i].received, taken)
    waiting = minus(waiting, taken)
    round.push(Offer { sent, taken })
  }

  prove every method: Method {
    sent_in(round, method) == portions.map(sent => sent.at(method))
  }

  round
}

// What each lane is sent. A spill passes over the lanes that are full, or have that type out.
fn divide(waiting: Counts, lanes: [Lane], is_spill: Bool) -> List<Counts> {
  proved require none_negative(waiting) and every lane in lanes { lane.is_sound() }
  claim result.size == lanes.size
  claim every method: Method { result.sum(sent => sent.at(method)) <= waiting.at(method) }
  claim every i, sent in result {
    none_negative(sent)
      and every method: Method { lanes[i].weights.at(method) > 0 or sent.at(method) == 0 }
  }

  claim if is_spill and lanes.any(lane => lane.can_take(waiting)) {
    any i, sent in result { lanes[i].can_take(sent) }
  }

  claim every method: Method {
    is_apportioned(
      result.map(sent => sent.at(method)),
      waiting.at(method),
      open_weights(lanes, method, is_spill),
    )
  }

  parts = by_method(method => {
    weights = lanes.map(lane => {
      is_passed_over = is_spill and (lane.room() == 0 or lane.types_out.at(method))
      if is_passed_over { 0 } else { lane.weights.at(method) }
    })

    prove weights == open_weights(lanes, method, is_spill)
    apportion(waiting.at(method), weights)
  })

  portions = List.filled_by(lanes.size, i => by_method(method => parts.at(method)[i]))
  prove every method: Method { portions.map(sent => sent.at(method)) == parts.at(method) }
  portions
}

// A gateway that's sent too much takes the same fraction of each type, so no type goes first.
pub fn admit(sent: Counts, room: Int) -> Counts {
  proved require none_negative(sent) and room >= 0
  claim total(result) == min(total(sent), room)
  claim every method: Method { 0 <= result.at(method) <= sent.at(method) }
  claim is_admitted(result, sent, room)

  if total(sent) <= room { return sent }
  parts = apportion(room, [sent.card, sent.bank, sent.wallet])
  Counts { card: parts[0], bank: parts[1], wallet: parts[2] }
}
