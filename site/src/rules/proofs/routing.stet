part of routing

spec fn open_weights(lanes: [Lane], method: Method, is_spill: Bool) -> [Int] {
  lanes.map(lane => if is_spill and (room_in(lane) == 0 or lane.types_out.at(method)) {
    0
  } else {
    lane.weights.at(method)
  })
}

spec fn room_in(lane: Lane) -> Int {
  lane.capacity - lane.received.card - lane.received.bank - lane.received.wallet
}

// This is `is_next_round`, in terms of the running totals that the code keeps.
spec fn is_round_for(round: [Offer], lanes: [Lane], waiting: Counts, is_spill: Bool) -> Bool {
  opaque
  round.size == lanes.size
    and (every method: Method {
      is_apportioned(
        sent_in(round, method),
        waiting.at(method),
        open_weights(lanes, method, is_spill),
      )
    })
    and every i, offer in round {
      is_admitted(offer.taken, leaving_out(offer.sent, lanes[i].types_out), room_in(lanes[i]))
    }
}

// A round that's right for the lanes as they stand is right after the rounds that led to them.
proof fn one_more_round(
  earlier: [Round],
  round: Round,
  offered: Counts,
  empty_lanes: [Lane],
  lanes: [Lane],
  waiting: Counts,
) {
  require go_by_weight(earlier, offered, empty_lanes)
  require are_filled_from(lanes, empty_lanes) and are_filled_by(lanes, earlier)
  require every method: Method {
    waiting.at(method) == waiting_after(earlier, offered, method)
  }

  require is_round_for(round, lanes, waiting, earlier.size > 0)
  claim go_by_weight(earlier + [round], offered, empty_lanes)

  prove every method: Method {
    open_weights(lanes, method, earlier.size > 0) == weights_after(earlier, empty_lanes, method)
  }

  prove is_next_round(round, earlier, offered, empty_lanes)
}
