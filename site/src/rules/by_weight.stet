// What it means for rounds of routing to go by weight. Each round is judged only by those before
// it. Nothing here runs, and routing.stet is proved against it.
import ./apportion { is_apportioned, is_fair }
import ./methods { Counts, Method, leaving_out }
import ./routing { Lane, Offer, Round }

// What one gateway has taken of one type, over some rounds.
pub spec fn taken_by(rounds: [Round], at: Int, method: Method) -> Int {
  rounds.sum(round => if 0 <= at < round.size { round[at].taken.at(method) } else { 0 })
}

pub spec fn room_after(rounds: [Round], capacity: Int, at: Int) -> Int {
  capacity
    - taken_by(rounds, at, :card)
    - taken_by(rounds, at, :bank)
    - taken_by(rounds, at, :wallet)
}

pub spec fn placed_in(round: [Offer], method: Method) -> Int {
  round.sum(offer => offer.taken.at(method))
}

pub spec fn waiting_after(rounds: [Round], offered: Counts, method: Method) -> Int {
  offered.at(method) - rounds.sum(round => placed_in(round, method))
}

// After the first round, a gateway has no weight if it's full, or has that type out.
pub spec fn weights_after(rounds: [Round], lanes: [Lane], method: Method) -> [Int] {
  range_list(0, lanes.size).map(i => {
    is_passed_over = rounds.size > 0
      and (room_after(rounds, lanes[i].capacity, i) == 0 or lanes[i].types_out.at(method))
    if is_passed_over { 0 } else { lanes[i].weights.at(method) }
  })
}

pub spec fn sent_in(round: [Offer], method: Method) -> [Int] {
  round.map(offer => offer.sent.at(method))
}

// A gateway takes all that it's sent if that fits, and otherwise fills up with the same fraction of
// each type.
pub spec fn is_admitted(taken: Counts, sent: Counts, room: Int) -> Bool {
  opaque
  all_sent = sent.card + sent.bank + sent.wallet
  if all_sent <= room { return taken == sent }
  taken.card + taken.bank + taken.wallet == room
    and every method: Method { is_fair(taken.at(method), room, sent.at(method), all_sent) }
}

// A round divides by weight all that the earlier ones left waiting, and each gateway takes what it
// has room for, of the types that it doesn't have out.
pub spec fn is_next_round(
  round: [Offer],
  earlier: [Round],
  offered: Counts,
  lanes: [Lane],
) -> Bool {
  opaque
  round.size == lanes.size
    and (every method: Method {
      is_apportioned(
        sent_in(round, method),
        waiting_after(earlier, offered, method),
        weights_after(earlier, lanes, method),
      )
    })
    and every i, offer in round {
      is_admitted(
        offer.taken,
        leaving_out(offer.sent, lanes[i].types_out),
        room_after(earlier, lanes[i].capacity, i),
      )
    }
}

pub spec fn go_by_weight(rounds: [Round], offered: Counts, lanes: [Lane]) -> Bool {
  opaque
  every at, round in rounds { is_next_round(round, rounds[..at], offered, lanes) }
}

// What a gateway has received is just what it took in the rounds.
pub spec fn are_filled_by(lanes: [Lane], rounds: [Round]) -> Bool {
  every i, lane in lanes {
    every method: Method { lane.received.at(method) == taken_by(rounds, i, method) }
  }
}
