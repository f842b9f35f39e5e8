// After the last round of overflow, whatever is left is sent to the last resort, if there is one.
import ./gateways { Gateway, find_last_resort }
import ./methods { Counts, Method, by_method, minus, no_payments, none_negative, plus, total }
import ./routing { Lane, Offer, Round, Routing, admit }

// The last resort's position, what it was sent after the rounds, and how much of that it took.
pub data LastResort { at: Size, offer: Offer }

// A round in which no other gateway is sent anything.
pub fn LastResort.as_round(self, gateway_count: Size) -> Round {
  var round = List.filled(gateway_count, Offer { sent: no_payments, taken: no_payments })
  round[@at] = @offer
  round
}

// It's sent only the types that it can take, so the others don't swamp it or use up its room.
// Returns none if there's no last resort, or nothing was left.
pub fn send_to_last_resort(edit routing: Routing, gateways: [Gateway]) -> LastResort? {
  proved require routing.lanes.size == gateways.size and none_negative(routing.turned_away)
  proved require every lane in routing.lanes { lane.is_sound() }
  claim routing.first_round == old routing.first_round and routing.spills == old routing.spills
  claim follows_catch(routing.lanes, routing.turned_away, old routing, result, gateways)

  left = copy routing.turned_away
  if total(left) == 0 { return none }
  at = try find_last_resort(gateways)

  edit lane = routing.lanes[at]
  sent = by_method(method => {
    can_take = gateways[at].supports(method) and not lane.types_out.at(method)
    if can_take { left.at(method) } else { 0 }
  })

  taken = admit(sent, lane.room())
  lane.received = plus(lane.received, taken)
  routing.turned_away = minus(left, taken)
  LastResort { at, offer: Offer { sent, taken } }
}

// What the last resort took has moved to its lane from those turned away, and nothing else has
// moved.
pub spec fn follows_catch(
  lanes: [Lane],
  turned_away: Counts,
  rounds: Routing,
  last_resort: LastResort?,
  gateways: [Gateway],
) -> Bool {
  LastResort { at, offer } =
    last_resort else return lanes == rounds.lanes and turned_away == rounds.turned_away
  (was, now) = (rounds.lanes[at], lanes[at])
  gateways[at].is_last_resort
    and total(rounds.turned_away) > 0
    and lanes == rounds.lanes.with_item_at(at, Lane { ..was, received: now.received })
    and every method: Method {
      taken = offer.taken.at(method)
      0 <= taken <= rounds.turned_away.at(method)
        and now.received.at(method) == was.received.at(method) + taken
        and turned_away.at(method) == rounds.turned_away.at(method) - taken
    }
}
