// After the last round of overflow, whatever is left is sent to the last resort, if there is one.
import ./gateways { Gateway, find_last_resort }
import ./methods { by_method, minus, none_negative, plus, total }
import ./routing { Offer, Routing, admit }

// The last resort's position, what it was sent after the rounds, and how much of that it took.
pub data LastResort { at: Size, offer: Offer }

// It's sent only the types that it can take, so the others don't swamp it or use up its room.
// Returns none if there's no last resort, or nothing was left.
pub fn send_to_last_resort(edit routing: Routing, gateways: [Gateway]) -> LastResort? {
  proved require routing.lanes.size == gateways.size and none_negative(routing.turned_away)
  proved require every lane in routing.lanes { lane.is_sound() }

  left = copy routing.turned_away
  if total(left) == 0 { return none }
  at = try find_last_resort(gateways)

  edit lane = routing.lanes[at]
  sent = by_method(method => {
    can_take = gateways[at].supports(method) and not lane.types_out.at(method)
    if can_take { left.at(method) } else { 0 }
  })

  taken = admit(sent, lane.room())
  lane.received = plus(lane.received, taken)
  routing.turned_away = minus(left, taken)
  LastResort { at, offer: Offer { sent, taken } }
}
