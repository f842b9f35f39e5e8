fn cards(count: Int) -> Counts { Counts { ..no_payments, card: count } }

fn card_lane(capacity: Int, weight: Int) -> Lane { Lane { capacity, weights: cards(weight) } }

fn loads(routing: Routing) -> List<Int> { routing.lanes.map(lane => total(lane.received)) }

test "with room to spare, each gateway gets its share" {
  routing = route(cards(1000), [card_lane(900, 70), card_lane(900, 30)])
  expect loads(routing) == [700, 300]
  expect routing.spills.is_empty() and routing.turned_away == no_payments
}

test "overflow spills by weight, and can overload another gateway in turn" {
  routing = route(cards(1000), [card_lane(0, 50), card_lane(450, 30), card_lane(900, 20)])
  expect routing.spills.size == 2
  expect routing.spills[0].map(offer => offer.sent.card) == [0, 300, 200]
  expect routing.spills[0].map(offer => offer.refused()) == [0, 150, 0]
  expect routing.spills[1].map(offer => offer.sent.card) == [0, 0, 150]
  expect loads(routing) == [0, 450, 550]
}

test "a gateway with no share gets no overflow" {
  routing = route(cards(1000), [card_lane(600, 100), card_lane(900, 0)])
  expect loads(routing) == [600, 0] and routing.turned_away == cards(400)
}

test "the payment types share one capacity, in proportion" {
  lane = Lane { capacity: 500, weights: Counts { card: 100, bank: 100, wallet: 100 } }
  routing = route(Counts { card: 600, bank: 300, wallet: 100 }, [lane])
  expect routing.lanes[0].received == Counts { card: 300, bank: 150, wallet: 50 }
}

test "with no gateways, everything is turned away" {
  expect route(cards(5), []).turned_away == cards(5)
}

data Draw { capacity: u8, weights: [u8; 3] }

// The same routing in real numbers, with no rounding to get wrong.
fn model(offered: [u8; 3], draws: [Draw]) -> List<[F64; 3]> {
  var waiting = offered.map(count => F64(count) * 1000.0)
  var received = List.filled(draws.size, [0.0; 3])
  for round in 0..=draws.size {
    rooms = List.filled_by(draws.size, i => F64(draws[i].capacity) * 1000.0 - received[i].sum())
    open = List.filled_by(draws.size, i => i).filter(i => round == 0 or rooms[i] > 0.001)
    pool = copy waiting
    for i in open {
      sent = List.filled_by(3, m => {
        whole = open.sum(other => Int(draws[other].weights[m]))
        if whole == 0 { 0.0 } else { pool[m] * F64(draws[i].weights[m]) / F64(whole) }
      })

      fraction = if sent.sum() > max(rooms[i], 0.0) { rooms[i] / sent.sum() } else { 1.0 }
      for m in 0..3 {
        received[i][m] += sent[m] * fraction
        waiting[m] -= sent[m] * fraction
      }
    }
  }

  received
}

test "routing matches a model in real numbers" (offered: [u8; 3], draws: [Draw; 4]) {
  lanes = draws.map(draw => Lane {
    capacity: Int(draw.capacity) * 1000,
    weights: by_method(method => Int(draw.weights[Int(method)])),
  })

  routing = route(by_method(method => Int(offered[Int(method)]) * 1000), lanes)
  expect routing.spills.size <= draws.size

  // Each of at most five rounds rounds twice, once to divide and once to admit.
  for i, exact in model(offered, draws) {
    for method in Method.all {
      expect (F64(routing.lanes[i].received.at(method)) - exact[Int(method)]).abs() <= 10.0
    }
  }
}
