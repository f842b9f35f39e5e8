fn cards(count: Int) -> Counts { Counts { ..no_payments, card: count } }

fn card_lane(capacity: Int, weight: Int) -> Lane { Lane { capacity, weights: cards(weight) } }

fn loads(routing: Routing) -> List<Int> { routing.lanes.map(lane => total(lane.received)) }

test "with room to spare, each gateway gets its share" {
  routing = route(cards(1000), [card_lane(900, 70), card_lane(900, 30)])
  expect loads(routing) == [700, 300]
  expect routing.spills.is_empty() and routing.turned_away == no_payments
}

test "overflow spills by weight, and can overload another gateway in turn" {
  routing = route(cards(1000), [card_lane(0, 50), card_lane(450, 30), card_lane(900, 20)])
  expect routing.spills.size == 2
  expect routing.spills[0].map(offer => offer.sent.card) == [0, 300, 200]
  expect routing.spills[0].map(offer => offer.refused()) == [0, 150, 0]
  expect routing.spills[1].map(offer => offer.sent.card) == [0, 0, 150]
  expect loads(routing) == [0, 450, 550]
}

test "a gateway with no share gets no overflow" {
  routing = route(cards(1000), [card_lane(600, 100), card_lane(900, 0)])
  expect loads(routing) == [600, 0] and routing.turned_away == cards(400)
}

test "the payment types share one capacity, in proportion" {
  lane = Lane { capacity: 500, weights: Counts { card: 100, bank: 100, wallet: 100 } }
  routing = route(Counts { card: 600, bank: 300, wallet: 100 }, [lane])
  expect routing.lanes[0].received == Counts { card: 300, bank: 150, wallet: 50 }
}

const cards_out = Methods { ..no_methods, card: true }

test "a type that's out overflows, and later rounds skip its gateway for it" {
  lanes = [
    Lane { ..card_lane(900, 50), types_out: cards_out },
    card_lane(450, 30),
    card_lane(900, 20),
  ]
  routing = route(cards(1000), lanes)
  expect routing.first_round.map(offer => offer.refused()) == [500, 0, 0]
  expect routing.spills.map(round => round.map(offer => offer.sent.card))
    == [[0, 300, 200], [0, 0, 150]]
  expect loads(routing) == [0, 450, 550]
}

test "a type that's out takes no room from the others" {
  lane = Lane {
    capacity: 200,
    weights: Counts { card: 100, bank: 100, wallet: 100 },
    types_out: cards_out,
  }

  routing = route(Counts { card: 600, bank: 300, wallet: 100 }, [lane])
  expect routing.lanes[0].received == Counts { card: 0, bank: 150, wallet: 50 }
}

test "with no gateways, everything is turned away" {
  expect route(cards(5), []).turned_away == cards(5)
}

data Draw { capacity: u8, weights: [u8; 3], is_out: [Bool; 3] = [false; 3] }

// Each of at most five rounds rounds twice, once to divide and once to admit.
const max_rounding = 10.0

// The same routing in real numbers. Rounding may decide whether a gateway is just full or not
// quite, so in that one case it goes by what the gateway took in `whole_rounds`.
fn model(offered: [u8; 3], draws: [Draw], whole_rounds: [Round]) -> List<[F64; 3]> {
  var waiting = offered.map(count => F64(count) * 1000.0)
  var received = List.filled(draws.size, [0.0; 3])
  for round in 0..=draws.size {
    rooms = List.filled_by(draws.size, i => F64(draws[i].capacity) * 1000.0 - received[i].sum())
    open = List.filled_by(draws.size, i => i).filter(i => {
      taken = whole_rounds[..min(round, whole_rounds.size)].sum(offers => total(offers[i].taken))
      whole_room = F64(Int(draws[i].capacity) * 1000 - taken)
      is_tie = max(rooms[i], whole_room) <= max_rounding
      round == 0 or (if is_tie { whole_room } else { rooms[i] }) > 0.001
    })

    pool = copy waiting
    for i in open {
      sent = List.filled_by(3, m => {
        sharing = open.filter(other => round == 0 or not draws[other].is_out[m])
        whole = sharing.sum(other => Int(draws[other].weights[m]))
        if whole == 0 or draws[i].is_out[m] { return 0.0 }
        pool[m] * F64(draws[i].weights[m]) / F64(whole)
      })

      fraction = if sent.sum() > max(rooms[i], 0.0) { rooms[i] / sent.sum() } else { 1.0 }
      for m in 0..3 {
        received[i][m] += sent[m] * fraction
        waiting[m] -= sent[m] * fraction
      }
    }
  }

  received
}

fn expect_match(offered: [u8; 3], draws: [Draw]) {
  lanes = draws.map(draw => Lane {
    capacity: Int(draw.capacity) * 1000,
    weights: by_method(method => Int(draw.weights[Int(method)])),
    types_out: by_method(method => draw.is_out[Int(method)]),
  })

  routing = route(by_method(method => Int(offered[Int(method)]) * 1000), lanes)
  expect routing.spills.size <= draws.size

  for i, exact in model(offered, draws, [routing.first_round] + routing.spills) {
    for method in Method.all {
      expect (F64(routing.lanes[i].received.at(method)) - exact[Int(method)]).abs() <= max_rounding
    }
  }
}

test "routing matches a model in real numbers" (offered: [u8; 3], draws: [Draw; 4]) {
  expect_match(offered, draws)
  expect_match(offered, draws.map(draw => Draw { ..draw, is_out: [false; 3] }))
}

test "a gateway that rounding leaves two payments short of full is sent overflow" {
  expect_match(
    [4, 4, 4],
    [
      Draw { capacity: 4, weights: [1, 10, 1] },
      Draw { capacity: 2, weights: [1, 1, 1] },
      Draw { capacity: 0, weights: [4, 4, 4] },
    ],
  )
}

test "room for one more payment at one gateway can change what another fills up with" {
  (capacity, turned_away) = each((250, 333), (251, 285))
  lanes = [
    Lane { capacity: 0, weights: Counts { card: 50, bank: 50, wallet: 0 } },
    Lane { capacity, weights: Counts { card: 25, bank: 0, wallet: 0 } },
    Lane { capacity: 1000, weights: Counts { card: 20, bank: 50, wallet: 0 } },
    Lane { capacity: 1000, weights: Counts { card: 5, bank: 0, wallet: 0 } },
  ]

  // The third has room for 300 of the overflow. It's sent 500 bank payments, which have nowhere
  // else to go, along with 400 cards if the second is full, or else 200.
  routing = route(Counts { card: 1000, bank: 1000, wallet: 0 }, lanes)
  expect routing.turned_away == Counts { ..no_payments, bank: turned_away }
}
