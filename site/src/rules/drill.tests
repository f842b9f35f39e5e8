import ./gateways { Terms }
import ./helpers { card_shares, card_traffic, gateway, perfect, shares_of }
import ./methods { ByMethod }

fn pair() -> List<Gateway> { [gateway("A", 1300, [:card]), gateway("B", 2500, [:card])] }

test "each gateway is knocked out in turn" {
  drill = run_drill(card_traffic(2000), 100, pair(), card_shares([50, 50]))
  expect [none, some(0), some(1)].map(down => drill.scenario(down).totals().completed)
    == [2000, 2000, 1300]
  expect drill.turned_away() == 700 and drill.fewest_completed() == 1300
}

test "headroom is the heaviest traffic that every scenario can carry" {
  expect headroom(card_traffic(1000), pair(), card_shares([50, 50])) == 130
  expect headroom(card_traffic(1001), pair(), card_shares([50, 50])) == 125
  expect headroom(card_traffic(0), pair(), card_shares([50, 50])) == max_surge
  expect headroom(card_traffic(1000), pair(), card_shares([0, 100])) is none
}

test "normal running is the worst case if every outage improves on it" {
  // Nine tenths of each type go to the gateway that fails half of them.
  poor = Terms { ..perfect, success_rate: 50 }
  gateways = [
    Gateway {
      name: "A",
      capacity: 2000,
      terms: ByMethod { card: poor, bank: perfect, wallet: none },
    },
    Gateway {
      name: "B",
      capacity: 2000,
      terms: ByMethod { card: perfect, bank: poor, wallet: none },
    },
  ]
  shares = Shares { ..card_shares([90, 10]), bank: shares_of([10, 90]) }
  var traffic = card_traffic(1000)
  traffic.bank.per_minute = 1000

  drill = run_drill(traffic, 100, gateways, shares)
  expect drill.outages.map(outage => outage.totals().completed) == [1500, 1500]
  expect drill.fewest_completed() == 1100
}
