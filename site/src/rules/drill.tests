import ./gateways { Terms }
import ./helpers {
  abc_gateways, abc_shares, abc_traffic, card_shares, card_traffic, card_trouble, flaky, same_bank,
  throttled, gateway, perfect, shares_of,
}
import ./methods { ByMethod }

fn pair() -> List<Gateway> { [gateway("A", 1300, [:card]), gateway("B", 2500, [:card])] }

test "each gateway is knocked out in turn" {
  drill = run_drill(card_traffic(2000), 100, pair(), [], card_shares([50, 50]))
  expect [Scenario.normal, :outage(0), :outage(1)].map(it => drill.scenario(it).totals().completed)
    == [2000, 2000, 1300]
  expect drill.turned_away() == 700 and drill.fewest_completed() == 1300
}

test "headroom is the heaviest traffic that every scenario can carry" {
  expect headroom(card_traffic(1000), pair(), [], card_shares([50, 50])) == 130
  expect headroom(card_traffic(1001), pair(), [], card_shares([50, 50])) == 125
  expect headroom(card_traffic(0), pair(), [], card_shares([50, 50])) == max_surge
  expect headroom(card_traffic(1000), pair(), [], card_shares([0, 100])) is none
}

test "normal running is the worst case if every outage improves on it" {
  // Nine tenths of each type go to the gateway that fails half of them.
  poor = Terms { ..perfect, success_rate: 50 }
  gateways = [
    Gateway {
      name: "A",
      capacity: 2000,
      terms: ByMethod { card: poor, bank: perfect, wallet: none },
    },
    Gateway {
      name: "B",
      capacity: 2000,
      terms: ByMethod { card: perfect, bank: poor, wallet: none },
    },
  ]
  shares = Shares { ..card_shares([90, 10]), bank: shares_of([10, 90]) }
  var traffic = card_traffic(1000)
  traffic.bank.per_minute = 1000

  drill = run_drill(traffic, 100, gateways, [], shares)
  expect drill.outages.map(outage => outage.totals().completed) == [1500, 1500]
  expect drill.fewest_completed() == 1100
}

// What's turned away in all, the worst case, and how far it holds.
fn figures_with(incidents: [Incident]) -> (Int, Int, Surge?) {
  drill = run_drill(abc_traffic(), 100, abc_gateways(), incidents, abc_shares())
  (
    drill.turned_away(),
    drill.fewest_completed(),
    headroom(abc_traffic(), abc_gateways(), incidents, abc_shares()),
  )
}

test "an incident that must be survived counts as an outage does" {
  expect figures_with([]) == (0, 9000, some(120))
  expect figures_with([flaky()]) == (0, 7000, some(120))
  expect figures_with([same_bank()]) == (4000, 5400, some(60))
  expect figures_with([card_trouble()]) == (3800, 5580, none)
  expect figures_with([card_trouble(), throttled(), same_bank()]) == (7800, 5400, none)
}

test "one that needn't be survived counts for nothing" {
  expect figures_with([same_bank(must_survive: false)]) == figures_with([])
  expect figures_with([same_bank(must_survive: false), flaky()]) == figures_with([flaky()])
}
