import ./faults { no_fault, only_down }
import ./gateways { Terms }
import ./helpers { abc_gateways, abc_shares, abc_traffic, gateway, impaired, shares_of }
import ./outcome { Totals }
import ./setups { Draw, Setup }
import ./traffic { Demand }

// A takes cards and bank, B takes cards, and C takes bank. Nobody takes wallets.
fn played(down: Size?, surge: Surge = 100) -> Outcome {
  gateways = [
    gateway("A", 1000, [:card, :bank], terms: Terms { success_rate: 90, fee_rate: 2, flat_fee: 0 }),
    gateway("B", 700, [:card], terms: Terms { success_rate: 80, fee_rate: 1, flat_fee: 1 }),
    gateway("C", 900, [:bank], terms: Terms { success_rate: 50, fee_rate: 0, flat_fee: 3 }),
  ]
  shares = Shares {
    card: shares_of([60, 40, 0], locked: [0]),
    bank: shares_of([50, 0, 50], locked: [0]),
    wallet: shares_of([0, 0, 0]),
  }

  traffic = Traffic {
    card: Demand { per_minute: 1000, average_rupees: 500 },
    bank: Demand { per_minute: 400, average_rupees: 100 },
    wallet: Demand { per_minute: 30, average_rupees: 50 },
  }

  Setup { traffic, surge, gateways, shares, faults: only_down(down, gateways) }.played()
}

test "in normal running, only a type that nobody supports is turned away" {
  // A completes 540 cards at ₹10 and 180 bank at ₹2, B 320 at ₹6, and C 100 at ₹3.
  expect played(none).totals()
    == Totals { completed: 1140, failed: 260, turned_away: 30, cost: 798_000 }
  expect played(none).swamped_count() == 0
}

test "a gateway that's down gets nothing, though its shares are locked" {
  outcome = played(0)
  expect all_types(outcome.work[0]) == Tally {}

  // B completes 560 of its 700 at ₹6, and C 200 of its 400 at ₹3.
  expect outcome.totals() == Totals { completed: 760, failed: 340, turned_away: 330, cost: 396_000 }
  expect [0, 1, 2].map(i => outcome.spilled_in(i)) == [0, 300, 200]
  expect [0, 1, 2].map(i => outcome.refused(i)) == [800, 300, 0]
  expect [0, 1, 2].map(i => outcome.is_swamped(i)) == [false, true, false]
}

test "a gateway that's exactly full isn't swamped, if none of its types overflows" {
  outcome = played(none, surge: 125)
  expect all_types(outcome.work[0]).received() == 1000 and not outcome.is_swamped(0)
  expect played(none, surge: 130).is_swamped(0)
}

// A's card share is locked, which changes nothing.
fn played_with(faults: [Fault; 3], gateways: List<Gateway> = abc_gateways()) -> Outcome {
  var shares = abc_shares()
  shares.card[0].is_locked = true
  Setup { traffic: abc_traffic(), gateways, shares, faults }.played()
}

// Each gateway's card and bank payments.
fn Outcome.loads(self) -> List<(Int, Int)> {
  @work.map(it => (it.card.received(), it.bank.received()))
}

fn Outcome.swamped(self) -> List<Bool> { List.filled_by(@work.size, i => @is_swamped(i)) }

test "a gateway with less capacity is swamped at what it has left" {
  outcome = played_with([impaired(keeps: 50), no_fault, no_fault])
  expect outcome.loads() == [(2400, 1600), (2160, 1440), (1440, 960)]
  expect outcome.swamped() == [true, false, false]
  expect outcome.totals()
    == Totals { completed: 9000, failed: 1000, turned_away: 0, cost: 1_656_000 }
}

test "the capacity that's left is rounded down, even to nothing" {
  (capacity, left) = each((199, 1), (99, 0))
  var gateways = abc_gateways()
  gateways[0].capacity = capacity
  outcome = played_with([impaired(keeps: 1), no_fault, no_fault], gateways: gateways)
  expect all_types(outcome.work[0]).received() == left and outcome.is_swamped(0)
}

test "a type that's out overflows, and doesn't swamp its gateway" {
  outcome = played_with([impaired(out: [:card]), no_fault, no_fault])
  expect outcome.loads() == [(0, 2000), (3600, 1200), (2400, 800)]
  expect outcome.swamped_count() == 0 and outcome.totals().cost == 1_908_000

  worse = played_with([impaired(out: [:card]), impaired(keeps: 60), no_fault])
  expect worse.loads() == [(0, 2000), (2400, 1200), (3600, 800)]
  expect worse.swamped() == [false, true, false] and worse.totals().cost == 2_016_000
}

test "nor is a gateway that's exactly full swamped by the overflow of a type that it has out" {
  outcome = played_with([impaired(keeps: 25, out: [:card]), no_fault, no_fault])
  expect outcome.lanes[0].room() == 0 and not outcome.is_swamped(0)
}

test "a gateway with lower success is sent just as much" {
  (points, completed, cost) = each((40, 7000, 1_330_000), (95, 4500, 1_080_000))
  outcome = played_with([impaired(falls: points), no_fault, no_fault])
  expect outcome.loads() == [(3000, 2000), (1800, 1200), (1200, 800)]
  expect outcome.totals() == Totals { completed, failed: 10_000 - completed, turned_away: 0, cost }
}

test "two gateways can be down together" {
  expect played_with([:down, :down, no_fault]).totals()
    == Totals { completed: 5400, failed: 600, turned_away: 4000, cost: 1_620_000 }
}

test "a type is turned away though the gateways that have it out have room" {
  outcome = played_with([impaired(out: [:card]), impaired(out: [:card]), impaired(keeps: 50)])
  expect outcome.loads() == [(0, 2000), (0, 1200), (2200, 800)]
  expect outcome.turned_away.card == 3800 and outcome.totals().completed == 5580
}

// Each gateway in turn is given more room than it could use, to see what it would then take.
fn expect_swamped_just_if_short(setup: Setup) {
  outcome = setup.played()
  for at, it in setup.gateways {
    var roomy = copy setup, percent_kept = 100
    roomy.gateways[at].capacity = 10_000_000
    if edit roomy.faults[at] is :up(impairment) {
      percent_kept = impairment.capacity_percent.take() else 100
    }

    would_take = all_types(roomy.played().work[at]).received()
    expect outcome.is_swamped(at) == (would_take * 100 > it.capacity * percent_kept)
  }
}

test "a gateway is swamped just if it would have taken more, given the capacity" (draw: Draw) {
  setup = Draw { ..draw, last_resort: none }.setup()
  for down in [none, some(0), some(1), some(2), some(3)] {
    expect_swamped_just_if_short(Setup { ..setup, faults: only_down(down, setup.gateways) })
  }
}

test "in an incident too, a gateway is swamped just if it would have taken more" (draw: Draw) {
  expect_swamped_just_if_short(Draw { ..draw, last_resort: none }.setup())
}

test "with a last resort too, a gateway is swamped just if it would have taken more" (draw: Draw) {
  for at in 0..4 {
    expect_swamped_just_if_short(Draw { ..draw, last_resort: at }.setup())
  }
}
