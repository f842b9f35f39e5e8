import ./drill { run_drill }
import ./gateways { Terms }
import ./helpers { card_traffic, gateway, shares_of }
import ./shares { Share }
import ./traffic { Demand }

// A takes cards and bank, B takes cards, and C takes bank. Nobody takes wallets.
fn played(down: Size?, surge: Surge = 100) -> Outcome {
  gateways = [
    gateway("A", 1000, [:card, :bank], terms: Terms { success_rate: 90, fee_rate: 2, flat_fee: 0 }),
    gateway("B", 700, [:card], terms: Terms { success_rate: 80, fee_rate: 1, flat_fee: 1 }),
    gateway("C", 900, [:bank], terms: Terms { success_rate: 50, fee_rate: 0, flat_fee: 3 }),
  ]
  shares = Shares {
    card: shares_of([60, 40, 0], locked: [0]),
    bank: shares_of([50, 0, 50], locked: [0]),
    wallet: shares_of([0, 0, 0]),
  }

  traffic = Traffic {
    card: Demand { per_minute: 1000, average_rupees: 500 },
    bank: Demand { per_minute: 400, average_rupees: 100 },
    wallet: Demand { per_minute: 30, average_rupees: 50 },
  }

  if not all_fit(shares, gateways) { panic("the test's shares don't fit") }
  play(traffic, surge, gateways, shares, down)
}

test "in normal running, only a type that nobody supports is turned away" {
  // A completes 540 cards at ₹10 and 180 bank at ₹2, B 320 at ₹6, and C 100 at ₹3.
  expect played(none).totals()
    == Totals { completed: 1140, failed: 260, turned_away: 30, cost: 798_000 }
  expect played(none).swamped_count() == 0
}

test "a gateway that's down gets nothing, though its shares are locked" {
  outcome = played(0)
  expect all_types(outcome.work[0]) == Tally {}

  // B completes 560 of its 700 at ₹6, and C 200 of its 400 at ₹3.
  expect outcome.totals() == Totals { completed: 760, failed: 340, turned_away: 330, cost: 396_000 }
  expect [0, 1, 2].map(i => outcome.spilled_in(i)) == [0, 300, 200]
  expect [0, 1, 2].map(i => outcome.refused(i)) == [800, 300, 0]
  expect [0, 1, 2].map(i => outcome.is_swamped(i)) == [false, true, false]
}

test "a gateway that's exactly full isn't swamped, if none of its types overflows" {
  outcome = played(none, surge: 125)
  expect all_types(outcome.work[0]).received() == 1000 and not outcome.is_swamped(0)
  expect played(none, surge: 130).is_swamped(0)
}

// Round figures, so that a gateway is often exactly full.
type Lakhs = Int where 0 <= it <= 10

fn in_tens(cuts: [Lakhs; 2]) -> List<Share> {
  (low, high) = (min(cuts[0], cuts[1]) * 10, max(cuts[0], cuts[1]) * 10)
  shares_of([low, high - low, 100 - high])
}

test "a gateway is swamped just if it would have taken more, given the capacity" (
  capacities: [Lakhs; 3],
  card: [Lakhs; 2],
  bank: [Lakhs; 2],
  has_bank: Bool,
) {
  gateways = List.filled_by(3, i => gateway("G{i}", capacities[i] * 100_000, [:card, :bank]))
  shares = Shares { card: in_tens(card), bank: in_tens(bank), wallet: shares_of([0, 0, 0]) }
  var traffic = card_traffic(1_000_000)
  if has_bank { traffic.bank = traffic.card }

  drill = run_drill(traffic, 100, gateways, shares)
  for at in 0..3 {
    var roomy = copy gateways
    roomy[at].capacity = 10_000_000
    roomy_drill = run_drill(traffic, 100, roomy, shares)
    for down in [none, some(0), some(1), some(2)] {
      would_take = all_types(roomy_drill.scenario(down).work[at]).received()
      expect drill.scenario(down).is_swamped(at) == (would_take > gateways[at].capacity)
    }
  }
}
