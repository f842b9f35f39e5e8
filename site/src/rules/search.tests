import ./gateways { Terms }
import ./helpers { card_shares, card_traffic, gateway }

// For 100 payments, A charges ₹150 and B ₹200. But A completes only half of them, so a completed
// payment costs ₹3 there, and ₹2 at B.
fn search(goal: Goal, per_minute: Int = 1000, capacity_of_b: Int = 1000) -> Search {
  gateways = [
    gateway("A", 1000, [:card], terms: Terms { success_rate: 50, fee_rate: 0, flat_fee: 3 }),
    gateway("B", capacity_of_b, [:card], terms: Terms {
      success_rate: 100,
      fee_rate: 0,
      flat_fee: 2,
    }),
  ]
  Search { goal, traffic: card_traffic(per_minute), surge: 100, gateways }
}

test "lower fees aren't won by failing more payments" {
  expect search(:cheap).improve(card_shares([50, 50]), :card, 20) == card_shares([30, 70])
}

test "each goal is scored by what its button says" {
  // 750 payments complete for ₹1,750, which is 23,333 hundredths of a paisa each.
  expect search(:cheap).score(card_shares([50, 50])).shortfall == 23_333
  expect search(:reliable).score(card_shares([50, 50])).shortfall == -500
}

test "a score counts what's turned away in every scenario, and what overflows in normal running" {
  // Of 1,400 payments, 100 find no room in normal running, 1,100 without A, and 400 without B.
  score = search(:cheap, per_minute: 1400, capacity_of_b: 300).score(card_shares([50, 50]))
  expect score.turned_away == 1600 and score.normal_overflow == 400
}

test "a standby isn't given up for lower fees" {
  expect search(:cheap).improve(card_shares([1, 99]), :card, 1) == card_shares([1, 99])
}

test "turning nobody away comes before avoiding overflow" {
  small = search(:cheap, capacity_of_b: 5)
  expect small.improve(card_shares([100, 0]), :card, 1) == card_shares([99, 1])
}

test "with no traffic, no shares are better than any others" {
  idle = search(each(Goal.cheap, Goal.reliable), per_minute: 0)
  expect idle.improve(card_shares([10, 90]), :card, 20) == card_shares([10, 90])
}

test "completing nothing isn't counted as cheap" {
  var failing = search(:cheap, per_minute: 1)
  failing.gateways[0].terms.card = Terms { success_rate: 0, fee_rate: 0, flat_fee: 0 }
  expect failing.score(card_shares([0, 100])) < failing.score(card_shares([100, 0]))
}
