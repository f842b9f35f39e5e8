import ./gateways { Hundredths, Terms }
import ./helpers { card_gateway, card_shares, card_traffic, gateway, shares_of }

// A's price is ₹3 and B's is ₹2. A completes only half of its payments, which lowers its bill but
// not its price.
fn search(goal: Goal, per_minute: Int = 1000, capacity_of_b: Int = 1000) -> Search {
  gateways = [
    gateway("A", 1000, [:card], terms: Terms { success_rate: 50, fee_rate: 0, flat_fee: 3 }),
    gateway("B", capacity_of_b, [:card], terms: Terms {
      success_rate: 100,
      fee_rate: 0,
      flat_fee: 2,
    }),
  ]
  Search { goal, traffic: card_traffic(per_minute), surge: 100, gateways, incidents: [] }
}

fn Search.first_step(self, start: Shares, method: Method, stride: Percent) -> Shares {
  @improve(start, @figures(start), method, stride)
}

fn Search.own_score(self, shares: Shares) -> Score { @score(shares, @figures(shares)) }

test "failing more payments doesn't lower the price" {
  expect search(:cheap).first_step(card_shares([50, 50]), :card, 20) == card_shares([30, 70])
}

test "each goal is scored by what its button says" {
  // Half of the payments would cost ₹3 if they all completed, and half ₹2.
  expect search(:cheap).own_score(card_shares([50, 50])).scaled_price
    == 250 * i128(parts_of_a_paisa)
  expect search(:reliable).own_score(card_shares([50, 50])).minus_worst_case == -500
}

test "a score counts what's turned away in every scenario, and what overflows in normal running" {
  // Of 1,400 payments, 100 find no room in normal running, 1,100 without A, and 400 without B.
  score = search(:cheap, per_minute: 1400, capacity_of_b: 300).own_score(card_shares([50, 50]))
  expect score.turned_away == 1600 and score.normal_overflow == 400
}

test "a standby isn't given up for a lower price" {
  expect search(:cheap).first_step(card_shares([1, 99]), :card, 1) == card_shares([1, 99])
}

test "turning nobody away comes before avoiding overflow" {
  small = search(:cheap, capacity_of_b: 5)
  expect small.first_step(card_shares([100, 0]), :card, 1) == card_shares([99, 1])
}

test "with no traffic, no shares are better than any others" {
  idle = search(each(Goal.cheap, Goal.reliable), per_minute: 0)
  expect idle.first_step(card_shares([10, 90]), :card, 20) == card_shares([10, 90])
}

test "completing nothing isn't counted as cheap" {
  var failing = search(:cheap, per_minute: 1)
  failing.gateways[0].terms.card = Terms { success_rate: 0, fee_rate: 0, flat_fee: each(2, 3) }
  expect failing.own_score(card_shares([0, 100])) < failing.own_score(card_shares([100, 0]))
}

test "the price counts what gateways receive, overflow included, and not what's turned away" {
  // Of 1,400 payments, A receives 1,000 at ₹3 and B 300 at ₹2.
  figures = search(:cheap, per_minute: 1400, capacity_of_b: 300).figures(card_shares([50, 50]))
  expect figures.price == Price { hundredths_of_paise: 36_000_000, received: 1300 }
}

test "equal percentages tie on price, though each gateway's fees round differently" {
  gateways = [("A", 95), ("B", 55)].map(
    ((name, success)) => gateway(name, 999, [:card], terms: Terms {
      success_rate: Hundredths.units(success * 100),
      fee_rate: 1.37,
      flat_fee: 0,
    })
  )

  var traffic = card_traffic(997)
  traffic.card.average_rupees = 33
  tied = Search { goal: :cheap, traffic, surge: 100, gateways, incidents: [] }
  share = each(1..99)
  expect tied.first_step(card_shares([share, 100 - share]), :card, 1)
    == card_shares([share + 1, 99 - share])
}

test "Complete more takes no notice of the price, or of normal running beyond the worst case" {
  // With B down, A completes 500 whatever the shares.
  expect search(:reliable).first_step(card_shares([50, 50]), :card, 20) == card_shares([50, 50])
}

// At 90%, A is sent 50 payments too many.
fn nearly_full() -> Search {
  gateways = [
    card_gateway("A", 8950, 1), card_gateway("B", 10_000, 10), card_gateway("C", 10_000, 10),
  ]
  Search { goal: :cheap, traffic: card_traffic(10_000), surge: 100, gateways, incidents: [] }
}

test "overflow is still avoided where the price stays below the one that the search began with" {
  start = nearly_full().figures(card_shares([50, 25, 25]))
  expect nearly_full().improve(card_shares([90, 5, 5]), start, :card, 1).card[0].percent == 89
}

test "having turned fewer away is no excuse for raising the price to avoid overflow" {
  start = nearly_full().figures(card_shares([90, 10, 0]))
  safe = card_shares([90, 9, 1])
  expect start.turned_away == 1050 and nearly_full().figures(safe).turned_away == 0
  expect nearly_full().improve(safe, start, :card, 1) == safe
}

test "the price isn't raised even by less than a hundredth of a paisa" {
  // Here 90% sends A one payment too many, and 89% costs 99 paise more in all.
  gateways = [
    card_gateway("B", 10_000, 1.01), card_gateway("C", 10_000, 1.01), card_gateway("A", 8999, 1),
  ]
  close = Search { goal: :cheap, traffic: card_traffic(9999), surge: 100, gateways, incidents: [] }
  (start, dearer) = (card_shares([5, 5, 90]), card_shares([6, 5, 89]))
  rise = close.own_score(dearer).scaled_price - close.own_score(start).scaled_price
  expect 0 < rise < parts_of_a_paisa / 100 and close.own_score(dearer).normal_overflow == 0
  expect close.own_score(dearer).turned_away == close.own_score(start).turned_away
  expect close.own_score(start).normal_overflow == 1 and close.first_step(start, :card, 1) == start
}

type FlatPaise = Int where 0 <= it <= 5000
type Whole = Int where 0 <= it <= 100

// One gateway's terms for one type.
data Deal { fee: FlatPaise, success: Whole }

fn Deal.terms(self) -> Terms {
  Terms {
    success_rate: Hundredths.units(@success * 100),
    fee_rate: 0,
    flat_fee: Hundredths.units(@fee),
  }
}

// Either gateway has room for everything, and both begin with a share of each type.
test "a type moves to the gateway that charges less, and at equal fees to the more reliable" (
  card: [Deal; 2],
  bank: [Deal; 2],
  has_equal_card_fees: Bool,
) {
  var cards = card
  if has_equal_card_fees { cards[1].fee = cards[0].fee }

  var gateways = [gateway("A", 100_000, []), gateway("B", 100_000, [])]
  for i, edit it in gateways {
    (it.terms.card, it.terms.bank) = (cards[i].terms(), bank[i].terms())
  }

  var traffic = card_traffic(40_000)
  traffic.bank.per_minute = 60_000
  roomy = Search { goal: :cheap, traffic, surge: 100, gateways, incidents: [] }
  start = Shares { ..card_shares([50, 50]), bank: shares_of([50, 50]) }
  for (method, deals) in [(Method.card, cards), (Method.bank, bank)] {
    ranks = deals.map(deal => (Int(deal.fee), -deal.success))
    share_of_a = if ranks[0] < ranks[1] { 70 } else if ranks[0] > ranks[1] { 30 } else { 50 }
    expect roomy.first_step(start, method, 20).at(method)
      == shares_of([share_of_a, 100 - share_of_a])
  }
}
