import ./faults { Fault, no_fault }
import ./gateways { Terms, without_last_resort }
import ./helpers {
  card_shares, card_traffic, gateway, impaired, shares_of, standby_plan, with_last_resort,
}
import ./methods { Counts, Method, no_payments }
import ./outcome { Outcome, Totals, all_types }
import ./play { play }
import ./shares { Share, Shares, all_fit }

// With A down at 150%, B and C are full, and 1,800 card and 1,200 bank payments are left for D.
fn without_a(at_d: Fault, types: List<Method> = [:card, :bank]) -> Outcome {
  var plan = with_last_resort(standby_plan(), "D")
  terms = plan.gateways[3].terms.card else panic("D takes cards")
  d = Gateway { ..gateway("D", 10_000, types, terms: terms), is_last_resort: true }
  plan.change_gateways(:update(3, d))
  faults = [Fault.down, no_fault, no_fault, at_d, no_fault]
  if plan.gateways.size != 5 { panic("the test's faults don't fit") }
  play(plan.traffic, 150, plan.gateways, plan.splits[0].saved, faults)
}

fn received(outcome: Outcome, at: Size) -> Counts {
  by_method(method => outcome.work[at].at(method).received())
}

fn loads(outcome: Outcome) -> List<Int> { outcome.work.map(work => all_types(work).received()) }

fn counts(card: Int, bank: Int) -> Counts { Counts { card, bank, wallet: 0 } }

test "the last resort takes what's left though it has no share, and another at 0% gets nothing" {
  outcome = without_a(no_fault)
  expect loads(outcome) == [0, 6000, 6000, 3000, 0] and received(outcome, 3) == counts(1800, 1200)
  expect outcome.totals()
    == Totals { completed: 13_500, failed: 1500, turned_away: 0, cost: 4_050_000 }
  expect outcome.spilled_in(3) == 3000 and not outcome.is_swamped(3)
}

test "it's held to its faults, and is swamped only for want of room" {
  (fault, taken, is_swamped) = each(
    (Fault.down, counts(0, 0), false),
    (impaired(keeps: 10), counts(600, 400), true),
    (impaired(keeps: 30), counts(1800, 1200), false),
    (impaired(out: [:card]), counts(0, 1200), false),
    (impaired(keeps: 10, out: [:card]), counts(0, 1000), true),
    (impaired(falls: 90), counts(1800, 1200), false),
  )
  outcome = without_a(fault)
  expect received(outcome, 3) == taken and outcome.turned_away == minus(counts(1800, 1200), taken)
  expect outcome.is_swamped(3) == is_swamped
}

test "a type that it doesn't support is turned away, and takes none of its room" {
  outcome = without_a(impaired(keeps: 12), types: [:bank])
  expect received(outcome, 3) == counts(0, 1200) and outcome.turned_away == counts(1800, 0)
  expect not outcome.is_swamped(3)
}

test "a gateway that was exactly full is still swamped when the last resort catches the rest" {
  gateways = [
    gateway("A", 100, [:card]),
    gateway("B", 50, [:card]),
    Gateway { ..gateway("C", 50, [:card]), is_last_resort: true },
  ]
  shares = card_shares([50, 50, 0])
  if not all_fit(shares, gateways) { panic("the test's shares don't fit") }
  outcome = play(card_traffic(100), 100, gateways, shares, [:down, no_fault, no_fault])
  expect loads(outcome) == [0, 50, 50] and outcome.is_swamped(1) and not outcome.is_swamped(2)
}

// Round figures, so that a gateway is often exactly full.
type Tenths = Int where 0 <= it <= 10
type Position = Int where 0 <= it <= 2

data Draw {
  capacities: [Tenths; 3],
  card: [Tenths; 2],
  bank: [Tenths; 2],
  faults: [Fault; 3],
  at: Position,
}

fn in_tens(cuts: [Tenths; 2]) -> List<Share> {
  (low, high) = (min(cuts[0], cuts[1]) * 10, max(cuts[0], cuts[1]) * 10)
  shares_of([low, high - low, 100 - high])
}

fn Draw.gateways(self) -> List<Gateway> {
  List.filled_by(3, i => {
    terms = Terms { success_rate: 90, fee_rate: 1, flat_fee: 2 }
    Gateway {
      ..gateway("G{i}", @capacities[i] * 100_000, [:card, :bank], terms: terms),
      is_last_resort: i == @at,
    }
  })
}

// Nobody supports the wallets.
fn Draw.played(self, gateways: [Gateway], wallets: Tenths = 0) -> Outcome {
  shares = Shares { card: in_tens(@card), bank: in_tens(@bank), wallet: shares_of([0, 0, 0]) }
  var traffic = card_traffic(500_000)
  traffic.bank = traffic.card
  traffic.wallet.per_minute = wallets
  if not all_fit(shares, gateways) or gateways.size != 3 { panic("the test's shares don't fit") }
  play(traffic, 100, gateways, shares, @faults)
}

// The model is the ticket's words, starting from what the plan does with no last resort.
test "it takes what would have been turned away, as far as it can, and nothing else changes" (
  draw: Draw,
  wallets: Tenths,
) {
  before = draw.played(without_last_resort(draw.gateways()), wallets: wallets)
  after = draw.played(draw.gateways(), wallets: wallets)
  if before.turned_away == no_payments { expect after == before }
  for other in 0..3 {
    if other == draw.at { continue }
    expect after.work[other] == before.work[other]
    expect after.is_swamped(other) == before.is_swamped(other)
  }

  (capacity, wanted) = match draw.faults[draw.at] {
    :down => (0, List<Method>())
    :up(it) => (
      draw.capacities[draw.at] * 1000 * (it.capacity_percent else 100),
      [Method.card, :bank].filter(method => not it.types_out.at(method)),
    )
  }

  room = capacity - loads(before)[draw.at]
  due = wanted.sum(method => before.turned_away.at(method))
  expect loads(after)[draw.at] == loads(before)[draw.at] + min(due, room)
  for method in Method.all {
    gained = received(after, draw.at).at(method) - received(before, draw.at).at(method)
    left = if wanted.has(method) { before.turned_away.at(method) } else { 0 }
    exact = if due <= room { F64(left) } else { F64(left) * F64(room) / F64(due) }
    expect (F64(gained) - exact).abs() < 1.0
    expect after.turned_away.at(method) == before.turned_away.at(method) - gained
  }
}

test "with a last resort too, a gateway is swamped just if it would have taken more" (drawn: Draw) {
  // A gateway that's up keeps all its capacity here, so that there's one figure to raise.
  var draw = drawn
  for edit fault in draw.faults {
    if edit fault is :up(impairment) { impairment.capacity_percent = none }
  }

  outcome = draw.played(draw.gateways())
  for at in 0..3 {
    var roomy = draw.gateways()
    roomy[at].capacity = 10_000_000
    expect outcome.is_swamped(at) == (loads(draw.played(roomy))[at] > draw.capacities[at] * 100_000)
  }
}
