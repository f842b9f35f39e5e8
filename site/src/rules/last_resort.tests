import ./faults { Fault, no_fault }
import ./helpers { card_shares, card_traffic, gateway, impaired }
import ./methods { Counts, Method, no_payments }
import ./outcome { Outcome, Totals, all_types }
import ./setups { Draw, Position, Setup, left_to_d }

fn received(outcome: Outcome, at: Size) -> Counts {
  by_method(method => outcome.work[at].at(method).received())
}

fn loads(outcome: Outcome) -> List<Int> { outcome.work.map(work => all_types(work).received()) }

fn counts(card: Int, bank: Int) -> Counts { Counts { card, bank, wallet: 0 } }

test "the last resort takes what's left though it has no share, and another at 0% gets nothing" {
  outcome = left_to_d(no_fault).played()
  expect loads(outcome) == [0, 6000, 6000, 3000, 0] and received(outcome, 3) == counts(1800, 1200)
  expect outcome.totals()
    == Totals { completed: 13_500, failed: 1500, turned_away: 0, cost: 4_050_000 }
  expect outcome.spilled_in(3) == 3000 and not outcome.is_swamped(3)
}

test "it's held to its faults, and is swamped only for want of room" {
  (fault, taken, is_swamped) = each(
    (Fault.down, counts(0, 0), false),
    (impaired(keeps: 10), counts(600, 400), true),
    (impaired(keeps: 30), counts(1800, 1200), false),
    (impaired(out: [:card]), counts(0, 1200), false),
    (impaired(keeps: 10, out: [:card]), counts(0, 1000), true),
    (impaired(falls: 90), counts(1800, 1200), false),
  )
  outcome = left_to_d(fault).played()
  expect received(outcome, 3) == taken and outcome.turned_away == minus(counts(1800, 1200), taken)
  expect outcome.is_swamped(3) == is_swamped
}

test "a type that it doesn't support is turned away, and takes none of its room" {
  outcome = left_to_d(impaired(keeps: 12), types: [:bank]).played()
  expect received(outcome, 3) == counts(0, 1200) and outcome.turned_away == counts(1800, 0)
  expect not outcome.is_swamped(3)
}

test "a gateway that was exactly full is still swamped when the last resort catches the rest" {
  gateways = [
    gateway("A", 100, [:card]),
    gateway("B", 50, [:card]),
    Gateway { ..gateway("C", 50, [:card]), is_last_resort: true },
  ]
  shares = card_shares([50, 50, 0])
  faults = [Fault.down, no_fault, no_fault]
  outcome = Setup { traffic: card_traffic(100), gateways, shares, faults }.played()
  expect loads(outcome) == [0, 50, 50] and outcome.is_swamped(1) and not outcome.is_swamped(2)
}

// The model is the README's words, starting from what the plan does with no last resort.
test "it takes what would have been turned away, as far as it can, and nothing else changes" (
  draw: Draw,
  at: Position,
) {
  setup = Draw { ..draw, last_resort: at }.setup()
  (before, after) = (Draw { ..draw, last_resort: none }.setup().played(), setup.played())
  if before.turned_away == no_payments { expect after == before }
  for other in 0..setup.gateways.size {
    if other == at { continue }
    expect after.work[other] == before.work[other]
    expect after.is_swamped(other) == before.is_swamped(other)
  }

  catcher = setup.gateways[at]
  (capacity, wanted) = match setup.faults[at] {
    :down => (0, List<Method>())
    :up(it) => (
      catcher.capacity * (it.capacity_percent else 100) / 100,
      Method.all.filter(
        method => catcher.terms.at(method) is not none and not it.types_out.at(method)
      ),
    )
  }

  room = capacity - loads(before)[at]
  due = wanted.sum(method => before.turned_away.at(method))
  expect loads(after)[at] == loads(before)[at] + min(due, room)
  for method in Method.all {
    gained = received(after, at).at(method) - received(before, at).at(method)
    left = if wanted.has(method) { before.turned_away.at(method) } else { 0 }
    exact = if due <= room { F64(left) } else { F64(left) * F64(room) / F64(due) }
    expect (F64(gained) - exact).abs() < 1.0
    expect after.turned_away.at(method) == before.turned_away.at(method) - gained
  }
}
