// What became of a minute's payments, and the questions that the page asks about that. An Outcome
// comes from play.stet.
import ./faults { Fault }
import ./last_resort { LastResort }
import ./methods { ByMethod, Counts, Method, leaving_out, no_payments, plus, total }
import ./routing { Lane, Round }

// What one gateway did with the payments of one type. The cost is in paise.
pub data Tally { completed: Int = 0, failed: Int = 0, cost: Int = 0 }

pub fn Tally.received(self) -> Int { @completed + @failed }

// What one gateway did with each type.
pub type Work = ByMethod<Tally>

pub fn all_types(work: Work) -> Tally {
  Tally {
    completed: work.card.completed + work.bank.completed + work.wallet.completed,
    failed: work.card.failed + work.bank.failed + work.wallet.failed,
    cost: work.card.cost + work.bank.cost + work.wallet.cost,
  }
}

pub data Outcome {
  faults: List<Fault>,
  offered: Counts,
  work: List<Work>,
  turned_away: Counts,
  lanes: List<Lane>,

  // How the payments got there. What the rounds left was then caught or turned away.
  first_round: Round,
  spills: List<Round>,
  left_by_rounds: Counts,
  last_resort: LastResort?,
}

pub data Totals { completed: Int, failed: Int, turned_away: Int, cost: Int }

// All the payments that completed, failed or were turned away.
pub spec fn Outcome.payments(self) -> Int {
  opaque
  @work.sum(it => it.card.completed + it.bank.completed + it.wallet.completed)
    + @work.sum(it => it.card.failed + it.bank.failed + it.wallet.failed)
    + (@turned_away.card + @turned_away.bank + @turned_away.wallet)
}

pub fn Outcome.totals(self) -> Totals {
  claim result.completed + result.failed + result.turned_away == @payments()
  claim result.completed
    == @work.sum(it => it.card.completed + it.bank.completed + it.wallet.completed)
  claim result.failed == @work.sum(it => it.card.failed + it.bank.failed + it.wallet.failed)
  claim result.cost == @work.sum(it => it.card.cost + it.bank.cost + it.wallet.cost)
  claim result.turned_away == @turned_away.card + @turned_away.bank + @turned_away.wallet

  Totals {
    completed: @work.sum(work => all_types(work).completed),
    failed: @work.sum(work => all_types(work).failed),
    turned_away: total(@turned_away),
    cost: @work.sum(work => all_types(work).cost),
  }
}

// What would have been turned away, but for the last resort.
pub fn Outcome.caught(self) -> Counts { @last_resort.map(it => it.offer.taken) else no_payments }

// What each round left with nowhere to go, beginning with the first. Gateways only fill up, so a
// type that misses one spill misses the rest, and all that's left of it is stuck there.
pub fn Outcome.stuck(self) -> List<Counts> {
  var stuck = List.filled(@spills.size + 1, no_payments)
  for method in Method.all {
    last_round = @spills.count(round => round.any(offer => offer.sent.at(method) > 0))
    stuck[last_round].at(method) = @left_by_rounds.at(method)
  }

  stuck
}

// The spills, and then the last resort's catch as one more round.
fn Outcome.overflow_rounds(self) -> List<Round> {
  if @last_resort is some(it) { @spills + [it.as_round(@lanes.size)] } else { @spills }
}

// How much of a gateway's load came to it from the others.
pub fn Outcome.spilled_in(self, gateway: Size) -> Int {
  @overflow_rounds().sum(round => total(round[gateway].taken))
}

pub fn Outcome.is_down(self, gateway: Size) -> Bool { @faults[gateway] == :down }

// How much of its own share it had no room for. A type that's out isn't refused for want of room.
pub fn Outcome.own_excess(self, gateway: Size) -> Int {
  offer = @first_round[gateway]
  total(leaving_out(offer.sent, @lanes[gateway].types_out)) - total(offer.taken)
}

// How much was sent its way that it had no room for.
pub fn Outcome.refused(self, gateway: Size) -> Int {
  @own_excess(gateway) + @overflow_rounds().sum(round => round[gateway].refused())
}

// Overflow isn't sent to a full gateway. So one that fills exactly refuses nothing, even if more of
// its types is left to place.
pub fn Outcome.is_passed_by(self, gateway: Size) -> Bool {
  lane = @lanes[gateway]
  if @is_down(gateway) or lane.room() > 0 or @refused(gateway) > 0 { return false }

  // This goes back to the round that filled it, to find what was still to be placed after that.
  var left = @turned_away
  for round in reverse @overflow_rounds() {
    if total(round[gateway].taken) > 0 { break }
    for offer in round { left = plus(left, offer.taken) }
  }

  Method.all.any(method => lane.accepts(method) and left.at(method) > 0)
}

// A gateway is swamped if it's up, and had no room for some of what was due to it.
pub fn Outcome.is_swamped(self, gateway: Size) -> Bool {
  (not @is_down(gateway) and @refused(gateway) > 0) or @is_passed_by(gateway)
}

pub fn Outcome.swamped_count(self) -> Int {
  List.filled_by(@work.size, i => @is_swamped(i)).count(is_swamped => is_swamped)
}
