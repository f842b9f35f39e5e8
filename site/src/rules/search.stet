// Looks for better shares, by moving a few points at a time from one gateway to another and keeping
// each move that helps. That finds good shares, though not always the best.
import ./drill { Drill, all_line_up, run_drill }
import ./gateways { Gateway, Terms }
import ./incidents { Incident }
import ./methods { Method, by_method, total }
import ./outcome { Tally, Work, all_types }
import ./shares { Percent, Share, Shares, all_fit, fits, keeps_locks }
import ./traffic { Surge, Traffic }

pub table Goal | label: Str      | detail: Str {
  cheap        | "Lower fees"    | "The lowest price: the average fee of the payments that gateways receive in normal running, as if all of those completed"
  reliable     | "Complete more" | "The most completed payments in the worst case"
}

// Large moves get over bumps that small ones can't, and small ones finish the job.
const strides: [Percent; 3] = [20, 5, 1]
const max_passes = 25

pub data Search {
  goal: Goal,
  traffic: Traffic,
  surge: Surge,
  gateways: List<Gateway>,
  incidents: List<Incident>,
} where all_line_up(incidents, gateways)

// The whole search. It goes over every type with every stride, until a pass finds nothing better.
// It calls `pause` between its steps.
pub fn Search.climb(self, start: Shares, pause: fn()) -> Shares {
  require all_fit(start, @gateways)
  claim @is_fair_trade(result, start)
  claim every method: Method { keeps_locks(result.at(method), start.at(method)) }

  at_start = @figures(start)
  var best = start, score = @score(start, at_start)
  for _ in 0..max_passes {
    // The score never rises, which is all that `score_is_fair` needs.
    invariant all_fit(best, @gateways)
      and score == @score(best, at_start)
      and score <= @score(start, at_start)

    before = score
    for stride in strides {
      for method in Method.all {
        pause()
        best = @improve(best, at_start, method, stride)
      }
    }

    score = @score(best, at_start)
    if score == before { break }
  }

  proof score_is_fair(self, best, start)
  best
}

// What a suggestion may cost, compared with the shares that it started from. It never turns more
// payments away, and only to turn fewer away may it go against its goal or add overflow.
pub spec fn Search.is_fair_trade(self, found: Shares, start: Shares) -> Bool {
  now = run_drill(@traffic, @surge, @gateways, @incidents, found)
  was = run_drill(@traffic, @surge, @gateways, @incidents, start)
  now.turned_away() < was.turned_away()
    or (now.turned_away() == was.turned_away()
      and not @goes_against_goal(found, start)
      and now.normal_overflow() <= was.normal_overflow())
}

// The figure on the goal's button has got worse, however slightly. Placing nothing counts as dearer
// than any price.
pub spec fn Search.goes_against_goal(self, found: Shares, start: Shares) -> Bool {
  now = run_drill(@traffic, @surge, @gateways, @incidents, found)
  was = run_drill(@traffic, @surge, @gateways, @incidents, start)
  (after, before) = (all_received(now.normal.work), all_received(was.normal.work))
  match @goal {
    :cheap => before > 0
      and (after <= 0 or @full_fees(now.normal.work) * before > @full_fees(was.normal.work) * after)
    :reliable => now.fewest_completed() < was.fewest_completed()
  }
}

spec fn all_received(works: [Work]) -> Int {
  works.sum(work => work.card.completed + work.bank.completed + work.wallet.completed)
    + works.sum(work => work.card.failed + work.bank.failed + work.wallet.failed)
}

// What the gateways would charge if all that they received completed, in hundredths of a paisa. The
// price is this for each payment that they received.
spec fn Search.full_fees(self, works: [Work]) -> Int {
  range_list(0, works.size).sum(i => {
    (work, terms) = (works[i], @gateways[i].terms)
    full_fee(work.card, terms.card, @traffic.card.average_rupees)
      + full_fee(work.bank, terms.bank, @traffic.bank.average_rupees)
      + full_fee(work.wallet, terms.wallet, @traffic.wallet.average_rupees)
  })
}

spec fn full_fee(tally: Tally, terms: Terms?, rupees: Int) -> Int {
  if terms is some(it) { (tally.completed + tally.failed) * it.exact_fee(rupees) } else { 0 }
}

// An average fee, as a fraction so that no rise is lost in rounding.
pub data Fee { paise: Int, payments: Int } where payments > 0

pub fn Fee.is_above(self, other: Fee) -> Bool {
  i128(@paise) * other.payments > i128(other.paise) * @payments
}

// What shares are judged by. The last three are for normal running. `price` is none if no gateway
// receives anything there, and `fee`, which is for each completed payment, if nothing completes.
pub data Figures {
  turned_away: Int,
  normal_overflow: Int,
  worst_case: Int,
  completed: Int,
  price: Fee?,
  fee: Fee?,
}

pub fn Search.figures(self, shares: Shares) -> Figures {
  results = run_drill(@traffic, @surge, @gateways, @incidents, shares)
  normal = results.normal.totals()
  Figures {
    turned_away: results.turned_away(),
    normal_overflow: results.normal_overflow(),
    worst_case: results.fewest_completed(),
    completed: normal.completed,
    price: @price(results.normal.work),
    fee: if normal.completed > 0 {
      Fee { paise: normal.cost, payments: normal.completed }
    } else {
      none
    },
  }
}

// The average fee of the payments that gateways receive, as if all of those completed. Each counts
// as a hundred, whose fees are whole paise, so nothing is rounded.
fn Search.price(self, works: [Work]) -> Fee? {
  require works.size == @gateways.size
  claim (result is none) == (all_received(works) <= 0)
  claim if result is some(price) {
    price.paise == @full_fees(works) and price.payments == all_received(works) * 100
  }

  var received = 0, paise = 0
  for i, work in works {
    invariant received == all_received(works[..i]) and paise == @full_fees(works[..i])

    received += all_types(work).received()
    paise += total(by_method(method => {
      terms = @gateways[i].terms.at(method) else return 0
      work.at(method).received() * terms.cost(100, @traffic.at(method).average_rupees)
    }))
  }

  if received > 0 { Fee { paise, payments: received * 100 } } else { none }
}

pub fn Figures.go_against(self, goal: Goal, start: Figures) -> Bool {
  match goal {
    :cheap => start.price is some(before) and (@price.map(it => it.is_above(before)) else true)
    :reliable => @worst_case < start.worst_case
  }
}

// Lower is better, and an earlier field outweighs all the later ones.
pub data Score {
  turned_away: Int,
  is_against_goal: Bool,
  normal_overflow: Int,
  shortfall: i128,
  tie_break: Int,
}

pub Score is Ordered

// Gateways receive at most 6 crore payments, so two prices that differ do so by more than one part
// in this many of a paisa. Only equal prices then get equal scores.
const parts_of_a_paisa = 1_000_000_000_000_000_000

// `start` has the figures of the shares that the whole search began with.
pub fn Search.score(self, shares: Shares, start: Figures) -> Score {
  claim result.turned_away
    == run_drill(@traffic, @surge, @gateways, @incidents, shares).turned_away()

  figures = @figures(shares)
  Score {
    turned_away: figures.turned_away,
    is_against_goal: figures.go_against(@goal, start),
    normal_overflow: figures.normal_overflow,
    shortfall: match @goal {
      :cheap => figures.price.map(it => i128(it.paise) * parts_of_a_paisa / it.payments)
        else i128.max_value()
      :reliable => -figures.worst_case
    },
    tie_break: if @goal == :cheap { -figures.completed } else { 0 },
  }
}

// Any shares that score no worse than the start are a fair trade for it.
proof fn score_is_fair(search: Search, found: Shares, start: Shares) {
  require all_fit(found, search.gateways) and all_fit(start, search.gateways)
  require search.score(found, search.figures(start)) <= search.score(start, search.figures(start))
  claim search.is_fair_trade(found, start)

  prove search.figures(found).go_against(search.goal, search.figures(start))
    == search.goes_against_goal(found, start)
  prove not search.figures(start).go_against(search.goal, search.figures(start))
}

// Tries a move between each pair of gateways, for one payment type.
fn Search.improve(self, shares: Shares, start: Figures, method: Method, stride: Percent) -> Shares {
  require all_fit(shares, @gateways)
  claim all_fit(result, @gateways)
  claim every each: Method { keeps_locks(result.at(each), shares.at(each)) }
  claim @score(result, start) <= @score(shares, start)

  // Whatever the goal, a suggestion never turns more payments away.
  claim run_drill(@traffic, @surge, @gateways, @incidents, result).turned_away()
    <= run_drill(@traffic, @surge, @gateways, @incidents, shares).turned_away()

  var best = copy shares, best_score = @score(shares, start)
  for from in 0..@gateways.size {
    invariant all_fit(best, @gateways)
      and best_score == @score(best, start)
      and best_score <= @score(shares, start)

    for to in 0..@gateways.size {
      moved = move_points(best.at(method), @gateways, method, from, to, stride) else continue
      var tried = best
      tried.at(method) = moved
      score = @score(tried, start)
      if score < best_score { (best, best_score) = (tried, score) }
    }
  }

  best
}

fn move_points(
  shares: [Share],
  gateways: [Gateway],
  method: Method,
  from: Size,
  to: Size,
  stride: Percent,
) -> List<Share>? {
  proved require fits(shares, gateways, method)
  claim if result is some(moved) { fits(moved, gateways, method) and keeps_locks(moved, shares) }

  points = min(stride, shares[from].percent)
  is_locked = shares[from].is_locked or shares[to].is_locked
  if from == to or points == 0 or is_locked or not gateways[to].supports(method) { return none }

  var changed: List<Share> = shares
  changed[from].percent -= points
  changed[to].percent += points
  changed
}
