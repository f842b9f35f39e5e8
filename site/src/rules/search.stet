// Looks for better shares, by moving a few points at a time from one gateway to another and keeping
// each move that helps. That finds good shares, though not always the best.
import ./drill { Drill, all_line_up, run_drill }
import ./fees { FeePerCompleted, Price, all_received, fee_per_completed, full_fees, price_of }
import ./gateways { Gateway }
import ./incidents { Incident }
import ./methods { Method }
import ./shares { Percent, Share, Shares, all_fit, fits, keeps_locks }
import ./traffic { Surge, Traffic }

pub table Goal | label: Str      | detail: Str {
  cheap        | "Lower fees"    | "The lowest price: the average fee of the payments that gateways receive in normal running, as if all of those completed"
  reliable     | "Complete more" | "The most completed payments in the worst case"
}

// Large moves get over bumps that small ones can't, and small ones finish the job.
const strides: [Percent; 3] = [20, 5, 1]
const max_passes = 25

pub data Search {
  goal: Goal,
  traffic: Traffic,
  surge: Surge,
  gateways: List<Gateway>,
  incidents: List<Incident>,
} where all_line_up(incidents, gateways)

// The whole search. It goes over every type with every stride, until a pass finds nothing better.
// It calls `pause` between its steps.
pub fn Search.climb(self, start: Shares, pause: fn()) -> Shares {
  require all_fit(start, @gateways)
  claim @is_fair_trade(result, start)
  claim every method: Method { keeps_locks(result.at(method), start.at(method)) }

  at_start = @figures(start)
  var best = start, score = @score(start, at_start)
  for _ in 0..max_passes {
    // The score never rises, which is all that `score_is_fair` needs.
    invariant all_fit(best, @gateways)
      and score == @score(best, at_start)
      and score <= @score(start, at_start)

    before = score
    for stride in strides {
      for method in Method.all {
        pause()
        best = @improve(best, at_start, method, stride)
      }
    }

    score = @score(best, at_start)
    if score == before { break }
  }

  proof score_is_fair(self, best, start)
  best
}

// What a suggestion may cost, compared with the shares that it started from. It never turns more
// payments away, and only to turn fewer away may it go against its goal or add overflow.
pub spec fn Search.is_fair_trade(self, found: Shares, start: Shares) -> Bool {
  now = run_drill(@traffic, @surge, @gateways, @incidents, found)
  was = run_drill(@traffic, @surge, @gateways, @incidents, start)
  now.turned_away() < was.turned_away()
    or (now.turned_away() == was.turned_away()
      and not @goes_against_goal(found, start)
      and now.normal_overflow() <= was.normal_overflow())
}

// The figure on the goal's button has got worse, however slightly. Placing nothing counts as dearer
// than any price.
pub spec fn Search.goes_against_goal(self, found: Shares, start: Shares) -> Bool {
  now = run_drill(@traffic, @surge, @gateways, @incidents, found)
  was = run_drill(@traffic, @surge, @gateways, @incidents, start)
  (after, before) = (all_received(now.normal.work), all_received(was.normal.work))
  fees_after = full_fees(now.normal.work, @gateways, @traffic)
  fees_before = full_fees(was.normal.work, @gateways, @traffic)
  match @goal {
    :cheap => before > 0 and (after <= 0 or fees_after * before > fees_before * after)
    :reliable => now.fewest_completed() < was.fewest_completed()
  }
}

// What shares are judged by. The last three are for normal running.
pub data Figures {
  turned_away: Int,
  normal_overflow: Int,
  worst_case: Int,
  completed: Int,
  price: Price?,
  fee_per_completed: FeePerCompleted?,
}

pub fn Search.figures(self, shares: Shares) -> Figures {
  results = run_drill(@traffic, @surge, @gateways, @incidents, shares)
  normal = results.normal.totals()
  Figures {
    turned_away: results.turned_away(),
    normal_overflow: results.normal_overflow(),
    worst_case: results.fewest_completed(),
    completed: normal.completed,
    price: price_of(results.normal.work, @gateways, @traffic),
    fee_per_completed: fee_per_completed(normal),
  }
}

pub fn Figures.go_against(self, goal: Goal, start: Figures) -> Bool {
  match goal {
    :cheap => start.price is some(before)
      and (@price.map(it => it.amount().is_above(before.amount())) else true)
    :reliable => @worst_case < start.worst_case
  }
}

// Lower is better, and an earlier field outweighs all the later ones. So a count that should be
// high is negated.
pub data Score {
  turned_away: Int,
  is_against_goal: Bool,
  normal_overflow: Int,

  // Only "Lower fees" goes by these two.
  scaled_price: i128 = 0,
  minus_completed: Int = 0,

  // Only "Complete more" goes by this.
  minus_worst_case: Int = 0,
}

pub Score is Ordered

// Gateways receive at most 6 crore payments, so two prices that differ do so by more than one part
// in this many of a paisa. Only equal prices then get equal scores.
const parts_of_a_paisa = 1_000_000_000_000_000_000

// The price in parts of a paisa. Having none is dearer than any.
fn scaled(price: Price?) -> i128 {
  amount = price?.amount() else return i128.max_value()
  i128(amount.numerator) * parts_of_a_paisa / amount.denominator
}

// `start` has the figures of the shares that the whole search began with.
pub fn Search.score(self, shares: Shares, start: Figures) -> Score {
  claim result.turned_away
    == run_drill(@traffic, @surge, @gateways, @incidents, shares).turned_away()

  figures = @figures(shares)
  common = Score {
    turned_away: figures.turned_away,
    is_against_goal: figures.go_against(@goal, start),
    normal_overflow: figures.normal_overflow,
  }

  match @goal {
    :cheap => Score {
      ..common,
      scaled_price: scaled(figures.price),
      minus_completed: -figures.completed,
    }
    :reliable => Score { ..common, minus_worst_case: -figures.worst_case }
  }
}

// Any shares that score no worse than the start are a fair trade for it.
pub proof fn score_is_fair(search: Search, found: Shares, start: Shares) {
  require all_fit(found, search.gateways) and all_fit(start, search.gateways)
  require search.score(found, search.figures(start)) <= search.score(start, search.figures(start))
  claim search.is_fair_trade(found, start)

  prove search.figures(found).go_against(search.goal, search.figures(start))
    == search.goes_against_goal(found, start)
  prove not search.figures(start).go_against(search.goal, search.figures(start))
}

// Tries a move between each pair of gateways, for one payment type.
fn Search.improve(self, shares: Shares, start: Figures, method: Method, stride: Percent) -> Shares {
  require all_fit(shares, @gateways)
  claim all_fit(result, @gateways)
  claim every each: Method { keeps_locks(result.at(each), shares.at(each)) }
  claim @score(result, start) <= @score(shares, start)

  // Whatever the goal, a suggestion never turns more payments away.
  claim run_drill(@traffic, @surge, @gateways, @incidents, result).turned_away()
    <= run_drill(@traffic, @surge, @gateways, @incidents, shares).turned_away()

  var best = copy shares, best_score = @score(shares, start)
  for from in 0..@gateways.size {
    invariant all_fit(best, @gateways)
      and best_score == @score(best, start)
      and best_score <= @score(shares, start)

    for to in 0..@gateways.size {
      moved = move_points(best.at(method), @gateways, method, from, to, stride) else continue
      var tried = best
      tried.at(method) = moved
      score = @score(tried, start)
      if score < best_score { (best, best_score) = (tried, score) }
    }
  }

  best
}

fn move_points(
  shares: [Share],
  gateways: [Gateway],
  method: Method,
  from: Size,
  to: Size,
  stride: Percent,
) -> List<Share>? {
  proved require fits(shares, gateways, method)
  claim if result is some(moved) { fits(moved, gateways, method) and keeps_locks(moved, shares) }

  points = min(stride, shares[from].percent)
  is_locked = shares[from].is_locked or shares[to].is_locked
  if from == to or points == 0 or is_locked or not gateways[to].supports(method) { return none }

  var changed: List<Share> = shares
  changed[from].percent -= points
  changed[to].percent += points
  changed
}
