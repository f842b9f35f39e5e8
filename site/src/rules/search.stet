// Looks for better shares, by moving a few points at a time from one gateway to another and keeping
// each move that helps. That finds good shares, though not always the best.
import ./drill { Drill, run_drill }
import ./gateways { Gateway }
import ./methods { Method }
import ./shares { Percent, Share, Shares, all_fit, fits, keeps_locks }
import ./traffic { Surge, Traffic }

pub table Goal | label: Str      | detail: Str {
  cheap        | "Lower fees"    | "The lowest fees for each completed payment, in normal running"
  reliable     | "Complete more" | "The most completed payments in the worst case"
}

// Large moves get over bumps that small ones can't, and small ones finish the job.
pub const strides: [Percent; 3] = [20, 5, 1]

pub data Search { goal: Goal, traffic: Traffic, surge: Surge, gateways: List<Gateway> }

// What a suggestion may cost, compared with the shares that it started from. It never turns more
// payments away, and only to turn fewer away may it go against its goal or add overflow.
pub spec fn Search.is_fair_trade(self, found: Shares, start: Shares) -> Bool {
  now = run_drill(@traffic, @surge, @gateways, found)
  was = run_drill(@traffic, @surge, @gateways, start)
  now.turned_away() < was.turned_away()
    or (now.turned_away() == was.turned_away()
      and not @goal.is_crossed(now, was)
      and now.normal.first_round.sum(it => it.refused())
        <= was.normal.first_round.sum(it => it.refused()))
}

// The figure on the goal's button has got worse, however slightly. Completing nothing counts as
// dearer than any fee.
pub spec fn Goal.is_crossed(self, now: Drill, was: Drill) -> Bool {
  (after, before) = (now.normal.totals(), was.normal.totals())
  match self {
    :cheap => before.completed > 0
      and (after.completed == 0 or after.cost * before.completed > before.cost * after.completed)
    :reliable => now.fewest_completed() < was.fewest_completed()
  }
}

// Lower is better, and an earlier field outweighs all the later ones.
pub data Score { turned_away: Int, normal_overflow: Int, shortfall: Int }
pub Score is Ordered

pub fn Search.score(self, shares: Shares) -> Score {
  results = run_drill(@traffic, @surge, @gateways, shares)
  normal = results.normal.totals()
  Score {
    turned_away: results.turned_away(),
    normal_overflow: results.normal.first_round.sum(offer => offer.refused()),
    shortfall: match @goal {
      :cheap if normal.completed == 0 => Int.max_value()
      :cheap => normal.cost * 100 / normal.completed
      :reliable => -results.fewest_completed()
    },
  }
}

// Tries a move between each pair of gateways, for one payment type.
pub fn Search.improve(self, shares: Shares, method: Method, stride: Percent) -> Shares {
  require all_fit(shares, @gateways)
  claim all_fit(result, @gateways)
  claim every each: Method { keeps_locks(result.at(each), shares.at(each)) }
  claim @score(result) <= @score(shares)

  // Whatever the goal, a suggestion never turns more payments away.
  claim run_drill(@traffic, @surge, @gateways, result).turned_away()
    <= run_drill(@traffic, @surge, @gateways, shares).turned_away()

  var best = copy shares, best_score = @score(shares)
  for from in 0..@gateways.size {
    invariant all_fit(best, @gateways)
      and best_score == @score(best)
      and best_score <= @score(shares)

    for to in 0..@gateways.size {
      moved = move_points(best.at(method), @gateways, method, from, to, stride) else continue
      var tried = best
      tried.at(method) = moved
      score = @score(tried)
      if score < best_score { (best, best_score) = (tried, score) }
    }
  }

  best
}

fn move_points(
  shares: [Share],
  gateways: [Gateway],
  method: Method,
  from: Size,
  to: Size,
  stride: Percent,
) -> List<Share>? {
  proved require fits(shares, gateways, method)
  claim if result is some(moved) { fits(moved, gateways, method) and keeps_locks(moved, shares) }

  points = min(stride, shares[from].percent)
  is_locked = shares[from].is_locked or shares[to].is_locked
  if from == to or points == 0 or is_locked or not gateways[to].supports(method) { return none }

  var changed: List<Share> = shares
  changed[from].percent -= points
  changed[to].percent += points
  changed
}
