// How one payment type is shared out. A list of shares has one for each gateway, in the same order.
import json { Json }
import ./apportion { apportion_to_all, is_nearly_fair, slivers }
import ./gateways { Gateway }
import ./methods { ByMethod, Method }

pub type Percent = Int where 0 <= it <= 100, "Enter a whole number from 0 to 100."

// A lock holds a share still while others are changed. It has no say in routing.
pub data Share { percent: Percent = 0, is_locked: Bool = false }
pub Share is Json

pub type Shares = ByMethod<List<Share>>

pub fn total_percent(shares: [Share]) -> Int { shares.sum(share => Int(share.percent)) }

// Shares fit if they add up to 100 among the gateways that support the type, should there be any.
pub fn fits(shares: [Share], gateways: [Gateway], method: Method) -> Bool {
  shares.size == gateways.size
    and (every i, gateway in gateways { gateway.supports(method) or shares[i] == Share {} })
    and (total_percent(shares) == 100 or not gateways.any(gateway => gateway.supports(method)))
}

pub fn all_fit(shares: Shares, gateways: [Gateway]) -> Bool {
  fits(shares.card, gateways, :card)
    and fits(shares.bank, gateways, :bank)
    and fits(shares.wallet, gateways, :wallet)
}

pub spec fn keeps_locks(after: [Share], before: [Share]) -> Bool {
  after.size == before.size and every i, share in before {
    after[i].is_locked == share.is_locked and (not share.is_locked or after[i] == share)
  }
}

pub spec fn is_free(share: Share, gateway: Gateway, method: Method) -> Bool {
  gateway.supports(method) and not share.is_locked
}

pub spec fn locked_percent(shares: [Share]) -> Int {
  shares.sum(share => if share.is_locked { Int(share.percent) } else { 0 })
}

// The percentage of each unlocked share but one, with zero for the rest.
spec fn other_percents(shares: [Share], at: Size) -> [Int] {
  range_list(0, shares.size)
    .map(i => if i == at or shares[i].is_locked { 0 } else { Int(shares[i].percent) })
}

// Which of the shares may be changed.
pub fn free_shares(shares: [Share], gateways: [Gateway], method: Method) -> List<Bool> {
  require shares.size == gateways.size

  List.filled_by(shares.size, i => gateways[i].supports(method) and not shares[i].is_locked)
}

// Sets one share, as far as the locks allow. The other free shares make up the difference.
pub fn with_share(
  shares: [Share],
  gateways: [Gateway],
  method: Method,
  at: Size,
  wanted: Percent,
) -> List<Share> {
  require at < shares.size and fits(shares, gateways, method)
  claim fits(result, gateways, method) and keeps_locks(result, shares)

  // A free share goes where it's put, as long as there's another to make up the difference.
  spec unlocked = 100 - locked_percent(shares)
  spec can_move = is_free(shares[at], gateways[at], method)
    and any i, share in shares { i != at and is_free(share, gateways[i], method) }
  claim if can_move { result[at].percent == min(Int(wanted), unlocked) } else { result == shares }

  // The other free shares keep their proportions, to within a point. Each may give up one more for
  // every share that's due less than 1%.
  spec had = unlocked - shares[at].percent
  spec left = unlocked - min(Int(wanted), unlocked)
  claim if can_move and had > 0 {
    standbys = slivers(left, other_percents(shares, at), had)
    every i, share in shares {
      i == at
        or share.is_locked
        or is_nearly_fair(result[i].percent, left, share.percent, had, standbys)
    }
  }

  // A gateway at 0% gets no overflow, so none is dropped while another has a point to spare.
  claim every i, share in shares {
    if i != at and share.percent > 0 and result[i].percent == 0 {
      every j, other in result { j == at or other.is_locked or other.percent <= 1 }
    }
  }

  var others = free_shares(shares, gateways, method)
  was_free = replace(edit others[at], false)
  if not was_free or not others.has(true) { return shares }

  available = shares[at].percent + percents_of(shares, others).sum()
  prove available == unlocked
  prove percents_of(shares, others) == other_percents(shares, at)
  percent = min(wanted, available)
  var changed = hand_out(available - percent, shares, others)
  changed[at].percent = percent
  changed
}

// Makes the shares fit again after the gateways have changed. Whatever has lost its gateway goes to
// the free shares. Locked shares take it only if there are no others.
pub fn refit(shares: [Share], gateways: [Gateway], method: Method) -> List<Share> {
  proved require shares.size == gateways.size and total_percent(shares) <= 100
  claim fits(result, gateways, method)
  claim if fits(shares, gateways, method) { result == shares }
  claim every i, share in shares {
    if gateways[i].supports(method) {
      result[i].is_locked == share.is_locked and result[i].percent >= share.percent
    }
  }

  claim if any i, share in shares { is_free(share, gateways[i], method) } {
    every i, share in shares {
      if gateways[i].supports(method) and share.is_locked { result[i] == share }
    }
  }

  kept = List.filled_by(shares.size, i => if gateways[i].supports(method) {
    shares[i]
  } else {
    Share {}
  })

  free = free_shares(kept, gateways, method)
  takers = if free.has(true) { free } else { gateways.map(gateway => gateway.supports(method)) }
  if not takers.has(true) { return kept }

  orphaned = 100 - total_percent(kept)
  prove orphaned >= 0
  hand_out(orphaned + percents_of(kept, takers).sum(), kept, takers)
}

// The percentage of each chosen share, with zero for the rest.
fn percents_of(shares: [Share], chosen: [Bool]) -> List<Int> {
  proved require chosen.size == shares.size

  List.filled_by(shares.size, i => if chosen[i] { Int(shares[i].percent) } else { 0 })
}

// Scales the takers' shares to add up to `amount`. If they're all zero, they get equal parts.
fn hand_out(amount: Int, shares: [Share], takers: [Bool]) -> List<Share> {
  proved require 0 <= amount <= 100 and takers.size == shares.size and takers.has(true)
  claim total_percent(result) == total_percent(shares) - percents_of(shares, takers).sum() + amount
  claim result.size == shares.size
  claim every i, share in shares {
    result[i].is_locked == share.is_locked and (takers[i] or result[i] == share)
  }

  spec had = percents_of(shares, takers).sum()
  spec standbys = slivers(amount, percents_of(shares, takers), had)
  claim every i, share in shares {
    if takers[i] and had > 0 {
      is_nearly_fair(result[i].percent, amount, share.percent, had, standbys)
    }
  }

  claim every i, share in shares {
    if share.percent > 0 and result[i].percent == 0 {
      every j, other in result { not takers[j] or other.percent <= 1 }
    }
  }

  claim if amount >= had {
    every i, share in shares { result[i].percent >= share.percent }
  }

  claim if amount == had { result == shares }

  held = percents_of(shares, takers)
  weights = if held.sum() > 0 {
    copy held
  } else {
    takers.map(takes => if takes { 1 } else { 0 })
  }

  parts = apportion_to_all(amount, weights)
  List.filled_by(shares.size, i => Share {
    ..shares[i],
    percent: shares[i].percent - held[i] + parts[i],
  })
}
