// Divides a whole number by weight, so that rounding neither loses nor invents anything. If every
// weight is zero, nothing is handed out.
pub fn apportion(amount: Int, weights: [Int]) -> List<Int> {
  proved require amount >= 0 and every weight in weights { weight >= 0 }
  claim result.size == weights.size
  claim result.sum() == if weights.sum() == 0 { 0 } else { amount }
  claim every i, part in result { part >= 0 and (weights[i] > 0 or part == 0) }
  claim every i, part in result {
    weights.sum() == 0 or is_fair(part, amount, weights[i], weights.sum())
  }

  claim is_apportioned(result, amount, weights)

  whole = weights.sum()
  if whole == 0 { return List.filled(weights.size, 0) }

  var parts = List<Int>(), remainder = 0
  for at, weight in weights {
    invariant parts.size == at and 0 <= remainder < whole
    invariant parts.sum() * whole + remainder == amount * weights[..at].sum()

    due = amount * weight + remainder
    parts.push(due / whole)
    remainder = due % whole
  }

  parts
}

// A fair part is less than one away from amount × weight ÷ whole.
pub spec fn is_fair(part: Int, amount: Int, weight: Int, whole: Int) -> Bool {
  (part - 1) * whole < amount * weight < (part + 1) * whole
}

// There's a fair part for each weight, and together they make up the amount.
pub spec fn is_apportioned(parts: [Int], amount: Int, weights: [Int]) -> Bool {
  opaque
  whole = weights.sum()
  parts.size == weights.size
    and parts.sum() == (if whole == 0 { 0 } else { amount })
    and every i, part in parts {
      if whole == 0 { part == 0 } else { is_fair(part, amount, weights[i], whole) }
    }
}

// Like `apportion`, but a weight that would be rounded down to nothing gets one from the largest
// part, as long as that has one to spare.
pub fn apportion_to_all(amount: Int, weights: [Int]) -> List<Int> {
  proved require amount >= 0 and weights.sum() > 0 and every weight in weights { weight >= 0 }
  spec whole = weights.sum()
  claim result.size == weights.size and result.sum() == amount
  claim every i, part in result { part >= 0 and (weights[i] > 0 or part == 0) }
  claim every i, part in result {
    is_nearly_fair(part, amount, weights[i], whole, slivers(amount, weights, whole))
  }

  claim every i, part in result {
    if weights[i] > 0 and part == 0 {
      every other in result { other <= 1 }
    }
  }

  claim if amount >= whole {
    every i, part in result { part >= weights[i] }
  }

  var parts = apportion(amount, weights)
  spec fair = parts
  for at, weight in weights {
    // A part has only been raised from nothing to one, or lowered by one for each that was raised.
    invariant parts.size == weights.size and every i, part in parts {
      min(fair[i], 1) <= part <= max(fair[i], min(weights[i], 1))
        and part >= fair[i] - slivers(amount, weights[..at], whole)
    }

    // A part has been left at nothing only if no other had one to spare.
    invariant every done in 0..at {
      if weights[done] > 0 and parts[done] == 0 {
        every other in parts { other <= 1 }
      }
    }

    if weight == 0 or parts[at] > 0 { continue }
    var largest = 0
    for i, part in parts {
      if part > parts[largest] { largest = i }
    }

    if parts[largest] > 1 {
      parts[largest] -= 1
      parts[at] = 1
    }
  }

  parts
}

// How many of the weights are due more than nothing, but less than one.
pub spec fn slivers(amount: Int, weights: [Int], whole: Int) -> Int {
  weights.count(weight => 0 < amount * weight < whole)
}

// The part is fair, except that it may have given some up.
pub spec fn is_nearly_fair(part: Int, amount: Int, weight: Int, whole: Int, given_up: Int) -> Bool {
  (part - 1) * whole < amount * weight < (part + given_up + 1) * whole
}

expect apportion(1000, [50, 30, 20]) == [500, 300, 200]
expect apportion(100, [1, 1, 0, 1]) == [33, 33, 0, 34]
expect apportion(7, [0, 0]) == [0, 0]
expect apportion(7, []).is_empty()

expect apportion_to_all(50, [60, 0, 40]) == [30, 0, 20]
expect apportion_to_all(10, [1, 1, 0, 28, 70]) == [1, 1, 0, 3, 5]
expect apportion_to_all(2, [1, 1, 98]) == [1, 0, 1]
