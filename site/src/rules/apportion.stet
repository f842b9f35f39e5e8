// Divides a whole number by weight, so that rounding neither loses nor invents anything. If every
// weight is zero, nothing is handed out.
pub fn apportion(amount: Int, weights: [Int]) -> List<Int> {
  proved require amount >= 0 and every weight in weights { weight >= 0 }
  claim result.size == weights.size
  claim result.sum() == if weights.sum() == 0 { 0 } else { amount }
  claim every i, part in result { part >= 0 and (weights[i] > 0 or part == 0) }
  claim every i, part in result {
    weights.sum() == 0 or is_fair(part, amount, weights[i], weights.sum())
  }

  claim is_apportioned(result, amount, weights)

  whole = weights.sum()
  if whole == 0 { return List.filled(weights.size, 0) }

  var parts = List<Int>(), remainder = 0
  for at, weight in weights {
    invariant parts.size == at and 0 <= remainder < whole
    invariant parts.sum() * whole + remainder == amount * weights[..at].sum()

    due = amount * weight + remainder
    parts.push(due / whole)
    remainder = due % whole
  }

  parts
}

// A fair part is less than one away from amount × weight ÷ whole.
pub spec fn is_fair(part: Int, amount: Int, weight: Int, whole: Int) -> Bool {
  (part - 1) * whole < amount * weight < (part + 1) * whole
}

// There's a fair part for each weight, and together they make up the amount.
pub spec fn is_apportioned(parts: [Int], amount: Int, weights: [Int]) -> Bool {
  opaque
  whole = weights.sum()
  parts.size == weights.size
    and parts.sum() == (if whole == 0 { 0 } else { amount })
    and every i, part in parts {
      if whole == 0 { part == 0 } else { is_fair(part, amount, weights[i], whole) }
    }
}

expect apportion(1000, [50, 30, 20]) == [500, 300, 200]
expect apportion(100, [1, 1, 0, 1]) == [33, 33, 0, 34]
expect apportion(7, [0, 0]) == [0, 0]
expect apportion(7, []).is_empty()
