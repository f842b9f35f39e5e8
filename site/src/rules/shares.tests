import ./helpers { gateway, shares_of }

// The last gateway doesn't take cards.
fn four() -> List<Gateway> {
  [
    gateway("A", 9, [:card]),
    gateway("B", 9, [:card]),
    gateway("C", 9, [:card]),
    gateway("D", 9, [:bank]),
  ]
}

fn set(shares: [Share], at: Size, wanted: Percent) -> List<Int> {
  if not fits(shares, four(), :card) { panic("the test's shares don't fit") }
  with_share(shares, four(), :card, at, wanted).map(share => Int(share.percent))
}

test "the other shares make up the difference, in proportion" {
  expect set(shares_of([50, 30, 20, 0]), 0, 75) == [75, 15, 10, 0]
  expect set(shares_of([50, 30, 20, 0]), 0, 0) == [0, 60, 40, 0]
}

test "a standby keeps a point wherever it's listed, until there's none to spare" {
  expect set(shares_of([1, 9, 90, 0]), 1, 98) == [1, 98, 1, 0]
  expect set(shares_of([90, 9, 1, 0]), 1, 98) == [1, 98, 1, 0]
  expect set(shares_of([1, 9, 90, 0]), 1, 100) == [0, 100, 0, 0]
}

test "shares that are all zero get equal parts" {
  expect set(shares_of([100, 0, 0, 0]), 0, 40) == [40, 30, 30, 0]
}

test "a share stops where the locks leave no more" {
  expect set(shares_of([50, 30, 20, 0], locked: [1]), 0, 95) == [70, 30, 0, 0]
}

test "a share doesn't move if it's locked, unsupported or the only free one" {
  expect set(shares_of([50, 30, 20, 0], locked: [0]), 0, 10) == [50, 30, 20, 0]
  expect set(shares_of([50, 30, 20, 0]), 3, 10) == [50, 30, 20, 0]
  expect set(shares_of([50, 30, 20, 0], locked: [1, 2]), 0, 10) == [50, 30, 20, 0]
}

test "a share that has lost its gateway goes to the free ones" {
  expect refit(shares_of([20, 30, 10, 40], locked: [0, 3]), four(), :card)
    == shares_of([20, 60, 20, 0], locked: [0])
}

test "locked shares take what's left over only if there are no others" {
  expect refit(shares_of([10, 20, 20, 50], locked: [0, 1, 2]), four(), :card)
    == shares_of([20, 40, 40, 0], locked: [0, 1, 2])
}

test "a type that no gateway supports has no shares" {
  expect refit(shares_of([20, 30, 10, 40]), four(), :wallet) == shares_of([0, 0, 0, 0])
}

test "shares that fit already are left alone" (a: Percent, b: Percent, locked: u8) {
  (low, high) = (min(a, b), max(a, b))
  shares = shares_of([low, high - low, 100 - high, 0], locked: [Int(locked) % 3])
  expect refit(shares, four(), :card) == shares
}
