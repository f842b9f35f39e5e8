import ./helpers { card_shares, gateway, shares_of }

fn adapted(change: GatewayChange) -> Shares {
  gateways = [gateway("A", 9, [:card]), gateway("B", 9, [:card]), gateway("C", 9, [:card])]
  shares = card_shares([50, 30, 20], locked: [2])
  if not all_fit(shares, gateways) { panic("the test's shares don't fit") }
  change.adapt(shares, gateways)
}

test "a new gateway gets no share, except of a type that it alone supports" {
  shares = adapted(:add(gateway("D", 9, [:card, :bank])))
  expect shares.card == shares_of([50, 30, 20, 0], locked: [2])
  expect shares.bank == shares_of([0, 0, 0, 100])
}

test "shares and locks stay with their gateways when another is removed" {
  expect adapted(:remove(0)).card == shares_of([80, 20], locked: [1])
}

test "a gateway that drops a type loses its share, and its lock" {
  expect adapted(:update(2, gateway("C", 9, [:wallet]))).card == shares_of([62, 38, 0])
}
