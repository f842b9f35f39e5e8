import ./rules/helpers { card_shares, card_traffic, gateway }

type Repeats = Int where 0 <= it <= 2

test "the CSV's lines can be told apart, whatever the splits' names" (draws: [(Repeats, Bool); 3]) {
  // A lock changes no figure, so the lines differ only in what they say of their split.
  splits = draws.map(((repeats, is_edited)) => Split {
    name: "A" + " (unsaved)".repeat(repeats),
    saved: card_shares([100]),
    draft: card_shares([100], locked: if is_edited { [0] } else { [] }),
  })

  plan = Plan.of(card_traffic(10), [gateway("G", 10, [:card])], splits) else return
  lines = to_csv(compare(plan, 100), plan.gateways, 100).lines().map(line => Text(line))
  expect Set.of(lines).size == lines.size
}
