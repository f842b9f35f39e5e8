import ./rules/helpers { abc_plan, card_shares, card_traffic, gateway, same_bank, throttled }

type Repeats = Int where 0 <= it <= 2

test "the CSV's lines can be told apart, whatever the splits' names" (draws: [(Repeats, Bool); 3]) {
  // A lock changes no figure, so the lines differ only in what they say of their split.
  splits = draws.map(((repeats, is_edited)) => Split {
    name: "A" + " (unsaved)".repeat(repeats),
    saved: card_shares([100]),
    draft: card_shares([100], locked: if is_edited { [0] } else { [] }),
  })

  plan = Plan.of(card_traffic(10), [gateway("G", 10, [:card])], splits) else return
  lines = to_csv(compare(plan, 100), plan, 100).lines().map(line => Text(line))
  expect Set.of(lines).size == lines.size
}

fn csv_lines(plan: Plan) -> List<Text> {
  to_csv(compare(plan, 100), plan, 100).lines().map(line => Text(line.trim()))
}

test "an incident adds a line to the CSV, after the outages, and changes no other" {
  expect csv_lines(abc_plan())[1] == "Only,Normal running,100,9000,1000,0,15300.00,Yes"
  expect csv_lines(abc_plan(incidents: [throttled(), same_bank()]))
    == csv_lines(abc_plan()) + [
      "Only,Incident: Throttled,100,9000,1000,0,16560.00,Yes",
      "Only,Incident: Same bank,100,5400,600,4000,16200.00,Yes",
    ]
}

test "the CSV says which incidents aren't counted" {
  lines = csv_lines(abc_plan(incidents: [same_bank(must_survive: false), throttled()]))
  expect lines[0].ends_with("Fees (INR),Saved,Counted")
  expect lines[1..5] == csv_lines(abc_plan())[1..].map(line => "{line},Yes")
  expect lines[5..] == [
    "Only,Incident: Same bank,100,5400,600,4000,16200.00,Yes,No",
    "Only,Incident: Throttled,100,9000,1000,0,16560.00,Yes,Yes",
  ]
}
