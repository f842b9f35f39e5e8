import ./rules/example { example_plan }
import ./rules/helpers { abc_plan, card_shares, card_traffic, gateway, same_bank, throttled }

type Repeats = Int where 0 <= it <= 2

test "the CSV's lines can be told apart, whatever the splits' names" (draws: [(Repeats, Bool); 3]) {
  // A lock changes no figure, so the lines differ only in what they say of their split.
  splits = draws.map(((repeats, is_edited)) => Split {
    name: "A" + " (unsaved)".repeat(repeats),
    saved: card_shares([100]),
    draft: card_shares([100], locked: if is_edited { [0] } else { [] }),
  })

  plan = Plan.of(card_traffic(10), [gateway("G", 10, [:card])], splits) else return
  lines = to_csv(compare(plan, 100), plan, 100).lines().map(line => Text(line))
  expect Set.of(lines).size == lines.size
}

fn csv_lines(plan: Plan) -> List<Text> {
  to_csv(compare(plan, 100), plan, 100).lines().map(line => Text(line.trim()))
}

test "an incident adds a line to the CSV, after the outages, and changes no other" {
  expect csv_lines(abc_plan())[1] == "Only,Normal running,100,9000,1000,0,15300.00,Yes"
  expect csv_lines(abc_plan(incidents: [throttled(), same_bank()]))
    == csv_lines(abc_plan()) + [
      "Only,Incident: Throttled,100,9000,1000,0,16560.00,Yes",
      "Only,Incident: Same bank,100,5400,600,4000,16200.00,Yes",
    ]
}

test "the CSV says which incidents aren't counted" {
  lines = csv_lines(abc_plan(incidents: [same_bank(must_survive: false), throttled()]))
  expect lines[0].ends_with("Fees (INR),Saved,Counted")
  expect lines[1..5] == csv_lines(abc_plan())[1..].map(line => "{line},Yes")
  expect lines[5..] == [
    "Only,Incident: Same bank,100,5400,600,4000,16200.00,Yes,No",
    "Only,Incident: Throttled,100,9000,1000,0,16560.00,Yes,Yes",
  ]
}

test "the example, which has no last resort, has the CSV that it had before there were any" {
  expect csv_lines(example_plan())[1..13] == [
    "Last Diwali,Normal running,100,112410,7590,0,1871779.05,Yes",
    "Last Diwali,Kaveri down,100,106627,6373,7000,1826605.45,Yes",
    "Last Diwali,Narmada down,100,110818,8753,429,1645062.35,Yes",
    "Last Diwali,Godavari down,100,112689,7311,0,1904466.45,Yes",
    "Last Diwali,Teesta down,100,112664,7336,0,1924393.35,Yes",
    "Last Diwali,Chenab down,100,112410,7590,0,1871779.05,Yes",
    "Low fees,Normal running,100,110532,9468,0,1623082.60,Yes",
    "Low fees,Kaveri down,100,79570,6430,34000,907225.00,Yes",
    "Low fees,Narmada down,100,110532,9468,0,1623082.60,Yes",
    "Low fees,Godavari down,100,88309,8091,23600,1425882.60,Yes",
    "Low fees,Teesta down,100,91536,6864,21600,943972.20,Yes",
    "Low fees,Chenab down,100,97671,8329,14000,1433801.05,Yes",
  ]
}
