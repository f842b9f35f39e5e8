import ./rules/drill { run_drill }
import ./rules/helpers { card_shares, card_traffic, gateway }

fn three(capacities: [Int]) -> List<Gateway> {
  List.filled_by(3, i => gateway(["A", "B", "C"][i], capacities[i], [:card]))
}

// A's share is 400, and the others have 200 each. Without A they're sent 400 each.
fn verdict_for(capacities: [Int]) -> Text {
  gateways = three(capacities)
  verdict(gateways, run_drill(card_traffic(800), 100, gateways, card_shares([50, 25, 25]))).text
}

test verdict_for {
  [800, 400, 400] => "Survives every outage, and swamps no gateway"
  [800, 399, 401] => "Survives every outage, but only by filling a gateway"
  [800, 200, 800] => "Survives every outage, but only by filling a gateway"
  [800, 399, 400] => "Turns payments away if A goes down"
  [400, 399, 800] => "Turns payments away if C goes down"
  [400, 399, 400] => "Turns payments away in 2 of 3 outages"
  [400, 200, 200] => "Turns payments away in 3 of 3 outages"
  [400, 200, 199] => "Turns payments away even with every gateway up"
}

test "an idle gateway that goes down loses nothing" {
  gateways = three([800, 800, 800])
  drill = run_drill(card_traffic(800), 100, gateways, card_shares([50, 50, 0]))
  expect steps(gateways, drill.outages[2]) == ["C is down, but had no traffic to lose."]
}

test "the story says why overflow passed a gateway by" {
  gateways = three([800, 200, 800])
  drill = run_drill(card_traffic(800), 100, gateways, card_shares([50, 25, 25]))
  expect steps(gateways, drill.normal) == ["Every gateway has room for its share."]
  expect steps(gateways, drill.outages[0])[1..] == [
    "An overflow of 400 spills to C. It all fits.",
    "B filled up exactly, and so had no room for the overflow that was left.",
  ]
}
