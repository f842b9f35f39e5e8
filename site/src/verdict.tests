import ./rules/drill { run_drill }
import ./rules/helpers {
  abc_gateways, abc_shares, abc_traffic, card_shares, card_traffic, card_trouble, flaky, same_bank,
  throttled, with_capacities,
}
import ./rules/incidents { Incident }

// A's share is 400, and the others have 200 each. Without A they're sent 400 each.
fn verdict_for(capacities: [Int]) -> Text {
  gateways = with_capacities(capacities)
  verdict(gateways, run_drill(card_traffic(800), 100, gateways, [], card_shares([50, 25, 25]))).text
}

test verdict_for {
  [800, 400, 400] => "Survives every outage, and swamps no gateway"
  [800, 399, 401] => "Survives every outage, but only by filling a gateway"
  [800, 200, 800] => "Survives every outage, but only by filling a gateway"
  [800, 399, 400] => "Turns payments away if A goes down"
  [400, 399, 800] => "Turns payments away if C goes down"
  [400, 399, 400] => "Turns payments away in 2 of 3 outages"
  [400, 200, 200] => "Turns payments away in 3 of 3 outages"
  [400, 200, 199] => "Turns payments away even with every gateway up"
}

fn verdict_with(incidents: [Incident], surge: Int = 100) -> Text {
  verdict(
    abc_gateways(),
    run_drill(abc_traffic(), surge, abc_gateways(), incidents, abc_shares()),
  ).text
}

test "the verdict tells incidents from outages, and names one that alone turns payments away" {
  expect verdict_with([]) == "Survives every outage, and swamps no gateway"
  expect verdict_with([flaky()])
    == "Survives every outage and counted incident, and swamps no gateway"
  expect verdict_with([throttled()])
    == "Survives every outage and counted incident, but only by filling a gateway"
  expect verdict_with([flaky(), same_bank()]) == "Turns payments away in the incident “Same bank”"
  expect verdict_with([flaky(), same_bank(), card_trouble()])
    == "Turns payments away in 2 of 3 counted incidents"
  expect verdict_with([flaky()], surge: 125) == "Turns payments away if A goes down"
  expect verdict_with([same_bank()], surge: 125)
    == "Turns payments away in 1 of 3 outages and 1 of 1 counted incident"
}

test "an incident that needn't be survived doesn't change a word of the verdict" {
  uncounted = Incident { ..each(throttled(), same_bank()), must_survive: false }
  surge = each(100, 125)
  expect verdict_with([uncounted], surge: surge) == verdict_with([], surge: surge)
  expect verdict_with([uncounted, card_trouble()], surge: surge)
    == verdict_with([card_trouble()], surge: surge)
}
