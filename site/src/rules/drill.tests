import ./helpers { card_shares, card_traffic, gateway }

fn pair() -> List<Gateway> { [gateway("A", 1300, [:card]), gateway("B", 2500, [:card])] }

test "each gateway is knocked out in turn" {
  drill = run_drill(card_traffic(2000), 100, pair(), card_shares([50, 50]))
  expect [none, some(0), some(1)].map(down => drill.scenario(down).totals().completed)
    == [2000, 2000, 1300]
  expect drill.turned_away() == 700 and drill.fewest_completed() == 1300
}

test "headroom is the heaviest traffic that every scenario can carry" {
  expect headroom(card_traffic(1000), pair(), card_shares([50, 50])) == 130
  expect headroom(card_traffic(1001), pair(), card_shares([50, 50])) == 125
  expect headroom(card_traffic(0), pair(), card_shares([50, 50])) == max_surge
  expect headroom(card_traffic(1000), pair(), card_shares([0, 100])) is none
}
