import ./rules/fees { FeePerCompleted, Price }

fn figures(turned_away: Int, price: Price? = none, fee: FeePerCompleted? = none) -> Figures {
  Figures {
    turned_away,
    normal_overflow: 0,
    worst_case: 0,
    completed: 0,
    price,
    fee_per_completed: fee,
  }
}

fn price(hundredths_of_paise: Int, received: Int) -> Price {
  Price { hundredths_of_paise, received }
}

fn fee(paise: Int, completed: Int) -> FeePerCompleted { FeePerCompleted { paise, completed } }

test "a rise in the price shows, however small it is and however large the price" {
  (before, after, shown) = each(
    (price(10_000, 1), price(1_000_400, 100), "₹1.0000 to ₹1.0004"),
    (price(50_000_000, 1), price(50_002_000, 1), "₹5,000.00 to ₹5,000.20"),
    (
      price(600_000_000_000_000_100, 60_000_000),
      price(599_999_990_000_000_100, 59_999_999),
      "₹10,00,000.000000000166666667 to ₹10,00,000.000000000166666669",
    ),
    (
      price(600_000_000_000_000_001, 60_000_000),
      price(599_999_990_000_000_001, 59_999_999),
      "₹10,00,000.00000000000166666667 to ₹10,00,000.00000000000166666669",
    ),
  )
  expect trade_off(:cheap, figures(7, price: after), figures(123_456, price: before))
    == "The price rose from {shown}, but the payments turned away, over all scenarios, fell from 1,23,456 to 7."
}

test "so does a rise in the fees for each completed payment, and only a rise" {
  (before, after, shown) = each(
    (fee(100, 1), fee(10_004, 100), "₹1.0000 to ₹1.0004"),
    (fee(500_000, 1), fee(500_020, 1), "₹5,000.00 to ₹5,000.20"),
    (
      fee(6_000_000_000_000_001, 60_000_000),
      fee(5_999_999_900_000_001, 59_999_999),
      "₹10,00,000.000000000166666667 to ₹10,00,000.000000000166666669",
    ),
    (
      fee(600_000_000_000_000_001, 6_000_000_000),
      fee(599_999_990_000_000_001, 5_999_999_900),
      "₹10,00,000.00000000000166666667 to ₹10,00,000.00000000000166666669",
    ),
  )
  expect fee_note(figures(0, fee: after), figures(0, fee: before))
    == "The fees for each completed payment rose from {shown}, but the price hasn’t risen."
  expect fee_note(figures(0, fee: before), figures(0, fee: after)) is none
  expect fee_note(figures(0, fee: before), figures(0, fee: before)) is none
}

test "shares that complete nothing have no fee for each payment to quote" {
  completing = figures(0, fee: fee(250, 2))
  expect fee_note(figures(0), completing)
    == "The fees for each completed payment were ₹1.25. The price hasn’t risen, but now nothing completes in normal running."
  expect fee_note(completing, figures(0)) is none
}
