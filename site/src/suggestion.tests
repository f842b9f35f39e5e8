fn figures(turned_away: Int, price: Fee? = none, fee: Fee? = none) -> Figures {
  Figures { turned_away, normal_overflow: 0, worst_case: 0, completed: 0, price, fee }
}

test "a rise in the fees shows, however small it is and however large they are" {
  (before, after, rise) = each(
    (Fee { paise: 100, payments: 1 }, Fee { paise: 10_004, payments: 100 }, "₹1.0000 to ₹1.0004"),
    (
      Fee { paise: 500_000, payments: 1 },
      Fee { paise: 500_020, payments: 1 },
      "₹5,000.00 to ₹5,000.20",
    ),
    (
      Fee { paise: 6_000_000_000_000_001, payments: 60_000_000 },
      Fee { paise: 5_999_999_900_000_001, payments: 59_999_999 },
      "₹10,00,000.000000000166666667 to ₹10,00,000.000000000166666669",
    ),
    (
      Fee { paise: 600_000_000_000_000_001, payments: 6_000_000_000 },
      Fee { paise: 599_999_990_000_000_001, payments: 5_999_999_900 },
      "₹10,00,000.00000000000166666667 to ₹10,00,000.00000000000166666669",
    ),
  )
  expect trade_off(:cheap, figures(7, price: after), figures(123_456, price: before))
    == "The price rose from {rise}, but the payments turned away, over all scenarios, fell from 1,23,456 to 7."
  expect fee_note(figures(0, fee: after), figures(0, fee: before))
    == "The fees for each completed payment rose from {rise}, but the price hasn’t risen."
  expect fee_note(figures(0, fee: before), figures(0, fee: after)) is none
  expect fee_note(figures(0, fee: before), figures(0, fee: before)) is none
}

test "shares that complete nothing have no fee for each payment to quote" {
  completing = figures(0, fee: Fee { paise: 250, payments: 2 })
  expect fee_note(figures(0), completing)
    == "The fees for each completed payment were ₹1.25. The price hasn’t risen, but now nothing completes in normal running."
  expect fee_note(completing, figures(0)) is none
}
