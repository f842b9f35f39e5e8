// There are two averages of the fees. The price is what "Lower fees" goes by, and takes no account
// of success rates. The fee per completed payment is what's really paid.
import ./gateways { Gateway, Terms }
import ./methods { by_method, total }
import ./outcome { Tally, Totals, Work, all_types }
import ./traffic { Traffic }

// An amount of money, kept as a fraction so that no rise is lost in rounding.
pub data ExactPaise { numerator: Int, denominator: Int } where denominator > 0

pub fn ExactPaise.is_above(self, other: ExactPaise) -> Bool {
  i128(@numerator) * other.denominator > i128(other.numerator) * @denominator
}

pub fn ExactPaise.rounded(self) -> Int { (@numerator + @denominator / 2) / @denominator }

pub data FeePerCompleted { paise: Int, completed: Int } where completed > 0

pub fn FeePerCompleted.amount(self) -> ExactPaise {
  ExactPaise { numerator: @paise, denominator: @completed }
}

// Returns none if nothing completed.
pub fn fee_per_completed(totals: Totals) -> FeePerCompleted? {
  if totals.completed <= 0 { return none }
  FeePerCompleted { paise: totals.cost, completed: totals.completed }
}

// The average fee of the payments that gateways receive, as if all of those completed. Those fees
// are added up in hundredths of a paisa, so that nothing is rounded.
pub data Price { hundredths_of_paise: Int, received: Int } where received > 0

pub fn Price.amount(self) -> ExactPaise {
  ExactPaise { numerator: @hundredths_of_paise, denominator: @received * 100 }
}

// Returns none if no gateway received anything.
pub fn price_of(works: [Work], gateways: [Gateway], traffic: Traffic) -> Price? {
  require works.size == gateways.size
  claim (result is none) == (all_received(works) <= 0)
  claim if result is some(price) {
    price.hundredths_of_paise == full_fees(works, gateways, traffic)
      and price.received == all_received(works)
  }

  var received = 0, hundredths_of_paise = 0
  for i, work in works {
    invariant received == all_received(works[..i])
      and hundredths_of_paise == full_fees(works[..i], gateways, traffic)

    received += all_types(work).received()
    hundredths_of_paise += total(by_method(method => {
      terms = gateways[i].terms.at(method) else return 0

      // What a hundred payments cost in paise is what one costs in hundredths of a paisa.
      work.at(method).received() * terms.cost(100, traffic.at(method).average_rupees)
    }))
  }

  if received > 0 { Price { hundredths_of_paise, received } } else { none }
}

pub spec fn all_received(works: [Work]) -> Int {
  works.sum(work => work.card.completed + work.bank.completed + work.wallet.completed)
    + works.sum(work => work.card.failed + work.bank.failed + work.wallet.failed)
}

// What the gateways would charge if all that they received completed, in hundredths of a paisa.
pub spec fn full_fees(works: [Work], gateways: [Gateway], traffic: Traffic) -> Int {
  range_list(0, works.size).sum(i => {
    (work, terms) = (works[i], gateways[i].terms)
    full_fee(work.card, terms.card, traffic.card.average_rupees)
      + full_fee(work.bank, terms.bank, traffic.bank.average_rupees)
      + full_fee(work.wallet, terms.wallet, traffic.wallet.average_rupees)
  })
}

spec fn full_fee(tally: Tally, terms: Terms?, rupees: Int) -> Int {
  if terms is some(it) { (tally.completed + tally.failed) * it.exact_fee(rupees) } else { 0 }
}
