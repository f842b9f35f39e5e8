// A gateway is an outside firm that processes payments.
import json { Json }
import ./methods { ByMethod, Method }
import ./names { Name }

// The upper limits are far beyond any real sale, and keep every sum of money within an Int.
pub type PerMinute = Int where 0 <= it <= 10_000_000, "Enter a whole number from 0 to 1,00,00,000."
pub type Hundredths = Decimal(2)
pub type Rate = Hundredths where 0 <= it <= 100, "Enter a percentage from 0 to 100."
pub type FlatFee = Hundredths where 0 <= it <= 10_000, "Enter an amount from 0 to 10,000."

// What a gateway offers for one payment type. Rates are percentages, and the flat fee is in rupees.
pub data Terms { success_rate: Rate, fee_rate: Rate, flat_fee: FlatFee }

// The one capacity is shared by all payment types. A type that has no terms isn't supported.
pub data Gateway {
  key name: Name,
  capacity: PerMinute,
  terms: ByMethod<Terms?>,
  is_last_resort: Bool = false,
}

pub Gateway is Json

pub fn Gateway.supports(self, method: Method) -> Bool { @terms.at(method) is not none }

pub fn at_most_one_last_resort(gateways: [Gateway]) -> Bool {
  every later, gateway in gateways {
    every earlier in 0..later {
      not (gateways[earlier].is_last_resort and gateway.is_last_resort)
    }
  }
}

pub fn find_last_resort(gateways: [Gateway]) -> Size? {
  claim if at_most_one_last_resort(gateways) {
    every i, gateway in gateways { gateway.is_last_resort == (result == i) }
  }

  gateways.find_where(gateway => gateway.is_last_resort)
}

pub fn without_last_resort(gateways: [Gateway]) -> List<Gateway> {
  gateways.map(gateway => Gateway { ..gateway, is_last_resort: false })
}

pub fn names_where(gateways: [Gateway], is_wanted: fn(Size) -> Bool) -> List<Text> {
  var found = List<Text>()
  for i, gateway in gateways {
    if is_wanted(i) { found.push(gateway.name) }
  }

  found
}

// How many of the payments that a gateway receives go through, to the nearest whole payment.
pub fn Terms.completed(self, received: Int) -> Int {
  proved require received >= 0
  claim 0 <= result <= received
  claim -5000 < result * 10_000 - received * @success_rate.units <= 5000

  (received * @success_rate.units + 5000) / 10_000
}

// The fee on one completed payment, in hundredths of a paisa.
pub spec fn Terms.exact_fee(self, rupees: Int) -> Int {
  @flat_fee.units * 100 + rupees * @fee_rate.units
}

// The fees on some completed payments, to the nearest paisa. A failed payment costs nothing.
pub fn Terms.cost(self, completed: Int, average_rupees: Int) -> Int {
  proved require completed >= 0 and average_rupees >= 0
  claim result >= 0 and -50 < result * 100 - completed * @exact_fee(average_rupees) <= 50

  completed * @flat_fee.units + (completed * average_rupees * @fee_rate.units + 50) / 100
}

test "a fee is a percentage of the payment plus a flat amount" {
  terms = Terms { success_rate: 92.5, fee_rate: 1.75, flat_fee: 0.5 }
  expect terms.completed(1000) == 925
  expect terms.completed(20) == 19
  expect terms.cost(10, 2000) == 35_500
  expect terms.cost(1, 1) == 52
  expect terms.cost(0, 2000) == 0
}
