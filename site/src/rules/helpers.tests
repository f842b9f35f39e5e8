// Small gateways and shares for the tests to build on.
import ./gateways { FlatFee, Gateway, PerMinute, Rate, Terms }
import ./methods { Method, by_method }
import ./shares { Share, Shares }
import ./traffic { Demand, Traffic }

pub const perfect = Terms { success_rate: 100, fee_rate: 0, flat_fee: 0 }

pub fn gateway(
  name: Str,
  capacity: PerMinute,
  methods: [Method],
  terms: Terms = perfect,
) -> Gateway {
  Gateway {
    name,
    capacity,
    terms: by_method(method => if methods.has(method) { some(terms) } else { none }),
  }
}

pub fn card_gateway(
  name: Str,
  capacity: PerMinute,
  flat_fee: FlatFee,
  success_rate: Rate = 100,
) -> Gateway {
  gateway(name, capacity, [:card], terms: Terms { success_rate, fee_rate: 0, flat_fee })
}

pub fn shares_of(percents: [Int], locked: List<Int> = []) -> List<Share> {
  List.filled_by(percents.size, i => Share { percent: percents[i], is_locked: locked.has(i) })
}

pub fn card_shares(percents: [Int], locked: List<Int> = []) -> Shares {
  unused = List.filled(percents.size, Share {})
  Shares { card: shares_of(percents, locked), bank: unused, wallet: unused }
}

pub fn card_traffic(per_minute: PerMinute) -> Traffic {
  idle = Demand { per_minute: 0, average_rupees: 100 }
  Traffic { card: Demand { ..idle, per_minute }, bank: idle, wallet: idle }
}
