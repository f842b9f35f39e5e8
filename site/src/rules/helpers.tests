// Small gateways and shares for the tests to build on.
import ./gateways { Gateway, PerMinute, Terms }
import ./methods { Method, by_method }
import ./shares { Share }

pub const perfect = Terms { success_rate: 100, fee_rate: 0, flat_fee: 0 }

pub fn gateway(
  name: Str,
  capacity: PerMinute,
  methods: [Method],
  terms: Terms = perfect,
) -> Gateway {
  Gateway {
    name,
    capacity,
    terms: by_method(method => if methods.has(method) { some(terms) } else { none }),
  }
}

pub fn shares_of(percents: [Int], locked: List<Int> = []) -> List<Share> {
  List.filled_by(percents.size, i => Share { percent: percents[i], is_locked: locked.has(i) })
}
