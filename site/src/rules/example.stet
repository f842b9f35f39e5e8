// The plan that a first visit shows. Its gateways and figures are made up.
import ./gateways { FlatFee, Gateway, PerMinute, Rate, Terms }
import ./methods { ByMethod }
import ./names { Name }
import ./plan { Plan, Split }
import ./shares { Percent, Share, Shares }
import ./traffic { Demand, Traffic }

pub fn example_plan() -> Plan {
  traffic = Traffic {
    card: Demand { per_minute: 42_000, average_rupees: 2400 },
    bank: Demand { per_minute: 60_000, average_rupees: 1100 },
    wallet: Demand { per_minute: 18_000, average_rupees: 450 },
  }

  gateways = [
    gateway("Kaveri", 60_000, terms(91, 1.6, 0), terms(93, 0, 2), terms(95, 1.5, 0)),
    gateway("Narmada", 45_000, terms(95, 1.95, 0), terms(96, 0, 4.5), none),
    gateway("Godavari", 46_000, none, terms(94.5, 0, 2.5), terms(96, 1.7, 0)),
    gateway("Teesta", 22_000, terms(88, 1.45, 1), none, terms(98, 1.9, 0)),
    gateway("Chenab", 32_000, terms(92.5, 2.1, 0), terms(90, 0.2, 3), terms(93, 1.4, 0)),
  ]
  splits = [
    split("Last Diwali", [50, 35, 0, 15, 0], [45, 25, 30, 0, 0], [45, 0, 35, 20, 0]),
    split("Low fees", [35, 0, 0, 65, 0], [60, 0, 40, 0, 0], [20, 0, 0, 0, 80]),
    split("Spread wide", [25, 35, 0, 25, 15], [30, 25, 35, 0, 10], [20, 0, 30, 35, 15]),
  ]

  Plan.of(traffic, gateways, splits) else panic("the example's shares don't add up")
}

fn terms(success_rate: Rate, fee_rate: Rate, flat_fee: FlatFee) -> Terms {
  Terms { success_rate, fee_rate, flat_fee }
}

fn gateway(name: Name, capacity: PerMinute, card: Terms?, bank: Terms?, wallet: Terms?) -> Gateway {
  Gateway { name, capacity, terms: ByMethod { card, bank, wallet } }
}

fn split(name: Name, card: [Percent], bank: [Percent], wallet: [Percent]) -> Split {
  shares = Shares { card: unlocked(card), bank: unlocked(bank), wallet: unlocked(wallet) }
  Split { name, saved: shares, draft: shares }
}

fn unlocked(percents: [Percent]) -> List<Share> { percents.map(percent => Share { percent }) }

expect example_plan().splits.size == 3
