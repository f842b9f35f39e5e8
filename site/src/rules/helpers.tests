// Small gateways, shares, faults and plans for the tests to build on.
import ./faults { Fault, Impairment, KeptPercent, Points, no_fault }
import ./gateways { FlatFee, Gateway, Hundredths, PerMinute, Rate, Terms }
import ./incidents { Incident }
import ./methods { Method, by_method }
import ./plan { Plan, Split }
import ./shares { Share, Shares }
import ./traffic { Demand, Traffic }

pub const perfect = Terms { success_rate: 100, fee_rate: 0, flat_fee: 0 }

pub fn gateway(
  name: Str,
  capacity: PerMinute,
  methods: [Method],
  terms: Terms = perfect,
) -> Gateway {
  Gateway {
    name,
    capacity,
    terms: by_method(method => if methods.has(method) { some(terms) } else { none }),
  }
}

pub fn card_gateway(
  name: Str,
  capacity: PerMinute,
  flat_fee: FlatFee,
  success_rate: Rate = 100,
) -> Gateway {
  gateway(name, capacity, [:card], terms: Terms { success_rate, fee_rate: 0, flat_fee })
}

// Gateways A, B and C, which take only cards.
pub fn with_capacities(capacities: [Int]) -> List<Gateway> {
  List.filled_by(3, i => gateway(["A", "B", "C"][i], capacities[i], [:card]))
}

pub fn shares_of(percents: [Int], locked: List<Int> = []) -> List<Share> {
  List.filled_by(percents.size, i => Share { percent: percents[i], is_locked: locked.has(i) })
}

pub fn card_shares(percents: [Int], locked: List<Int> = []) -> Shares {
  unused = List.filled(percents.size, Share {})
  Shares { card: shares_of(percents, locked), bank: unused, wallet: unused }
}

pub fn card_traffic(per_minute: PerMinute) -> Traffic {
  idle = Demand { per_minute: 0, average_rupees: 100 }
  Traffic { card: Demand { ..idle, per_minute }, bank: idle, wallet: idle }
}

pub fn saved_split(name: Str, shares: Shares) -> Split {
  Split { name, saved: shares, draft: shares }
}

pub fn plan_of(traffic: Traffic, gateways: [Gateway], splits: [Split]) -> Plan {
  Plan.of(traffic, gateways, splits) else panic("the test's plan breaks a rule")
}

// A plan whose one split is called "Only".
pub fn one_split_plan(traffic: Traffic, gateways: [Gateway], shares: Shares) -> Plan {
  plan_of(traffic, gateways, [saved_split("Only", shares)])
}

pub fn impaired(
  keeps: KeptPercent? = none,
  out: List<Method> = [],
  falls: Points? = none,
) -> Fault {
  :up(Impairment {
    capacity_percent: keeps,
    types_out: by_method(method => out.has(method)),
    success_fall: falls,
  })
}

// The gateways, shares and traffic that the tests of incidents start from.
pub fn abc_gateways() -> List<Gateway> {
  [("A", 8000, 1), ("B", 6000, 2), ("C", 6000, 3)].map(((name, capacity, fee)) => {
    terms = Terms { success_rate: 90, fee_rate: 0, flat_fee: Hundredths.units(fee * 100) }
    gateway(name, capacity, [:card, :bank], terms: terms)
  })
}

pub fn abc_shares() -> Shares {
  Shares { ..card_shares([50, 30, 20]), bank: shares_of([50, 30, 20]) }
}

pub fn abc_traffic() -> Traffic {
  var traffic = card_traffic(6000)
  traffic.bank.per_minute = 4000
  traffic
}

pub fn abc_plan(incidents: List<Incident> = []) -> Plan {
  var plan = one_split_plan(abc_traffic(), abc_gateways(), abc_shares())
  for incident in incidents { plan.add_incident(incident) }

  plan
}

pub fn throttled() -> Incident {
  Incident { name: "Throttled", faults: [impaired(keeps: 50), no_fault, no_fault] }
}

pub fn cards_out() -> Incident {
  Incident { name: "Cards out", faults: [impaired(out: [:card]), no_fault, no_fault] }
}

pub fn flaky() -> Incident {
  Incident { name: "Flaky", faults: [impaired(falls: 40), no_fault, no_fault] }
}

pub fn same_bank(must_survive: Bool = true) -> Incident {
  Incident { name: "Same bank", must_survive, faults: [:down, :down, no_fault] }
}

pub fn card_trouble() -> Incident {
  Incident {
    name: "Card trouble",
    faults: [impaired(out: [:card]), impaired(out: [:card]), impaired(keeps: 50)],
  }
}

// The plan that the tests of the last resort start from. D and E are idle, at 0%.
pub fn standby_plan(incidents: List<Incident> = []) -> Plan {
  var plan = abc_plan(incidents: incidents)
  for (name, fee) in [("D", 5), ("E", 4)] {
    terms = Terms { success_rate: 90, fee_rate: 0, flat_fee: Hundredths.units(fee * 100) }
    plan.change_gateways(:add(gateway(name, 10_000, [:card, :bank], terms: terms)))
  }

  plan
}

pub fn with_last_resort(plan: Plan, name: Str) -> Plan {
  at = plan.find_gateway(name) else panic("the test's plan has no such gateway")
  var changed = plan
  changed.change_gateways(:update(at, Gateway { ..plan.gateways[at], is_last_resort: true }))
  changed
}

pub fn last_resorts(plan: Plan) -> List<Text> {
  plan.gateways.filter(it => it.is_last_resort).map(it => Text(it.name))
}

// The names that a sentence has in quotation marks.
pub fn quoted_in(sentence: Str) -> List<Text> {
  sentence.split_text("“").list()[1..].map(part => Text(part.cut_text("”").0))
}
