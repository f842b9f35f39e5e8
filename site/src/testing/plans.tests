// The plans that the page tests open. Those that the rules' tests use too are in
// rules/helpers.tests.
import ../rules/example { example_plan }
import ../rules/faults { Fault, no_fault }
import ../rules/gateways { Terms }
import ../rules/helpers { gateway, impaired, plan_of, saved_split, shares_of }
import ../rules/incidents { Incident }
import ../rules/methods { Method, by_method }
import ../rules/plan { Plan, Split, max_gateways, max_splits }
import ../rules/shares { Shares }
import ../rules/traffic { Demand, Traffic }

// This is small enough to work out by hand. A completed payment costs ₹10 by card, ₹2 by bank and
// ₹1 by wallet at Asha. It costs ₹6 by card and ₹2 by bank at Bela, and always ₹3 at Chand.
pub fn small_plan() -> Plan {
  traffic = Traffic {
    card: Demand { per_minute: 1000, average_rupees: 500 },
    bank: Demand { per_minute: 400, average_rupees: 100 },
    wallet: Demand { per_minute: 100, average_rupees: 50 },
  }

  asha = Terms { success_rate: 90, fee_rate: 2, flat_fee: 0 }
  bela = Terms { success_rate: 80, fee_rate: 1, flat_fee: 1 }
  chand = Terms { success_rate: 50, fee_rate: 0, flat_fee: 3 }
  gateways = [
    gateway("Asha", 2000, [:card, :bank, :wallet], terms: asha),
    gateway("Bela", 850, [:card, :bank], terms: bela),
    gateway("Chand", 700, [:card, :wallet], terms: chand),
  ]
  splits = [
    split("Mixed", [50, 30, 20], [50, 50, 0], [100, 0, 0]),
    split("Safe", [80, 8, 12], [50, 50, 0], [50, 0, 50]),
  ]
  plan_of(traffic, gateways, splits)
}

// Any nine of its ten gateways are too few for the traffic.
pub fn diwali_plan() -> Plan {
  terms = Terms { success_rate: 93, fee_rate: 1.5, flat_fee: 1 }
  names =
    "Kaveri Narmada Godavari Teesta Chenab Yamuna Sutlej Tapti Mahanadi Krishna".words().list()
  gateways = names.map(name => gateway(name, 12_500, Method.all, terms: terms))
  even = [10; 10]
  splits = List.filled_by(12, i => split("Diwali plan {i + 1}", even, even, even))
  plan_of(example_plan().traffic, gateways, splits)
}

// Every count, amount and name is as large as the page allows.
pub fn largest_plan() -> Plan {
  terms = Terms { success_rate: 100, fee_rate: 100, flat_fee: 10_000 }
  gateways = List.filled_by(
    max_gateways,
    i => gateway("Brahmaputra Payments No{i}", 10_000_000, Method.all, terms: terms),
  )
  shares = by_method(_ => shares_of([30, 20, 15, 10, 8, 6, 5, 3, 2, 1]))
  splits = List.filled_by(
    max_splits,
    i => saved_split("The split agreed at Tuesday’s meeting {i}", shares),
  )

  traffic = by_method(_ => Demand { per_minute: 10_000_000, average_rupees: 1_000_000 })
  plan_of(traffic, gateways, splits)
}

// Fills a plan with incidents that have the longest names, and the longest account of a fault.
pub fn with_six_incidents(plan: Plan) -> Plan {
  var full = plan
  for at in 0..6 {
    faults = List.filled_by(plan.gateways.size, i => match (i + at) % 4 {
      0 => impaired(keeps: 99, out: Method.all, falls: 100).limited_to(plan.gateways[i])
      1 => impaired(keeps: 50)
      2 => Fault.down
      else => no_fault
    })

    name = "The outage we had at last year’s sale, {at}"
    full.add_incident(Incident { name, must_survive: at != 4, faults })
  }

  full
}

fn split(name: Str, card: [Int], bank: [Int], wallet: [Int]) -> Split {
  saved_split(name, Shares {
    card: shares_of(card),
    bank: shares_of(bank),
    wallet: shares_of(wallet),
  })
}
