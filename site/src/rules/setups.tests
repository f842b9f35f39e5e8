// Scenarios for the tests of `play` and of the steps, whether written out or generated.
import ./faults { Fault, Impairment, KeptPercent, no_fault }
import ./gateways { Gateway, Terms }
import ./helpers { card_traffic, gateway, impaired, standby_plan }
import ./methods { Method, by_method }
import ./outcome { Outcome }
import ./play { play }
import ./shares { Share, Shares, all_fit, refit }
import ./traffic { Surge, Traffic }

// All that `play` is given.
pub data Setup {
  traffic: Traffic,
  surge: Surge = 100,
  gateways: List<Gateway>,
  shares: Shares,
  faults: List<Fault>,
}

pub fn Setup.played(self) -> Outcome {
  if not all_fit(@shares, @gateways) or @faults.size != @gateways.size {
    panic("the test's shares or faults don't fit its gateways")
  }

  play(@traffic, @surge, @gateways, @shares, @faults)
}

// With A down at 150%, B and C are full, and 1,800 card and 1,200 bank payments are left for D, the
// last resort. D has this fault, and supports these types.
pub fn left_to_d(at_d: Fault, types: List<Method> = [:card, :bank]) -> Setup {
  var plan = standby_plan()
  terms = plan.gateways[3].terms.card else panic("D takes cards")
  d = Gateway { ..gateway("D", 10_000, types, terms: terms), is_last_resort: true }
  plan.change_gateways(:update(3, d))
  Setup {
    traffic: plan.traffic,
    surge: 150,
    gateways: plan.gateways,
    shares: plan.splits[0].saved,
    faults: [:down, no_fault, no_fault, at_d, no_fault],
  }
}

// What's generated is mostly round figures, so that a gateway is often exactly full.
const lakh = 100_000
type Lakhs = Int where 0 <= it <= 10
type Tenths = Int where 0 <= it <= 10
pub type Position = Int where 0 <= it <= 3
type Trouble = fine | down | round(kept: Tenths, out: List<Method>) | any(Impairment)

data DrawnGateway { capacity: Lakhs, lacks: List<Method>, trouble: Trouble }

// A test takes a Draw as its parameter. Three cuts divide each type into four shares.
pub data Draw {
  gateways: [DrawnGateway; 4],
  traffic: [Lakhs; 3],
  cuts: [[Tenths; 3]; 3],
  last_resort: Position?,
}

pub fn Draw.setup(self) -> Setup {
  terms = Terms { success_rate: 90, fee_rate: 1, flat_fee: 2 }
  gateways = List.filled_by(4, i => {
    types = Method.all.filter(method => not @gateways[i].lacks.has(method))
    Gateway {
      ..gateway(["A", "B", "C", "D"][i], @gateways[i].capacity * lakh, types, terms: terms),
      is_last_resort: @last_resort == i,
    }
  })

  var traffic = card_traffic(0)
  for method in Method.all { traffic.at(method).per_minute = @traffic[Int(method)] * lakh }

  shares = by_method(method => {
    cuts = [0] + @cuts[Int(method)].map(cut => cut * 10).sorted() + [100]
    refit(List.filled_by(4, i => Share { percent: cuts[i + 1] - cuts[i] }), gateways, method)
  })

  faults = List.filled_by(4, i => @gateways[i].trouble.fault().limited_to(gateways[i]))
  Setup { traffic, gateways, shares, faults }
}

fn Trouble.fault(self) -> Fault {
  match self {
    :fine => no_fault
    :down => :down
    :round(kept, out) => impaired(keeps: KeptPercent.of(kept * 10), out: out)
    :any(impairment) => :up(impairment)
  }
}
