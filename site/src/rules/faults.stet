// What can go wrong at a gateway. A scenario has a fault for each gateway, in the same order.
import json { Json }
import ./gateways { Gateway, Hundredths, Terms }
import ./methods { Method, Methods, by_method, no_methods }

pub type KeptPercent = Int where 1 <= it <= 99, "Enter a whole number from 1 to 99."
pub type Points = Int where 1 <= it <= 100, "Enter a whole number from 1 to 100."

// What's wrong with a gateway that's still up, if anything.
pub data Impairment {
  capacity_percent: KeptPercent? = none,
  types_out: Methods = no_methods,
  success_fall: Points? = none,
}

pub type Fault = down | up(Impairment)
pub Fault is Json

pub const no_fault: Fault = :up(Impairment {})

// The faults of normal running, or of a single outage.
pub fn only_down(down: Size?, gateways: [Gateway]) -> List<Fault> {
  claim result.size == gateways.size
  claim every i, fault in result {
    if down == i { fault == :down } else { fault == no_fault }
  }

  List.filled_by(gateways.size, i => if down == i { Fault.down } else { no_fault })
}

pub fn Fault.capacity_left(self, capacity: Int) -> Int {
  proved require capacity >= 0
  claim 0 <= result <= capacity
  claim match self {
    :down => result == 0
    :up(impairment) => 0 <= capacity * (impairment.capacity_percent else 100) - result * 100 < 100
  }

  :up(impairment) = self else return 0
  percent = impairment.capacity_percent else return capacity
  capacity * percent / 100
}

pub fn Fault.types_out(self) -> Methods {
  claim every method: Method {
    result.at(method) == (self is :up(impairment) and impairment.types_out.at(method))
  }

  if self is :up(impairment) { impairment.types_out } else { no_methods }
}

// A gateway can't have a type out that it doesn't support.
pub fn Fault.limited_to(self, gateway: Gateway) -> Fault {
  claim every method: Method {
    result.types_out().at(method) == (@types_out().at(method) and gateway.supports(method))
  }

  // The rest of the fault stays as it was.
  claim match self {
    :down => result == :down
    :up(was) => result is :up(now)
      and now.capacity_percent == was.capacity_percent
      and now.success_fall == was.success_fall
  }

  :up(impairment) = self else return :down
  types_out = by_method(method => impairment.types_out.at(method) and gateway.supports(method))
  :up(Impairment { ..impairment, types_out })
}

// The terms that a gateway works on while it has this fault.
pub fn Fault.lowered(self, terms: Terms) -> Terms {
  spec points = if self is :up(impairment) { impairment.success_fall else 0 } else { 0 }
  claim result.success_rate.units == max(terms.success_rate.units - points * 100, 0)
  claim result.fee_rate == terms.fee_rate and result.flat_fee == terms.flat_fee

  :up(impairment) = self else return terms
  fall = impairment.success_fall else return terms
  Terms { ..terms, success_rate: Hundredths.units(max(terms.success_rate.units - fall * 100, 0)) }
}
