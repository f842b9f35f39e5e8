// An incident is a scenario that someone has named, with faults at one or more gateways.
import json { Json }
import ./faults { Fault, no_fault }
import ./gateways { Gateway }
import ./methods { Method }
import ./names { Name, are_distinct }

// It counts toward a split's verdict and figures only if it must be survived.
pub data Incident { key name: Name, must_survive: Bool = true, faults: List<Fault> }
pub Incident is Json

pub fn Incident.affects_something(self) -> Bool { @faults.any(fault => fault != no_fault) }

// The gateways that it affects, by name, with their faults.
pub fn Incident.affected(self, gateways: [Gateway]) -> List<(Text, Fault)> {
  List
    .filled_by(gateways.size, i => (Text(gateways[i].name), @faults[i]))
    .filter(it => it.1 != no_fault)
}

// It has a fault for each gateway, and takes out no type that isn't supported there.
pub fn Incident.lines_up_with(self, gateways: [Gateway]) -> Bool {
  @faults.size == gateways.size and every i, fault in @faults {
    Method.all.all(method => gateways[i].supports(method) or not fault.types_out().at(method))
  }
}

pub fn Incident.fits(self, gateways: [Gateway]) -> Bool {
  @lines_up_with(gateways) and @affects_something()
}

// Leaving some incidents out can't make two names the same.
pub proof fn stay_distinct(incidents: [Incident]) {
  require are_distinct(incidents, it => it.name)
  claim are_distinct(incidents.filter(it => it.affects_something()), it => it.name)

  if incidents.size > 0 { stay_distinct(incidents[..incidents.size - 1]) }
}
