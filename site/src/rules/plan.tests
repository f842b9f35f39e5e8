import ./faults { no_fault }
import ./helpers { abc_plan, card_trouble, cards_out, gateway, impaired, same_bank }

fn incidents_after(change: GatewayChange, incidents: [Incident]) -> List<Incident> {
  var plan = abc_plan(incidents: incidents)
  plan.change_gateways(change)
  plan.incidents
}

test "incidents follow a gateway through a new name, capacity and terms" {
  incidents = [same_bank(must_survive: false), card_trouble()]
  expect incidents_after(:update(0, gateway("Asha", 5, [:card, :wallet])), incidents) == incidents
}

test "a new gateway is in no incident" {
  expect incidents_after(:add(gateway("D", 5, [:card])), [same_bank()])[0].faults
    == [:down, :down, no_fault, no_fault]
}

test "a gateway that's removed leaves every incident, and one that's left empty goes" {
  expect incidents_after(:remove(0), [cards_out(), same_bank(must_survive: false)])
    == [Incident { name: "Same bank", must_survive: false, faults: [:down, no_fault] }]
}

test "unticking a type takes away that gateway's outage of it, and nothing else" {
  everything = impaired(keeps: 5, out: [:card, :bank], falls: 7)
  mixed = Incident { name: "Mixed", faults: [everything, everything, :down] }
  expect incidents_after(:update(0, gateway("A", 5, [:bank])), [cards_out(), mixed, same_bank()])
    == [
      Incident { ..mixed, faults: [impaired(keeps: 5, out: [:bank], falls: 7), everything, :down] },
      same_bank(),
    ]
}
