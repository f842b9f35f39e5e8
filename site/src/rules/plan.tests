import ./faults { no_fault }
import ./helpers {
  abc_plan, card_trouble, cards_out, gateway, impaired, last_resorts, same_bank, standby_plan,
  with_last_resort,
}

fn incidents_after(change: GatewayChange, incidents: [Incident]) -> List<Incident> {
  var plan = abc_plan(incidents: incidents)
  plan.change_gateways(change)
  plan.incidents
}

test "incidents follow a gateway through a new name, capacity and terms" {
  incidents = [same_bank(must_survive: false), card_trouble()]
  expect incidents_after(:update(0, gateway("Asha", 5, [:card, :wallet])), incidents) == incidents
}

test "a new gateway is in no incident" {
  expect incidents_after(:add(gateway("D", 5, [:card])), [same_bank()])[0].faults
    == [:down, :down, no_fault, no_fault]
}

test "a gateway that's removed leaves every incident, and one that's left empty goes" {
  expect incidents_after(:remove(0), [cards_out(), same_bank(must_survive: false)])
    == [Incident { name: "Same bank", must_survive: false, faults: [:down, no_fault] }]
}

test "unticking a type takes away that gateway's outage of it, and nothing else" {
  everything = impaired(keeps: 5, out: [:card, :bank], falls: 7)
  mixed = Incident { name: "Mixed", faults: [everything, everything, :down] }
  expect incidents_after(:update(0, gateway("A", 5, [:bank])), [cards_out(), mixed, same_bank()])
    == [
      Incident { ..mixed, faults: [impaired(keeps: 5, out: [:bank], falls: 7), everything, :down] },
      same_bank(),
    ]
}

fn last_resorts_after(change: GatewayChange) -> List<Text> {
  var plan = with_last_resort(standby_plan(), "D")
  plan.change_gateways(change)
  last_resorts(plan)
}

test "a gateway that's saved as the last resort takes that from any other" {
  ticked = Gateway { ..gateway("F", 5, [:card]), is_last_resort: true }
  change = each(GatewayChange.add(ticked), :update(0, ticked), :update(3, ticked))
  expect last_resorts_after(change) == ["F"]
}

test "the last resort stays until it's unticked or removed" {
  plain = gateway("F", 5, [:card])
  for change in [GatewayChange.add(plain), :update(4, plain), :remove(0), :remove(4)] {
    expect last_resorts_after(change) == ["D"]
  }

  expect last_resorts_after(each(GatewayChange.update(3, plain), :remove(3))).is_empty()
}

test "naming a last resort changes no split and no incident" {
  before = standby_plan(incidents: [card_trouble()])
  after = with_last_resort(before, each("A", "D"))
  expect after.splits == before.splits and after.incidents == before.incidents
}
