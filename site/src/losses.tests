import ./rules/faults { Fault, no_fault }
import ./rules/helpers { abc_plan, gateway, impaired, quoted_in }

// An incident's faults at the gateways that have any.
fn affected(plan: Plan, incident: Incident) -> List<(Text, Fault)> {
  List
    .filled_by(plan.gateways.size, i => (Text(plan.gateways[i].name), incident.faults[i]))
    .filter(it => it.1 != no_fault)
}

type Kind = Int where 0 <= it <= 5

test "the question names just the incidents that then change, and those that then go" (
  kinds: [[Kind; 2]; 4],
  removes: Bool,
) {
  faults = [
    no_fault,
    Fault.down,
    impaired(out: [:card]),
    impaired(out: [:bank]),
    impaired(out: [:card, :bank]),
    impaired(out: [:card], falls: 1),
  ]
  incidents = List.filled_by(4, i => Incident {
    name: "No{i}",
    faults: [no_fault, faults[kinds[i][0]], faults[kinds[i][1] / 4]],
  })

  before = abc_plan(incidents: incidents.filter(it => it.affects_something()))
  change: GatewayChange = if removes { :remove(1) } else { :update(1, gateway("B", 9, [:bank])) }
  var after = copy before
  after.change_gateways(change)

  var changed = List<Text>(), gone = List<Text>()
  for incident in before.incidents {
    match after.find_incident(incident.name) {
      none => gone.push(incident.name)
      some(at) => if affected(after, after.incidents[at]) != affected(before, incident) {
        changed.push(incident.name)
      }
    }
  }

  sentences = (loss_warning(before, change) else "").split_text(". ").list().map(it => Text(it))
  expect sentences.filter(it => it.contains("will change")).flat_map(it => quoted_in(it)) == changed
  expect sentences.filter(it => it.contains("will be deleted")).flat_map(it => quoted_in(it))
    == gone
}
