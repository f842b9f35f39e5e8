// Reads a plan file, and holds it to the rules of the forms. Those aren't claims of Plan, since a
// browser may already have saved a plan that breaks them, and would then lose it.
import json
import ./methods { Method }
import ./names { are_usable, max_gateway_name, max_incident_name, max_split_name, names_problem }
import ./plan { Plan }

pub data NotAPlan { reason: Text }

pub fn read_plan(text: Str) -> Plan {
  claim if succeeds { could_be_entered(result) }
  claim if json.decode<Plan>(text) returns written {
    if could_be_entered(written) { succeeds and result == written }
  }

  plan = json.decode<Plan>(text) catch problem { fail NotAPlan { reason: "{problem}" } }
  if form_problem(plan) is some(reason) { fail NotAPlan { reason } }
  plan
}

pub spec fn could_be_entered(plan: Plan) -> Bool {
  are_usable(plan.gateway_names(), max_gateway_name)
    and are_usable(plan.split_names(), max_split_name)
    and are_usable(plan.incident_names(), max_incident_name)
    and every gateway in plan.gateways {
      any method: Method { gateway.supports(method) }
    }
}

fn form_problem(plan: Plan) -> Text? {
  claim (result is none) == could_be_entered(plan)

  if names_problem(plan.gateway_names(), max_gateway_name) is some(problem) {
    return "gateway {problem}"
  }

  if names_problem(plan.split_names(), max_split_name) is some(problem) { return "split {problem}" }
  if names_problem(plan.incident_names(), max_incident_name) is some(problem) {
    return "incident {problem}"
  }

  useless = try plan.gateways.first_where(it => not Method.all.any(method => it.supports(method)))
  "gateway “{useless.name}” supports no payment type"
}
