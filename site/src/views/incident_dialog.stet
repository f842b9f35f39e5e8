// The form that adds or changes an incident.
import unicode
import widgets/dialog
import ../rules/faults { Fault, Impairment, no_fault }
import ../rules/gateways { Gateway }
import ../rules/incidents { Incident }
import ../rules/methods { Method }
import ../rules/names { max_incident_name, name_problem }
import ../workspace
import ./forms { watch_saved }

// One gateway's line of the form. What's been typed is kept while Down is ticked, but isn't saved.
data FaultForm { gateway: Gateway, is_down: Bool = false, impairment: Impairment = Impairment {} }

fn forms_for(at: Size?) -> List<FaultForm> {
  gateways = workspace.plan.gateways
  List.filled_by(gateways.size, i => {
    fault = at.map(position => workspace.plan.incidents[position].faults[i]) else no_fault
    match fault {
      :down => FaultForm { gateway: gateways[i], is_down: true }
      :up(impairment) => FaultForm { gateway: gateways[i], impairment }
    }
  })
}

fn FaultForm.fault(self) -> Fault {
  if @is_down { :down } else { Fault.up(@impairment).limited_to(@gateway) }
}

// Lines the form up with the gateways, which another tab may have changed while it was open. A
// name that's been replaced by another in the same place counts as renamed.
fn following(forms: [FaultForm], gateways: [Gateway]) -> List<FaultForm> {
  List.filled_by(gateways.size, i => {
    gateway = gateways[i]
    is_renamed =
      forms.size == gateways.size and gateways.all(other => other.name != forms[i].gateway.name)
    form = forms.first_where(it => it.gateway.name == gateway.name)
      else if is_renamed { forms[i] } else { FaultForm { gateway } }
    FaultForm { ..form, gateway }
  })
}

fn filled_in(forms: [FaultForm]) -> List<(Text, Fault)> {
  forms.map(form => (Text(form.gateway.name), form.fault())).filter(it => it.1 != no_fault)
}

// `at` is the incident's position, or none for a new one.
pub view IncidentDialog(at: Size?, on.close) {
  live current = at.map(i => copy workspace.plan.incidents[i])
  live old_name = @current.map(incident => Text(incident.name))
  live effect = @current.map(it => (it.must_survive, it.affected(workspace.plan.gateways)))
  live saved = watch_saved(@effect, "incident")
  var name: Text = @old_name else ""
  var must_survive = @current?.must_survive else true
  var forms = forms_for(at)
  var problem: Text? = none

  fn find_problem(typed: [(Text, Fault)]) -> Text? {
    if @saved.take_warning() is some(warning) { return warning }
    if filled_in(@forms) != typed {
      return "Another browser tab has changed a gateway in this incident. Check the form, and save again."
    }

    taken = workspace.plan.incident_names().filter(other => other != @old_name)
    if name_problem(@name, taken, max_incident_name) is some(problem) { return problem }
    if typed.is_empty() {
      return "This incident affects nothing. Say what goes wrong at one or more gateways."
    }

    none
  }

  fn submit() {
    typed = filled_in(@forms)
    @forms = following(@forms, workspace.plan.gateways)
    @problem = find_problem(typed)
    if @problem is not none { return }

    faults = @forms.map(form => form.fault())
    if save(at, Incident { name: unicode.trim(@name), must_survive: @must_survive, faults }) {
      on.close()
    }
  }

  title = if @old_name is some(known) { "Change “{known}”" } else { "New incident" }

  // An AlertDialog ignores a click outside, which would lose a half-filled form.
  <dialog.AlertDialog class="incident-dialog" aria-label={title} on.close={on.close()}>
    <form on.submit={submit()}>
      <h2>{title}</h2>
      <label>"Name" <input autofocus maxlength={max_incident_name} value={edit @name}/></label>
      <p class="footnote">
        "A gateway is either down, or has any mix of the other three. Leave blank whatever isn’t affected."
      </p>
      <div class="fault-forms">
        <div class="fault-form titles" aria-hidden="true">
          <small class="gateway-title">"Gateway"</small>
          <small>"Capacity kept %"</small>
          <small>"Success fall, points"</small>
          <small>"Types out"</small>
        </div>
        for i, _ in @forms key i { <FaultFields form={edit @forms[i]}/> }
      </div>
      <div>
        <label><input type="checkbox" checked={edit @must_survive}/>"Must survive"</label>
        <p class="footnote">
          "If this is ticked, the incident counts in the verdict, “Worst case”, “Holds to” and suggestions."
        </p>
      </div>
      if @problem is some(problem) { <p class="danger" role="alert">{problem}</p> }
      <footer>
        <button type="button" on.click={on.close()}>"Cancel"</button>
        <button class="primary">"Save incident"</button>
      </footer>
    </form>
  </dialog.AlertDialog>
}

view FaultFields(edit form: FaultForm) {
  name = @form.gateway.name

  <div class="fault-form" role="group" aria-label={name}>
    <b>{name}</b>
    <label class="is-down">
      <input type="checkbox" aria-label="{name} is down" checked={edit @form.is_down}/>"Down"
    </label>
    <label>
      <small class="phone-title">"Capacity kept %"</small>
      <input
        inputmode="numeric"
        aria-label="{name}’s capacity kept, in percent"
        disabled={@form.is_down}
        value={edit @form.impairment.capacity_percent}
      />
    </label>
    <label>
      <small class="phone-title">"Success fall, points"</small>
      <input
        inputmode="numeric"
        aria-label="{name}’s success fall, in points"
        disabled={@form.is_down}
        value={edit @form.impairment.success_fall}
      />
    </label>
    <div class="types-out">
      <small class="phone-title">"Types out"</small>
      for method in Method.all {
        if @form.gateway.supports(method) {
          <label class="out-{method.name}">
            <input
              type="checkbox"
              aria-label="{name}’s {method.name} payments are out"
              disabled={@form.is_down}
              checked={edit @form.impairment.types_out.at(method)}
            />
            {method.label}
          </label>
        }
      }
    </div>
  </div>
}

// A new incident is opened at once.
fn save(at: Size?, incident: Incident) -> Bool {
  if at is some(i) {
    return workspace.change_keeping_scenario(it => it.set_incident(i, incident))
  }

  is_added = workspace.change(it => it.add_incident(incident))
  if is_added {
    workspace.show_scenario(:incident(workspace.plan.incidents.size - 1))
  }

  is_added
}
