// The plan's incidents, with what goes wrong in each.
import fields
import icons { Icon }
import extra/data_table { column }
import ../labels { fault_label }
import ../rules/incidents { Incident }
import ../rules/plan { max_incidents }
import ../workspace
import ./deleting { delete }
import ./forms { Editing, OpenForm }
import ./incident_dialog { IncidentDialog }

data Row { at: Size, name: Text }
Row is fields.Fields

live incidents = workspace.plan.incidents

pub view IncidentTable() {
  var editing: Editing? = none
  live rows = List.filled_by(@incidents.size, at => Row { at, name: @incidents[at].name })
  live columns = [
    column("name", "Incident", sortable: false, cell_class: "wrap"),
    column("faults", "What goes wrong", cell_class: "wrap", has_data: false),
    column("must_survive", "Must survive", has_data: false),
    data_table.actions_column("Edit or delete", width: 96),
  ]
  live table = data_table.table(@rows, row => row.name, @columns)
  is_full = @incidents.size == max_incidents

  <section id="incidents" class="panel" aria-labelledby="incidents-title">
    <header>
      <hgroup>
        <h2 id="incidents-title">"Incidents"</h2>
        <p>
          "Each is one more scenario for every split. They don’t change your gateways or shares."
        </p>
      </hgroup>
      <button disabled={is_full} on.click={@editing = :new}>
        <Icon name={icons.plus}/>"Add incident"
      </button>
    </header>
    if is_full {
      <p class="footnote">"A plan holds {max_incidents} incidents. Delete one to add another."</p>
    }
    if @incidents.is_empty() {
      <p class="no-incidents">
        "Gateways seldom fail cleanly, one at a time. Add an incident to rehearse one that throttles you, drops its cards, or stays up and fails payments, or two that go down together."
      </p>
    } else {
      <data_table.Table table={@table} label="Incidents">
        view cell(row, field) {
          incident = @incidents.get(row.at) else return
          match field {
            "name" => <strong class="incident-name">{row.name}</strong>
            "faults" => <Faults incident={incident}/>
            "must_survive" => <MustSurvive at={row.at} incident={incident}/>
            else => <div class="row-buttons">
              <button
                class="ghost icon"
                aria-label="Edit incident {row.name}"
                on.click={@editing = :existing(row.name)}
              >
                <Icon name={icons.pencil}/>
              </button>
              <button
                class="ghost icon"
                aria-label="Delete incident {row.name}"
                on.click={await delete(:incident(row.at))}
              >
                <Icon name={icons.trash_2}/>
              </button>
            </div>
          }
        }
      </data_table.Table>
    }
  </section>
  <OpenForm editing={@editing} names={workspace.plan.incident_names()} is_full={is_full}>
    view form(at) { <IncidentDialog at={at} on.close={@editing = none}/> }
  </OpenForm>
}

view Faults(incident: Incident) {
  <div class="faults">
    for i, (gateway, fault) in incident.affected(workspace.plan.gateways) key i {
      <div>"{gateway}: " <span class="muted">{fault_label(fault)}</span></div>
    }
  </div>
}

view MustSurvive(at: Size, incident: Incident) {
  <label class="must-survive">
    <input
      type="checkbox"
      aria-label="Must survive {incident.name}"
      checked={incident.must_survive}
      on.change={workspace.change(it => it.set_incident(at, Incident {
        ..incident,
        must_survive: checked,
      }))}
    />
    if not incident.must_survive { <span class="badge">"Not counted"</span> }
  </label>
}
