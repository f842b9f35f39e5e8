// Cost and completed payments for every split, in each scenario.
import browser
import icons { Icon }
import extra/data_table { Column, column }
import ../comparison { Entry, compare, is_counted, scenario_name, scenarios, to_csv }
import ../format
import ../rules/drill { Scenario }
import ../rules/plan { Plan }
import ../rules/traffic { max_surge, min_surge }
import ../workspace
import ./wide_table { WideTable }

pub view CompareTable() {
  live entries = compare(workspace.plan, workspace.surge)
  live summaries = @entries.map(entry => entry.summary)
  live columns = columns_for(workspace.plan)
  live table = data_table.table(@summaries, summary => summary.id, @columns)

  <section id="compare" class="panel" aria-labelledby="compare-title">
    <header>
      <hgroup>
        <h2 id="compare-title">"Every split, every outage"</h2>
        <p>
          "Payments completed and fees paid each minute, at {workspace.surge}% of forecast. Pick a cell to see what happened."
        </p>
      </hgroup>
      <button on.click={download(@entries)}><Icon name={icons.download}/>"Download CSV"</button>
    </header>
    <WideTable box="results">
      <data_table.Table
        id="results"
        table={@table}
        label="Splits compared"
        cards={false}
        class="pin-first"
      >
        view header(index, column) {
          if scenario_at(workspace.plan, column.field) is some(:incident(at)) {
            <IncidentHeader
              label={column.label}
              is_counted={workspace.plan.incidents[at].must_survive}
            />
          } else {
            <data_table.Header table={@table} index={index} column={column}/>
          }
        }

        view cell(summary, field) {
          entry = @entries.get(summary.at) else return
          match field {
            "label" => <strong class="name" class.draft={entry.is_draft}>{summary.label}</strong>
            "fewest_completed" => <strong class="worst">
              {format.count(summary.fewest_completed)}
            </strong>
            "headroom" => <Headroom level={summary.headroom}/>
            else => <Result entry={entry} position={field.to_int() else 0}/>
          }
        }
      </data_table.Table>
    </WideTable>
    <p class="footnote">
      <b>"Worst case"</b> " is the fewest payments completed in any scenario. "
      <b>"Holds to"</b>
      " is how far traffic can rise, as a share of the forecast, before any scenario turns a payment away."
      if workspace.plan.incidents.any(incident => not incident.must_survive) {
        " Both leave out the incidents that aren’t counted."
      }
    </p>
  </section>
}

fn download(entries: [Entry]) {
  text = to_csv(entries, workspace.plan, workspace.surge)
  Files.download(File([text], "failover-results.csv"))
}

// A scenario's column is named by its position.
fn columns_for(plan: Plan) -> List<Column> {
  var columns: List<Column> = [column("label", "Split")]
  for position, scenario in scenarios(plan) {
    columns.push(
      column("{position}", scenario_name(plan, scenario), numeric: true, has_data: false)
    )
  }

  columns + [column("fewest_completed", "Worst case"), column("headroom", "Holds to")]
}

fn scenario_at(plan: Plan, field: Str) -> Scenario? { copy scenarios(plan).get(try field.to_int()) }

view IncidentHeader(label: Str, is_counted: Bool) {
  <th scope="col" class="incident">
    <div>{label}</div>
    if not is_counted { <span class="badge">"Not counted"</span> }
  </th>
}

view Result(entry: Entry, position: Int) {
  totals = entry.totals.get(position) else return
  scenario = scenarios(workspace.plan)[position]
  is_open = entry.split == workspace.split.name and entry.is_draft == workspace.shows_draft

  <button
    class="plain result"
    class.losing={totals.turned_away > 0}
    class.uncounted={not is_counted(workspace.plan, scenario)}
    aria-current={is_open and scenario == workspace.scenario}
    on.click={inspect(entry, scenario)}
  >
    <b>{format.count(totals.completed)}</b>
    <span>{format.money(totals.cost)}</span>
    if totals.turned_away > 0 {
      <small>"{format.count(totals.turned_away)} turned away"</small>
    }
  </button>
}

fn inspect(entry: Entry, scenario: Scenario) {
  workspace.show_split(entry.split, as_saved: not entry.is_draft)
  workspace.show_scenario(scenario)
  Window.scroll_to("drill")
}

view Headroom(level: Int) {
  <span class="badge headroom" class.success={level >= 100} class.danger={level < 100}>
    if level == 0 {
      "Under {min_surge}%"
    } else if level == max_surge {
      "{level}% or more"
    } else {
      "{level}%"
    }
  </span>
}
