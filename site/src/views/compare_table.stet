// Cost and completed payments for every split, in normal running and in each outage.
import browser
import icons { Icon }
import extra/data_table { Column, column }
import ../comparison { Entry, compare, scenario_name, scenarios, to_csv }
import ../format
import ../rules/gateways { Gateway }
import ../rules/traffic { max_surge, min_surge }
import ../workspace
import ./wide_table { WideTable }

pub view CompareTable() {
  live entries = compare(workspace.plan, workspace.surge)
  live summaries = @entries.map(entry => entry.summary)
  live columns = columns_for(workspace.plan.gateways)
  live table = data_table.table(@summaries, summary => "{summary.at}", @columns)

  <section id="compare" class="panel" aria-labelledby="compare-title">
    <header>
      <hgroup>
        <h2 id="compare-title">"Every split, every outage"</h2>
        <p>
          "Payments completed and fees paid each minute, at {workspace.surge}% of forecast. Pick a cell to see what happened."
        </p>
      </hgroup>
      <button on.click={download(@entries)}><Icon name={icons.download}/>"Download CSV"</button>
    </header>
    <WideTable box="results">
      <data_table.Table
        id="results"
        table={@table}
        label="Splits compared"
        cards={false}
        class="pin-first"
      >
        view cell(summary, field) {
          entry = @entries.get(summary.at) else return
          match field {
            "label" => <strong class="name" class.draft={entry.is_draft}>{summary.label}</strong>
            "fewest_completed" => <strong class="worst">
              {format.count(summary.fewest_completed)}
            </strong>
            "headroom" => <Headroom level={summary.headroom}/>
            else => <Result entry={entry} position={field.to_int() else 0}/>
          }
        }
      </data_table.Table>
    </WideTable>
    <p class="footnote">
      <b>"Worst case"</b> " is the fewest payments completed in any scenario. "
      <b>"Holds to"</b>
      " is how far traffic can rise, as a share of the forecast, before any scenario turns a payment away."
    </p>
  </section>
}

fn download(entries: [Entry]) {
  text = to_csv(entries, workspace.plan.gateways, workspace.surge)
  Files.download(File([text], "failover-results.csv"))
}

// A scenario's column is named by its position.
fn columns_for(gateways: [Gateway]) -> List<Column> {
  var columns: List<Column> = [column("label", "Split")]
  for position, down in scenarios(gateways) {
    columns.push(
      column("{position}", scenario_name(gateways, down), numeric: true, has_data: false)
    )
  }

  columns + [column("fewest_completed", "Worst case"), column("headroom", "Holds to")]
}

view Result(entry: Entry, position: Int) {
  totals = entry.totals.get(position) else return
  down = scenarios(workspace.plan.gateways)[position]
  is_open = entry.split == workspace.split.name and entry.is_draft == workspace.shows_draft

  <button
    class="plain result"
    class.losing={totals.turned_away > 0}
    aria-current={is_open and down == workspace.down}
    on.click={inspect(entry, down)}
  >
    <b>{format.count(totals.completed)}</b>
    <span>{format.money(totals.cost)}</span>
    if totals.turned_away > 0 {
      <small>"{format.count(totals.turned_away)} turned away"</small>
    }
  </button>
}

fn inspect(entry: Entry, down: Size?) {
  workspace.show_split(entry.split, as_saved: not entry.is_draft)
  workspace.show_scenario(down)
  Window.scroll_to("drill")
}

view Headroom(level: Int) {
  <span class="badge headroom" class.success={level >= 100} class.danger={level < 100}>
    if level == 0 {
      "Under {min_surge}%"
    } else if level == max_surge {
      "{level}% or more"
    } else {
      "{level}%"
    }
  </span>
}
