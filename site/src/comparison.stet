// The rows of the table that compares the splits.
import csv
import fields
import ./format { hundredths }
import ./rules/drill { Drill, Scenario, headroom, run_drill }
import ./rules/faults { only_down }
import ./rules/outcome { Totals }
import ./rules/plan { Plan, Split }
import ./rules/play { play }
import ./rules/play_spec { all_offered }
import ./rules/traffic { Surge }

// What a row can be sorted by. Its headroom is 0 if it has none. Its `id` stays the same as other
// rows come and go.
pub data Summary { id: Text, at: Size, label: Text, fewest_completed: Int, headroom: Int }
pub Summary is fields.Fields

// `totals` is in the order of `scenarios`.
pub data Entry { split: Text, is_draft: Bool, summary: Summary, totals: List<Totals> }

// Normal running comes first, then the outages, and then the incidents.
pub fn scenarios(plan: Plan) -> List<Scenario> {
  var all: List<Scenario> = [:normal]
  all.append(List.filled_by(plan.gateways.size, at => Scenario.outage(at)))
  all.append(List.filled_by(plan.incidents.size, at => Scenario.incident(at)))
  all
}

pub fn scenario_name(plan: Plan, scenario: Scenario) -> Text {
  match scenario {
    :normal => "Normal running"
    :outage(at) => "{plan.gateways[at].name} down"
    :incident(at) => "Incident: {plan.incidents[at].name}"
  }
}

pub fn is_counted(plan: Plan, scenario: Scenario) -> Bool {
  if scenario is :incident(at) { plan.incidents[at].must_survive } else { true }
}

// Each saved split, followed by its draft if that differs.
pub fn compare(plan: Plan, surge: Surge) -> List<Entry> {
  claim result.map(entry => (entry.split, entry.is_draft)) == plan.splits.flat_map(rows_of)
  claim every at, entry in result {
    entry.summary.at == at and any split in plan.splits { describes(entry, split, plan, surge) }
  }

  // No cell of the table loses a payment or counts one twice.
  claim every entry in result { accounts_for_all(entry, plan, surge) }

  var entries = List<Entry>()
  for split in plan.splits {
    entries.push(entry_for(plan, surge, split, entries.size, is_draft: false))
    if split.is_edited() {
      entries.push(entry_for(plan, surge, split, entries.size, is_draft: true))
    }
  }

  entries
}

spec fn rows_of(split: Split) -> [(Text, Bool)] {
  if split.draft == split.saved {
    [(split.name, false)]
  } else {
    [(split.name, false), (split.name, true)]
  }
}

// All of a row's figures come from its own shares, and each cell is what `play` gives for its
// column.
spec fn describes(entry: Entry, split: Split, plan: Plan, surge: Surge) -> Bool {
  opaque
  shares = if entry.is_draft { split.draft } else { split.saved }
  (traffic, gateways, incidents, summary) =
    (plan.traffic, plan.gateways, plan.incidents, entry.summary)
  entry.split == split.name
    and summary.label == (if entry.is_draft { "{split.name} (unsaved)" } else { split.name })
    and entry.totals.size == 1 + gateways.size + incidents.size
    and entry.totals[0]
      == play(traffic, surge, gateways, shares, only_down(none, gateways)).totals()
    and (every down in 0..gateways.size {
      entry.totals[down + 1]
        == play(traffic, surge, gateways, shares, only_down(down, gateways)).totals()
    })
    and (every at, incident in incidents {
      entry.totals[1 + gateways.size + at]
        == play(traffic, surge, gateways, shares, incident.faults).totals()
    })
    and summary.fewest_completed
      == run_drill(traffic, surge, gateways, incidents, shares).fewest_completed()
    and summary.headroom
      == (if headroom(traffic, gateways, incidents, shares) is some(level) {
        Int(level)
      } else {
        0
      })
}

spec fn accounts_for_all(entry: Entry, plan: Plan, surge: Surge) -> Bool {
  opaque
  offered = all_offered(plan.traffic, surge)
  every cell in entry.totals { cell.completed + cell.failed + cell.turned_away == offered }
}

fn entry_for(plan: Plan, surge: Surge, split: Split, at: Size, is_draft: Bool) -> Entry {
  proved require split.fits(plan.gateways)
  claim result.split == split.name and result.is_draft == is_draft and result.summary.at == at
  claim describes(result, split, plan, surge)
  claim accounts_for_all(result, plan, surge)

  shares = if is_draft { split.draft } else { split.saved }
  results = run_drill(plan.traffic, surge, plan.gateways, plan.incidents, shares)
  summary = Summary {
    id: "{if is_draft { "unsaved" } else { "saved" }} {split.name}",
    at,
    label: if is_draft { "{split.name} (unsaved)" } else { split.name },
    fewest_completed: results.fewest_completed(),
    headroom: headroom(plan.traffic, plan.gateways, plan.incidents, shares).map(level => Int(level))
      else 0,
  }

  Entry { split: split.name, is_draft, summary, totals: all_totals(plan, results) }
}

fn all_totals(plan: Plan, drill: Drill) -> List<Totals> {
  proved require drill.outages.size == plan.gateways.size
    and drill.incidents.size == plan.incidents.size
  claim result.size == 1 + drill.outages.size + drill.incidents.size
  claim result[0] == drill.normal.totals()
  claim every at, outage in drill.outages { result[at + 1] == outage.totals() }
  claim every at, it in drill.incidents {
    result[1 + drill.outages.size + at] == it.outcome.totals()
  }

  claim every cell in result {
    payments = cell.completed + cell.failed + cell.turned_away
    payments == drill.normal.payments()
      or (any outage in drill.outages { payments == outage.payments() })
      or any it in drill.incidents { payments == it.outcome.payments() }
  }

  scenarios(plan).map(scenario => drill.scenario(scenario).totals())
}

// The table with exact figures, as a line for each scenario of each split.
pub fn to_csv(entries: [Entry], plan: Plan, surge: Surge) -> Text {
  // The column "Counted" is left out unless it has something to say.
  has_uncounted = plan.incidents.any(incident => not incident.must_survive)
  var writer = csv.Writer.for_people(',', [:words, :words])
  var titles: List<Text> = [
    "Split",
    "Scenario",
    "Traffic (% of forecast)",
    "Completed",
    "Failed",
    "Turned away",
    "Fees (INR)",
    "Saved",
  ]
  if has_uncounted { titles.push("Counted") }
  writer.write_row(titles)
  for entry in entries {
    for i, scenario in scenarios(plan) {
      totals = entry.totals[i]
      var cells: List<Text> = [
        entry.summary.label,
        scenario_name(plan, scenario),
        "{surge}",
        "{totals.completed}",
        "{totals.failed}",
        "{totals.turned_away}",
        hundredths(totals.cost),
        if entry.is_draft { "No" } else { "Yes" },
      ]
      if has_uncounted {
        cells.push(if is_counted(plan, scenario) { "Yes" } else { "No" })
      }

      writer.write_row(cells)
    }
  }

  // Excel needs the byte-order mark to read UTF-8.
  "\u{feff}{writer.take_text()}"
}
