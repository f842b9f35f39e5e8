// The rows of the table that compares the splits.
import csv
import fields
import ./format { hundredths }
import ./rules/drill { headroom, run_drill }
import ./rules/gateways { Gateway }
import ./rules/outcome { Totals }
import ./rules/plan { Plan, Split }
import ./rules/traffic { Surge }

// What a row can be sorted by. Its headroom is 0 if it has none.
pub data Summary { at: Size, label: Text, fewest_completed: Int, headroom: Int }
pub Summary is fields.Fields

// `totals` is in the order of `scenarios`.
pub data Entry { split: Text, is_draft: Bool, summary: Summary, totals: List<Totals> }

// A scenario is the position of the gateway that's down. Normal running comes first.
pub fn scenarios(gateways: [Gateway]) -> List<Size?> {
  List.filled_by(gateways.size + 1, i => if i == 0 { none } else { some(Size(i - 1)) })
}

pub fn scenario_name(gateways: [Gateway], down: Size?) -> Text {
  if down is some(at) { "{gateways[at].name} down" } else { "Normal running" }
}

// Each saved split, followed by its draft if that differs.
pub fn compare(plan: Plan, surge: Surge) -> List<Entry> {
  var entries = List<Entry>()
  for split in plan.splits {
    entries.push(entry_for(plan, surge, split, entries.size, is_draft: false))
    if split.is_edited() {
      entries.push(entry_for(plan, surge, split, entries.size, is_draft: true))
    }
  }

  entries
}

fn entry_for(plan: Plan, surge: Surge, split: Split, at: Size, is_draft: Bool) -> Entry {
  shares = if is_draft { split.draft } else { split.saved }
  results = run_drill(plan.traffic, surge, plan.gateways, shares)
  summary = Summary {
    at,
    label: if is_draft { "{split.name} (unsaved)" } else { split.name },
    fewest_completed: results.fewest_completed(),
    headroom: headroom(plan.traffic, plan.gateways, shares).map(level => Int(level)) else 0,
  }

  totals = scenarios(plan.gateways).map(down => results.scenario(down).totals())
  Entry { split: split.name, is_draft, summary, totals }
}

// The table with exact figures, as a line for each scenario of each split.
pub fn to_csv(entries: [Entry], gateways: [Gateway], surge: Surge) -> Text {
  var writer = csv.Writer.for_people(',')
  writer.write_row([
    "Split",
    "Scenario",
    "Traffic (% of forecast)",
    "Completed",
    "Failed",
    "Turned away",
    "Fees (INR)",
  ])
  for entry in entries {
    for i, down in scenarios(gateways) {
      totals = entry.totals[i]
      writer.write_row([
        entry.summary.label,
        scenario_name(gateways, down),
        "{surge}",
        "{totals.completed}",
        "{totals.failed}",
        "{totals.turned_away}",
        hundredths(totals.cost),
      ])
    }
  }

  writer.take_text()
}
