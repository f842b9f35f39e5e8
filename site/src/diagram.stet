// Lays out the flow diagram, in pixels from its top. Payment types are on the left and their fates
// on the right. Between them is a row for each gateway, and a last row for what found no room.
import ./rules/drill { Drill, Scenario }
import ./rules/faults { no_fault }
import ./rules/methods { Method, total }
import ./rules/outcome { Outcome, all_types }

const row_height = 62.0
const impaired_row_height = 90.0
const thickest_row = 44.0
const label_height = 44.0

pub table Fate | label: Str {
  completed    | "Completed"
  failed       | "Failed"
  turned_away  | "Turned away"
}

pub data Node { amount: Int, top: F64, thickness: F64 }

// A ribbon joins one of a side's nodes to a row.
pub data Ribbon { node: Size, top_at_node: F64, top_at_row: F64, thickness: F64 }

pub data Side { nodes: List<Node>, ribbons: List<Ribbon> }

pub data Diagram { height: F64, sources: Side, fates: Side }

pub fn lay_out(drill: Drill, scenario: Scenario) -> Diagram {
  outcome = drill.scenario(scenario)
  rows = F64(max(outcome.work.size + 1, 3))
  scale = pixels_per_payment(drill, rows * row_height)

  // A gateway that's impaired needs room to say how.
  is_impaired = outcome.faults.any(fault => fault != :down and fault != no_fault)
  height = rows * (if is_impaired { impaired_row_height } else { row_height })
  Diagram {
    height,
    sources: lay_out_side(rows_by_method(outcome), height, scale),
    fates: lay_out_side(rows_by_fate(outcome), height, scale),
  }
}

// All of a drill's scenarios have the same scale, so that a ribbon only grows if its traffic does.
fn pixels_per_payment(drill: Drill, height: F64) -> F64 {
  var busiest = max(busiest_row(drill.normal), 1)
  for outage in drill.outages { busiest = max(busiest, busiest_row(outage)) }
  for rehearsal in drill.incidents { busiest = max(busiest, busiest_row(rehearsal.outcome)) }

  offered = max(total(drill.normal.offered), 1)
  min(thickest_row / F64(busiest), (height - 3.0 * label_height) / F64(offered))
}

fn busiest_row(outcome: Outcome) -> Int { rows_by_fate(outcome).map(row => row.sum()).max() else 0 }

fn rows_by_method(outcome: Outcome) -> List<List<Int>> {
  var rows = outcome.work.map(work => Method.all.map(method => work.at(method).received()))
  rows.push(Method.all.map(method => outcome.turned_away.at(method)))
  rows
}

fn rows_by_fate(outcome: Outcome) -> List<List<Int>> {
  var rows: List<List<Int>> =
    outcome.work.map(work => [all_types(work).completed, all_types(work).failed, 0])
  rows.push([0, 0, total(outcome.turned_away)])
  rows
}

// Each row has an amount for each of the side's three nodes.
fn lay_out_side(rows: [List<Int>], height: F64, scale: F64) -> Side {
  gap = (height - F64(rows.sum(row => row.sum())) * scale) / 3.0
  var side = Side { nodes: [], ribbons: [] }, top = gap / 2.0
  for node in 0..3 {
    amount = rows.sum(row => row[node])
    side.nodes.push(Node { amount, top, thickness: F64(amount) * scale })
    for i, row in rows {
      middle = (F64(i) + 0.5) * height / F64(rows.size)
      top_at_row = middle + (F64(row[..node].sum()) - F64(row.sum()) / 2.0) * scale
      thickness = F64(row[node]) * scale
      side.ribbons.push(Ribbon { node, top_at_node: top, top_at_row, thickness })
      top += thickness
    }

    top += gap
  }

  side
}

// The ribbon's outline, from its node at x = 0 to its row at x = 100.
pub fn Ribbon.path(self) -> Text {
  (node_top, node_bottom) = (@top_at_node.to_fixed(1), (@top_at_node + @thickness).to_fixed(1))
  (row_top, row_bottom) = (@top_at_row.to_fixed(1), (@top_at_row + @thickness).to_fixed(1))
  "M0 {node_top} C50 {node_top} 50 {row_top} 100 {row_top} "
    + "L100 {row_bottom} C50 {row_bottom} 50 {node_bottom} 0 {node_bottom} Z"
}
