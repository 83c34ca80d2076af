// Writes settlements out as CSV, for the payment system.
import ./settlement { Lines, Outcome, Settlement }

const columns: List<Text> = [
  "trip", "region", "decision", "old_fare", "new_fare", "low_fare", "high_fare", "refund", "note",
]

// The header, and then a line for each trip.
pub fn lines(outcomes: [Outcome]) -> List<Text> {
  [line(columns)] + outcomes.map(outcome => line(cells(outcome)))
}

fn line(row: [Text]) -> Text { row.map(cell => escaped(cell)).join(",") + "\n" }

// csv.Writer would also quote a cell that begins with a byte-order mark.
fn escaped(cell: Str) -> Text {
  if not cell.bytes.any(byte => byte is ',' | '"' | '\n' | '\r') { return cell }
  "\"" + cell.replace("\"", "\"\"") + "\""
}

fn cells(outcome: Outcome) -> List<Text> {
  match outcome {
    :settled(settled) => settled_cells(settled)
    :invalid(id, first_bad) => [id, "", "invalid", "", "", "", "", "0", "{first_bad}"]
  }
}

fn settled_cells(settled: Settlement) -> List<Text> {
  bills = settled.bills
  [
    settled.id,
    settled.region.name,
    settled.decision.name,
    "{bills.paid.rupiah}",
    "{bills.new.rupiah}",
    "{bills.low.rupiah}",
    "{bills.high.rupiah}",
    "{settled.refund}",
    note(settled.to_review),
  ]
}

fn note(stretches: [Lines]) -> Text {
  stretches.map(stretch => "lines {stretch.earlier} to {stretch.later}").join("; ")
}
