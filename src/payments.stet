// Writes settlements out as CSV, for the payment system.
import ./settlement { Decision, Outcome, Review, Settlement, refund_of }

const columns: List<Text> = [
  "trip", "region", "decision", "old_fare", "new_fare", "low_fare", "high_fare", "refund", "note",
]

spec fn shows_decision(cell: Text, decision: Decision) -> Bool {
  match decision {
    :keep => cell == "keep"
    :refund(_) => cell == "refund"
    :review(_) => cell == "review"
  }
}

// The cells that the claim below expects. Nothing is claimed of the note.
spec fn shows(row: [Text], outcome: Outcome) -> Bool {
  row.size == 9 and match outcome {
    :settled(settled) => row[0] == settled.id
      and row[1] == settled.region.name
      and shows_decision(row[2], settled.decision)
      and row[3].bytes == signed_decimal(settled.bills.paid.rupiah)
      and row[4].bytes == signed_decimal(settled.bills.new.rupiah)
      and row[5].bytes == signed_decimal(settled.bills.low.rupiah)
      and row[6].bytes == signed_decimal(settled.bills.high.rupiah)
      and row[7].bytes == signed_decimal(refund_of(settled.decision))
    :invalid(id, _) => row[0] == id
      and row[2] == "invalid"
      and row[7] == "0"
      and every i in [1, 3, 4, 5, 6] { row[i] == "" }
  }
}

// The header, and then a line for each trip.
pub fn lines(outcomes: [Outcome]) -> List<Text> {
  claim result.size == outcomes.size + 1
  claim every i, outcome in outcomes { result[i + 1] == line(cells(outcome)) }

  [line(columns)] + outcomes.map(outcome => line(cells(outcome)))
}

fn line(row: [Text]) -> Text { row.map(cell => escaped(cell)).join(",") + "\n" }

// csv.Writer would also quote a cell that begins with a byte-order mark.
fn escaped(cell: Str) -> Text {
  if not cell.bytes.any(byte => byte is ',' | '"' | '\n' | '\r') { return cell }
  "\"" + cell.replace("\"", "\"\"") + "\""
}

fn cells(outcome: Outcome) -> List<Text> {
  claim shows(result, outcome)

  match outcome {
    :settled(settled) => settled_cells(settled)
    :invalid(id, first_bad) => [id, "", "invalid", "", "", "", "", "0", "{first_bad}"]
  }
}

fn settled_cells(settled: Settlement) -> List<Text> {
  bills = settled.bills
  (decision, refund, note) = match settled.decision {
    :keep => ("keep", 0, "")
    :refund(rupiah) => ("refund", rupiah, "")
    :review(review) => ("review", review.refund, note_for(review))
  }

  [
    settled.id,
    settled.region.name,
    decision,
    "{bills.paid.rupiah}",
    "{bills.new.rupiah}",
    "{bills.low.rupiah}",
    "{bills.high.rupiah}",
    "{refund}",
    note,
  ]
}

fn note_for(review: Review) -> Text {
  stretches = review.blind_stretches.map(stretch => "lines {stretch.earlier} to {stretch.later}")
  match review.reason {
    :doubtful_fare => stretches.join("; ")
    :large_refund => (["large refund"] + stretches).join("; ")
  }
}
