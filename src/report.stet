// Writes comparisons out for people to read.
import printf
import ./comparison { Bill, Comparison }

pub fn trip(compared: Comparison) -> Text {
  time = compared.timeline
  var text = """
    Trip {printf.replace_control_chars(compared.id)} in {compared.region}
      old fare  {describe_bill(compared.old_bill)}
      new fare  {describe_bill(compared.new_bill)}
      time      {time.moving} moving, {time.waiting} waiting, {time.unknown} unknown

    """
  for change in compared.changes {
    text.add("  {signed(change.rupiah, rupiah)} for {change.cause.description}\n")
    for finding in change.findings {
      text.add("    {signed(finding.millimeters, meters)}  {describe_lines(finding.lines)}\n")
    }
  }

  text
}

fn describe_bill(bill: Bill) -> Text { "{rupiah(bill.rupiah)} for {meters(bill.millimeters)}" }

// As in "lines 4-6, 9". Another trip's rows may be in between, so only neighbors make a range.
fn describe_lines(lines: [Size]) -> Text {
  var text = if lines.size == 1 { "line " } else { "lines " }
  for i, line in lines {
    if i == 0 {
      text.add("{line}")
    } else if line != lines[i - 1] + 1 {
      text.add(", {line}")
    } else if lines.get(i + 1) != line + 1 {
      text.add("-{line}")
    }
  }

  text
}

fn rupiah(amount: Int) -> Text { "Rp{amount.with_commas()}" }

fn meters(millimeters: Int) -> Text {
  tenths = (millimeters + 50) / 100
  "{(tenths / 10).with_commas()}.{tenths % 10} m"
}

fn signed(amount: Int, format: fn(Int) -> Text) -> Text {
  sign = if amount < 0 { "-" } else if amount > 0 { "+" } else { "" }
  sign + format(amount.abs())
}
