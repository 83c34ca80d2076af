// Writes comparisons out for people to read.
import printf
import unicode
import ./comparison { Bill, Comparison }
import ./regions { Region }

pub fn trip(compared: Comparison) -> Text {
  time = compared.timeline
  var text = """
    Trip {printf.replace_control_chars(compared.id)} in {compared.region}
      old fare  {describe_bill(compared.old_bill)}
      new fare  {describe_bill(compared.new_bill)}
      time      {time.moving} moving, {time.waiting} waiting, {time.unknown} unknown

    """
  for change in compared.changes {
    text.add("  {signed(change.rupiah, rupiah)} for {change.cause.description}\n")
    for finding in change.findings {
      text.add("    {signed(finding.millimeters, meters)}  {describe_lines(finding.lines)}\n")
    }
  }

  text
}

// A table with a row for each region that has trips, and one for all of them.
pub fn summary(comparisons: [Comparison]) -> Text {
  var rows: List<List<Text>> = [
    ["region", "trips", "cheaper", "dearer", "old fares", "new fares", "change"],
  ]
  for region in Region.all {
    in_region = comparisons.filter(compared => compared.region == region)
    if not in_region.is_empty() { rows.push(summary_row(region.name, in_region)) }
  }

  rows.push(summary_row("all", comparisons))
  unicode.format_table(rows, [:left, :right, :right, :right, :right, :right, :right])
}

fn summary_row(label: Str, comparisons: [Comparison]) -> List<Text> {
  cheaper = comparisons.count(compared => compared.new_bill.rupiah < compared.old_bill.rupiah)
  dearer = comparisons.count(compared => compared.new_bill.rupiah > compared.old_bill.rupiah)
  old_fares = comparisons.sum(compared => compared.old_bill.rupiah)
  new_fares = comparisons.sum(compared => compared.new_bill.rupiah)
  [
    label,
    comparisons.size.with_commas(),
    cheaper.with_commas(),
    dearer.with_commas(),
    rupiah(old_fares),
    rupiah(new_fares),
    signed(new_fares - old_fares, rupiah),
  ]
}

fn describe_bill(bill: Bill) -> Text { "{rupiah(bill.rupiah)} for {meters(bill.millimeters)}" }

// As in "lines 4-6, 9". Another trip's rows may be in between, so only neighbors make a range.
fn describe_lines(lines: [Size]) -> Text {
  var text = if lines.size == 1 { "line " } else { "lines " }
  for i, line in lines {
    if i == 0 {
      text.add("{line}")
    } else if line != lines[i - 1] + 1 {
      text.add(", {line}")
    } else if lines.get(i + 1) != line + 1 {
      text.add("-{line}")
    }
  }

  text
}

fn rupiah(amount: Int) -> Text { "Rp{amount.with_commas()}" }

fn meters(millimeters: Int) -> Text {
  tenths = (millimeters + 50) / 100
  "{(tenths / 10).with_commas()}.{tenths % 10} m"
}

fn signed(amount: Int, format: fn(Int) -> Text) -> Text {
  sign = if amount < 0 { "-" } else if amount > 0 { "+" } else { "" }
  sign + format(amount.abs())
}
