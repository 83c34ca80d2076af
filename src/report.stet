// Writes comparisons out for people to read.
import printf
import unicode
import ./comparison { Bill, Comparison }
import ./regions { Region }
import ./timeline { Timeline }

// What the claims below expect to be printed. These share no code with what prints it.
spec fn in_rupiah(amount: Int) -> [u8] { "Rp".bytes + decimal_with_commas(amount) }

spec fn in_meters(millimeters: Int) -> [u8] {
  tenths = millimeters / 100 + if millimeters % 100 >= 50 { 1 } else { 0 }
  decimal_with_commas(tenths / 10) + ".".bytes + signed_decimal(tenths % 10) + " m".bytes
}

spec fn as_change(amount: Int) -> [u8] {
  if amount < 0 { return "-".bytes + in_rupiah(-amount) }
  if amount > 0 { "+".bytes + in_rupiah(amount) } else { in_rupiah(0) }
}

spec fn shows_totals(row: [Text], label: [u8], comparisons: [Comparison]) -> Bool {
  changes = comparisons.map(compared => compared.new_bill.rupiah - compared.old_bill.rupiah)
  row.size == 7
    and row[0].bytes == label
    and row[1].bytes == decimal_with_commas(comparisons.size)
    and row[2].bytes == decimal_with_commas(changes.count(change => change < 0))
    and row[3].bytes == decimal_with_commas(changes.count(change => change > 0))
    and row[4].bytes == in_rupiah(comparisons.sum(compared => compared.old_bill.rupiah))
    and row[5].bytes == in_rupiah(comparisons.sum(compared => compared.new_bill.rupiah))
    and row[6].bytes == as_change(changes.sum())
}

// Each trip in turn, unless only the summary is wanted, and then the totals.
pub fn sections(comparisons: [Comparison], is_summary: Bool) -> List<Text> {
  claim result.size == 1 + if is_summary { 0 } else { comparisons.size }
  claim every i in 0..result.size - 1 {
    heading(comparisons[i]).bytes.is_prefix_of(result[i].bytes)
  }

  claim result[result.size - 1] == align(summary_rows(comparisons))

  var printed = List<Text>()
  if not is_summary {
    for compared in comparisons { printed.push(heading(compared) + causes(compared) + "\n") }
  }

  printed.push(align(summary_rows(comparisons)))
  printed
}

fn heading(compared: Comparison) -> Text {
  claim result.bytes
    == "Trip {printf.replace_control_chars(compared.id)} in {compared.region}\n".bytes
      + bill_line("old fare", compared.old_bill).bytes
      + bill_line("new fare", compared.new_bill).bytes
      + time_line(compared.timeline).bytes

  "Trip {printf.replace_control_chars(compared.id)} in {compared.region}\n"
    + bill_line("old fare", compared.old_bill)
    + bill_line("new fare", compared.new_bill)
    + time_line(compared.timeline)
}

fn bill_line(label: Str, bill: Bill) -> Text {
  claim if bill.millimeters >= 0 {
    result.bytes
      == "  {label}  ".bytes
        + in_rupiah(bill.rupiah)
        + " for ".bytes
        + in_meters(bill.millimeters)
        + "\n".bytes
  }

  "  {label}  {rupiah(bill.rupiah)} for {meters(bill.millimeters)}\n"
}

fn time_line(time: Timeline) -> Text {
  claim result.bytes
    == "  time      {seconds(time.moving)} moving, ".bytes
      + "{seconds(time.waiting)} waiting, {seconds(time.unknown)} unknown\n".bytes

  (moving, waiting, unknown) = (seconds(time.moving), seconds(time.waiting), seconds(time.unknown))
  "  time      {moving} moving, {waiting} waiting, {unknown} unknown\n"
}

fn causes(compared: Comparison) -> Text {
  var text = ""
  for change in compared.changes {
    text.add("  {signed(change.rupiah, rupiah)} for {change.cause.description}\n")
    for finding in change.findings {
      text.add("    {signed(finding.millimeters, meters)}  {describe_lines(finding.lines)}\n")
    }
  }

  text
}

fn align(rows: [List<Text>]) -> Text {
  unicode.format_table(rows, [:left, :right, :right, :right, :right, :right, :right])
}

// A row for each region that has trips, and one for all of them.
fn summary_rows(comparisons: [Comparison]) -> List<List<Text>> {
  claim result.size >= 2
  claim shows_totals(result[result.size - 1], "all", comparisons)
  claim every row in result[1..result.size - 1] {
    any region in Region.all {
      shows_totals(row, region.name, comparisons.filter(compared => compared.region == region))
    }
  }

  claim every region in Region.all {
    in_region = comparisons.filter(compared => compared.region == region)
    in_region.is_empty() or any row in result { shows_totals(row, region.name, in_region) }
  }

  var rows: List<List<Text>> = [
    ["region", "trips", "cheaper", "dearer", "old fares", "new fares", "change"],
  ]
  for region in Region.all {
    in_region = comparisons.filter(compared => compared.region == region)
    if not in_region.is_empty() { rows.push(summary_row(region.name, in_region)) }
  }

  rows.push(summary_row("all", comparisons))
  rows
}

fn summary_row(label: Str, comparisons: [Comparison]) -> List<Text> {
  claim shows_totals(result, label, comparisons)

  cheaper = comparisons.count(compared => compared.new_bill.rupiah < compared.old_bill.rupiah)
  dearer = comparisons.count(compared => compared.new_bill.rupiah > compared.old_bill.rupiah)
  old_fares = comparisons.sum(compared => compared.old_bill.rupiah)
  new_fares = comparisons.sum(compared => compared.new_bill.rupiah)
  [
    label,
    comparisons.size.with_commas(),
    cheaper.with_commas(),
    dearer.with_commas(),
    rupiah(old_fares),
    rupiah(new_fares),
    signed(new_fares - old_fares, rupiah),
  ]
}

// As in "lines 4-6, 9". Another trip's rows may be in between, so only neighbors make a range.
fn describe_lines(lines: [Size]) -> Text {
  var text = if lines.size == 1 { "line " } else { "lines " }
  for i, line in lines {
    if i == 0 {
      text.add("{line}")
    } else if line != lines[i - 1] + 1 {
      text.add(", {line}")
    } else if lines.get(i + 1) != line + 1 {
      text.add("-{line}")
    }
  }

  text
}

fn seconds(duration: Duration) -> Text { "{duration}" }

fn rupiah(amount: Int) -> Text { "Rp{amount.with_commas()}" }

fn meters(millimeters: Int) -> Text {
  claim if millimeters >= 0 { result.bytes == in_meters(millimeters) }

  tenths = (millimeters + 50) / 100
  "{(tenths / 10).with_commas()}.{tenths % 10} m"
}

// An amount that's rounded to nothing has no sign.
fn signed(amount: Int, format: fn(Int) -> Text) -> Text {
  size = format(amount.abs())
  sign = if size == format(0) { "" } else if amount < 0 { "-" } else { "+" }
  sign + size
}
