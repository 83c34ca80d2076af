// Writes comparisons out for people to read.
import printf
import ./comparison { Bill, Comparison }

pub fn trip(compared: Comparison) -> Text {
  time = compared.timeline
  """
    Trip {printf.replace_control_chars(compared.id)} in {compared.region}
      old fare  {describe_bill(compared.old_bill)}
      new fare  {describe_bill(compared.new_bill)}
      time      {time.moving} moving, {time.waiting} waiting, {time.unknown} unknown

    """
}

fn describe_bill(bill: Bill) -> Text {
  "{rupiah(bill.rupiah)} for {(bill.millimeters / 1000).with_commas()} m"
}

fn rupiah(amount: Int) -> Text { "Rp{amount.with_commas()}" }
