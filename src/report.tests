expect describe_lines([4]) == "line 4"
expect describe_lines([4, 5]) == "lines 4-5"
expect describe_lines([4, 5, 6, 9, 11, 12]) == "lines 4-6, 9, 11-12"
expect describe_lines([9, 8]) == "lines 9, 8"

expect signed(-1500, rupiah) == "-Rp1,500"
expect signed(0, rupiah) == "Rp0"
expect signed(1_234_960, meters) == "+1,235.0 m"

test meters {
  0       => "0.0 m"
  49      => "0.0 m"
  50      => "0.1 m"
  999_950 => "1,000.0 m"
}

test "a change has a sign just if it's printed as more than nothing" (large: i32) {
  for amount in [Int(large)] + List.filled_by(301, i => i - 150) {
    for shown in [signed(amount, meters), signed(amount, rupiah)] {
      is_something = shown.bytes.any(byte => byte is '1'..='9')
      expect shown.starts_with("-") == (is_something and amount < 0)
      expect shown.starts_with("+") == (is_something and amount > 0)
    }
  }
}
