import csv

test "only a cell with a comma, a quote or a line break is quoted" {
  plain =
    each("a b", " a ", "", "=1+1", "#a", "a;b", "a\tb", "it's", "\u{feff}a", "\x1b[2J", "\\.", "é")
  expect line([plain, plain]) == "{plain},{plain}\n"
  expect line(["a,b", "a\"b", "a\nb", "a\rb"]) == "\"a,b\",\"a\"\"b\",\"a\nb\",\"a\rb\"\n"
}

test "a line reads back as its cells" (first: Text, others: List<Text>) {
  row: List<Text> = ["a", first] + others
  expect csv.rows(line(row), ',') == [row]
}
