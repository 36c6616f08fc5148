import csv
import ./scanning { Damage }
import ./scanning_helpers { Record, record, scan_all }

// Returns the rows after the header, with the second column as the key.
fn rows(header: Str, body: Str, piece_size: Size? = none) -> List<Record> {
  var scanner = CsvScanner.new(',', 20)
  _ = scanner.scan(header)
  scanner.set_key_column(1)
  scan_all(edit scanner, body, piece_size else each(1, 2, 1000))
}

test "a line break, a separator or a doubled quote inside quotes doesn't end the row" {
  expect rows("a,b\n", "\"x\ny\",\"1,\"\"2\"\r\nz,3\r\n")
    == [record("\"x\ny\",\"1,\"\"2\"\r\n", "1,\"2"), record("z,3\r\n", "3")]
}

test "a quote or a lone CR in the middle of a cell is data" {
  expect rows("a,b\n", "5\" pipe,1\nx,2\r3\n")
    == [record("5\" pipe,1\n", "1"), record("x,2\r3\n", "2\r3")]
}

test "a short row has no key, an empty cell is a key, and a key that is too long is none" {
  long = "x,{"k".repeat(21)}\n"
  expect rows("a,b\n", "x,1\nx\nx,\n{long}x,")
    == [record("x,1\n", "1"), record("x\n"), record("x,\n", ""), record(long), record("x,", "")]
}

test "a blank line is a row only if there is one column" {
  expect rows("a,b\n", "\n\r\nx,1\n\n") == [record("x,1\n", "1")]
  expect rows("a\n", "\n\r\nx\n") == [record("\n"), record("\r\n"), record("x\n")]
}

test "the header gives the columns' names" {
  var scanner = CsvScanner.new(';', 20)
  _ = scan_all(edit scanner, "\r\n\"a;\"\"\";;b,c\r\n1;2;3\n", each(1, 1000))
  expect scanner.column_names.map(name => name.utf8_lossy()) == ["a;\"", "", "b,c"]
}

test "broken quoting is refused" {
  expect rows("a,b\n", "x,\"1\n") fails Damage { problem: :unclosed_quote, .. }
  expect rows("a,b\n", "x,\"1\\\"2\"\n", 1000) fails Damage { problem: :text_after_quote, at: 6 }
  expect rows("a,b\n", "x,\"1\"\r2\n") fails Damage { problem: :text_after_quote, .. }
}

test "lines that end in CR alone are refused" {
  expect rows("a,b\r1,2\r", "") fails Damage { problem: :bare_return_in_header, .. }
}

table Symbol | text: Str {
  letter     | "a"
  comma      | ","
  quote      | "\""
  line_feed  | "\n"
  carriage   | "\r"
}

test "finds the rows and keys that the csv library wrote" (
  cells: List<(List<Symbol>, List<Symbol>)>,
  line_ending: csv.LineEnding,
  piece_size: u8,
) {
  var body = "", expected = List<Record>()
  for (first, second) in cells {
    key = second.first_items(20).map(symbol => symbol.text).join("")
    var row = ""
    csv.add_exact_row(edit row, [first.map(symbol => symbol.text).join(""), key], ',', line_ending)
    body.add(row)
    expected.push(record(row, key))
  }

  expect rows("a,b\n", body, Int(piece_size) + 1) == expected
}
