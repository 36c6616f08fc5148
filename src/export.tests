import system { FakeDisk, FakeStdin }
import ./csv_scanner { CsvScanner }

with Fs, Disk, FileInfo, FileControl = FakeDisk.new(), Stdin = FakeStdin.new("")

fn open_csv(contents: [u8]) -> Export<CsvScanner> {
  Fs.files["in"] = contents
  open("in", CsvScanner.new(',', 10))
}

test "reads each record, and skips blank lines" {
  var export = open_csv("a,b\n\n1,2\r\n\r\n3,4")
  for row in ["a,b\n", "1,2\r\n", "3,4"] {
    expect export.next(5) == :fits and export.record == row.bytes
  }

  expect export.next(5) == :end and export.next(5) == :end
}

test "a record that is too large is passed on without being held whole" {
  large = "\"{"x\n".repeat(200_000)}\"{each("\n", "")}"
  rest = if large.ends_with("\n") { "last\n" } else { "" }
  var export = open_csv("a\n{large}{rest}"), passed = List<u8>()
  expect export.next(5) == :fits and export.next(5) == :too_large
  loop {
    expect export.record.size < 200_000
    passed.extend(export.record)
    if not export.is_mid_record { break }
    export.next_piece()
  }

  expect passed == large.bytes
  if rest != "" {
    expect export.next(5) == :fits and export.record == rest.bytes
  }

  expect export.next(5) == :end
}

test "a byte-order mark doesn't hide the first cell's quote" {
  var export = open_csv(concat([byte_order_mark, "\"a\nb\"\n"]))
  expect export.has_byte_order_mark
  expect export.next(9) == :fits and export.record == "\"a\nb\"\n".bytes
}

test "UTF-16 is refused" {
  expect open_csv([0xff, 0xfe, 'a', 0]) fails :damaged(:utf16, 0)
}

test "damage is reported at its offset in the whole input" {
  var export = open_csv("{"x".repeat(99_999)}\n\"a\"b\n")
  expect export.next(100_000) == :fits
  expect export.next(100_000) fails :damaged(:text_after_quote, 100_003)
}
