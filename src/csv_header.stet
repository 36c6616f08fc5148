// Reads a CSV export's header, and refuses one that its rows can't be split under.
import system
import ./csv_scanner { CsvScanner, OtherSeparator }
import ./export { Export }
import ./input_error { InputError }
import ./refusal { Refusal }
import ./sep_line { is_sep_line }

// Returns what each file begins with. The byte-order mark is repeated with the header, since
// spreadsheets go by it.
pub fn read_header(edit rows: Export<CsvScanner>, limit: Size) -> List<u8> {
  proved require rows.is_between_records()
  claim if succeeds { rows.is_between_records() and result.size < limit }

  // A header that is over the limit is refused unread, except that a sep= line has to be seen
  // whole. The user needs to hear of that, however small the limit is.
  mark = if rows.has_byte_order_mark { export.byte_order_mark[..] } else { [] }
  max_size = limit - mark.size - 1
  next = rows.next(max(max_size, sep_line.max_size))
  if next is :end { fail InputError.damaged(:no_header, 0) }

  check_header(rows.record, rows.scanner.other_separator, max_size)
  concat([mark, rows.record])
}

// The order of these checks decides what the user is told of a header with several problems.
fn check_header(header: [u8], other_separator: OtherSeparator?, max_size: Int) {
  if is_sep_line(header) {
    fail Refusal { message: "the export begins with a sep= line, so remove that line" }
  }

  // In UTF-16, half of a character can look like a separator.
  has_nul = header.has(0)
  if not has_nul and other_separator is some(other) { fail ask_for_separator(other) }
  if header.size > max_size {
    fail Refusal { message: "the header leaves no room for a row under --limit" }
  }

  if has_nul { fail InputError.damaged(:nul_in_header, 0) }
}

fn ask_for_separator(other: OtherSeparator) -> Refusal {
  found = system.unquoted_line(other.description)
  advice: LogLine = "give --separator to say what is between its cells (--separator , keeps commas)"
  Refusal { message: "the header has {found} outside quotes, so {advice}" }
}

pub fn find_column(names: [List<u8>], name: Str) -> Size {
  wanted = system.raw_name_bytes(name)
  column = names.find_where(each => each == wanted)
    else fail Refusal { message: "the header has no column named {name}" }

  if names[column + 1..].any(each => each == wanted) {
    fail Refusal { message: "the header has more than one column named {name}" }
  }

  column
}
