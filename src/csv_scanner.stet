// Finds the rows of a CSV export. The first row is the header.
//
// A quote opens a quoted cell only at the start of a cell, so the one in `5" pipe` is data.
part csv_rules

import csv
import ./rules { Progress, Rules, Step, stop_in }
import ./scanning { Capture, Damage, Problem, Scanned, Scanner, captured }

pub type Place =
  | cell_start
  | bare         // in a cell that isn't quoted
  | bare_return  // after a CR there, which is data unless an LF follows
  | quoted
  | after_quote     // after a quote that closes the cell, unless another follows
  | closing_return  // after a closing quote and a CR

  // In the rest of a header, after a quote whose meaning depends on which separator is right.
  | unreadable

// In a header, one of these suggests that --separator was forgotten.
pub table OtherSeparator | description: Str {
  semicolon              | "a semicolon (;)"
  tab                    | "a tab"
  bar                    | "a vertical bar (|)"
}

table as_other_separator(byte: u8) -> OtherSeparator? {
  ';'  => :semicolon
  '\t' => :tab
  '|'  => :bar
  else => none
}

pub type CsvScanner {
  separator: csv.Separator,
  is_separator_assumed: Bool,
  pub readonly other_separator: OtherSeparator? = none,  // The first outside the header's quotes.
  pub readonly column_names: List<List<u8>> = [],
  key_column: Size? = none,
  is_in_header: Bool = true,
  place: Place = :cell_start,
  column: Size = 0,
  is_row_blank: Bool = true,

  // The text of the header's cell or the key's that is being read, with its quoting undone.
  cell: Capture,
  has_key: Bool = false,
}

// With no separator, it assumes a comma, and looks for another in the header. A key or a column's
// name that is longer than `max_key_size` isn't kept.
pub fn CsvScanner.new(separator: csv.Separator?, max_key_size: Size) -> CsvScanner {
  CsvScanner {
    separator: separator else ',',
    is_separator_assumed: separator is none,
    cell: Capture.new(max_key_size),
  }
}

pub fn CsvScanner.set_key_column(edit self, column: Size) { @key_column = column }

pub CsvScanner is Scanner {
  fn scan(edit self, input: [u8]) -> Scanned fails Damage {
    claim terminates

    spec stop = stop_in<CsvScanner>(input, @row(), 0, 0)
    var at = 0
    while at < input.size {
      invariant 0 <= at <= input.size and identical(stop_in<CsvScanner>(input, @row(), 0, at), stop)
      decreases (input.size - at, if @place is :bare { 0 } else { 1 })

      byte = input[at]
      if byte == '\n' and @place is not :quoted {
        return Scanned { from: 0, to: at + 1, outcome: @end_row() }
      }

      at = @advance(input, at) catch problem { fail Damage { problem, at } }
    }

    Scanned { from: 0, to: input.size, outcome: :unfinished }
  }

  fn end(edit self) -> Bool fails Damage {
    if @place is :quoted { fail Damage { problem: :unclosed_quote } }
    not @is_row_blank and @end_row() is :record
  }

  fn key(self) -> [u8]? {
    if @has_key { @cell.get() } else { none }
  }
}

// Reads from `input[at]`, which isn't a row's final LF, and returns where it stopped. That's `at`
// if the byte has to be read again from the new place.
fn CsvScanner.advance(edit self, input: [u8], at: Size) -> Size {
  proved require at < input.size and (input[at] != '\n' or @place is :quoted)
  claim if fails problem { (old @row()).problem(input[at]) == problem }
  claim if succeeds and result == at { old @place != :bare and @place == :bare }
  claim if succeeds {
    at <= result <= input.size
      and identical(
        stop_in<CsvScanner>(input, @row(), 0, result),
        stop_in<CsvScanner>(input, old @row(), 0, at),
      )
  }

  byte = input[at]
  match @place {
    :cell_start if byte == '"' => {
      @start_cell()
      @place = :quoted
      @is_row_blank = false
    }
    :cell_start => {
      @start_cell()
      @place = :bare
      return at
    }
    :bare | :after_quote if byte == @separator => {
      @end_cell()
      @is_row_blank = false
    }
    :bare | :unreadable if byte == '\r' => @place = :bare_return
    :bare if @is_checking_separator() => {
      if byte == '"' and @other_separator is not none { @place = :unreadable }
      @note_other_separator(byte)
      @add_text(input[at..at + 1])
    }
    :bare => {
      rest = input[at..]
      to = at + (rest.find_where(b => b == @separator or b == '\n' or b == '\r') else rest.size)
      proof passes_run(input, @row(), at, to)
      @add_text(input[at..to])
      return to
    }
    :bare_return => {
      // If lines end in CR alone, the whole export would pass for a header with no rows.
      if @is_in_header { fail Problem.bare_return_in_header }
      @add_text("\r")
      @place = :bare
      return at
    }
    :quoted if byte == '"' => @place = :after_quote
    :quoted => {
      to = at + input[at..].find_or_end('"')
      proof passes_run(input, @row(), at, to)
      @add_text(input[at..to])
      return to
    }
    :after_quote if byte == '"' => {
      @add_text("\"")
      @place = :quoted
    }
    :after_quote if byte == '\r' => @place = :closing_return
    :after_quote if @is_checking_separator() and as_other_separator(byte) is not none => {
      @note_other_separator(byte)
      @place = :unreadable
    }
    :after_quote | :closing_return => fail Problem.text_after_quote
    :unreadable => {}
  }

  at + 1
}

fn CsvScanner.is_checking_separator(self) -> Bool { @is_in_header and @is_separator_assumed }

fn CsvScanner.note_other_separator(edit self, byte: u8) {
  claim identical(@row(), (old @row()).noting(byte))

  if @other_separator is none { @other_separator = as_other_separator(byte) }
}

fn CsvScanner.is_cell_wanted(self) -> Bool { @is_in_header or @key_column == @column }

fn CsvScanner.start_cell(edit self) {
  claim identical(@row(), (old @row()).in_new_cell())

  if @column == 0 { @has_key = false }
  if @is_cell_wanted() { @cell.clear() }
}

fn CsvScanner.add_text(edit self, text: [u8]) {
  claim identical(@row(), (old @row()).with_text(text))

  @is_row_blank = false
  if @is_cell_wanted() { @cell.add(text) }
}

fn CsvScanner.end_cell(edit self) {
  claim identical(@row(), (old @row()).after_cell())

  if @is_in_header and @cell.get() is some(name) { @column_names.push(name) }
  if @key_column == @column { @has_key = true }
  @column += 1
  @place = :cell_start
}

fn CsvScanner.end_row(edit self) -> scanning.Outcome {
  claim identical(@row(), (old @row()).ended())
  claim result == if (old @row()).is_record() { :record } else { :blank }

  // Where there is only one column, a blank line is how a row with an empty cell is written.
  is_record = not @is_row_blank or @column_names.size == 1
  if is_record {
    if @place is :cell_start { @start_cell() }
    @end_cell()
    @is_in_header = false
  }

  @place = :cell_start
  @column = 0
  @is_row_blank = true
  if is_record { :record } else { :blank }
}
