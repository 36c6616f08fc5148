// Finds the rows of a CSV export. The first row is the header.
//
// A quote opens a quoted cell only at the start of a cell, so the one in `5" pipe` is data.
import csv
import ./scanning { Capture, Damage, Scanned, Scanner }

type Place =
  | cell_start
  | bare         // in a cell that isn't quoted
  | bare_return  // after a CR there, which is data unless an LF follows
  | quoted
  | after_quote     // after a quote that closes the cell, unless another follows
  | closing_return  // after a closing quote and a CR

pub type CsvScanner {
  separator: csv.Separator,
  pub readonly column_names: List<List<u8>> = [],
  key_column: Size? = none,
  is_in_header: Bool = true,
  place: Place = :cell_start,
  column: Size = 0,
  is_row_blank: Bool = true,

  // The text of the header's cell or the key's that is being read, with its quoting undone.
  cell: Capture,
  has_key: Bool = false,
}

// A key or a column's name that is longer than `max_key_size` isn't kept.
pub fn CsvScanner.new(separator: csv.Separator, max_key_size: Size) -> CsvScanner {
  CsvScanner { separator, cell: Capture.new(max_key_size) }
}

pub fn CsvScanner.set_key_column(edit self, column: Size) { @key_column = column }

pub CsvScanner is Scanner {
  fn scan(edit self, input: [u8]) -> Scanned fails Damage {
    var at = 0
    while at < input.size {
      byte = input[at]
      if byte == '\n' and @place is not :quoted {
        return Scanned { from: 0, to: at + 1, outcome: @end_row() }
      }

      at += @advance(input[at..]) catch problem { fail Damage { problem, at } }
    }

    Scanned { from: 0, to: input.size, outcome: :unfinished }
  }

  fn end(edit self) -> Bool fails Damage {
    if @place is :quoted { fail Damage { problem: :unclosed_quote } }
    not @is_row_blank and @end_row() is :record
  }

  fn key(self) -> [u8]? {
    if @has_key { @cell.get() } else { none }
  }
}

// Reads from the start of `input`, which isn't a row's final LF, and returns how many bytes it
// took. That's 0 if they have to be read again from the new place.
fn CsvScanner.advance(edit self, input: [u8]) -> Size {
  byte = input[0]
  match @place {
    :cell_start if byte == '"' => {
      @start_cell()
      @place = :quoted
      @is_row_blank = false
    }
    :cell_start => {
      @start_cell()
      @place = :bare
      return 0
    }
    :bare | :after_quote if byte == @separator => {
      @end_cell()
      @is_row_blank = false
    }
    :bare if byte == '\r' => @place = :bare_return
    :bare => {
      size = input.find_where(b => b == @separator or b == '\n' or b == '\r') else input.size
      @add_text(input[..size])
      return size
    }
    :bare_return => {
      // If lines end in CR alone, the whole export would pass for a header with no rows.
      if @is_in_header { fail scanning.Problem.bare_return_in_header }
      @add_text("\r")
      @place = :bare
      return 0
    }
    :quoted if byte == '"' => @place = :after_quote
    :quoted => {
      size = input.find_or_end('"')
      @add_text(input[..size])
      return size
    }
    :after_quote if byte == '"' => {
      @add_text("\"")
      @place = :quoted
    }
    :after_quote if byte == '\r' => @place = :closing_return
    :after_quote | :closing_return => fail scanning.Problem.text_after_quote
  }

  1
}

fn CsvScanner.is_cell_wanted(self) -> Bool { @is_in_header or @key_column == @column }

fn CsvScanner.start_cell(edit self) {
  if @column == 0 { @has_key = false }
  if @is_cell_wanted() { @cell.clear() }
}

fn CsvScanner.add_text(edit self, text: [u8]) {
  @is_row_blank = false
  if @is_cell_wanted() { @cell.add(text) }
}

fn CsvScanner.end_cell(edit self) {
  if @is_in_header and @cell.get() is some(name) { @column_names.push(name) }
  if @key_column == @column { @has_key = true }
  @column += 1
  @place = :cell_start
}

fn CsvScanner.end_row(edit self) -> scanning.Outcome {
  // Where there is only one column, a blank line is how a row with an empty cell is written.
  is_record = not @is_row_blank or @column_names.size == 1
  if is_record {
    if @place is :cell_start { @start_cell() }
    @end_cell()
    @is_in_header = false
  }

  @place = :cell_start
  @column = 0
  @is_row_blank = true
  if is_record { :record } else { :blank }
}
