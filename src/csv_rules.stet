// The rules of CSV, a byte at a time. The scanner is proved to follow them.
part of csv_scanner

pub spec data Row {
  separator: u8,
  is_separator_assumed: Bool,
  other_separator: OtherSeparator?,
  key_column: Int?,
  max_cell_size: Int,
  column_names: List<List<u8>>,
  is_header: Bool,
  place: Place,
  column: Int,
  is_blank: Bool,
  cell: List<u8>?,  // The latest name or key, or none if it's too long.
  has_key: Bool,
}

spec fn Row.step(self, byte: u8) -> Step<ProofOnly<Row>> {
  if byte == '\n' and @place is not :quoted {
    return Step { state: @ended(), role: if @is_record() { :last_text } else { :blank_end } }
  }

  if @problem(byte) is some(problem) { return Step { state: self, role: :damage(problem) } }
  Step { state: @after(byte), role: :text }
}

spec fn Row.step_at_end(self) -> Step<ProofOnly<Row>> {
  if @place is :quoted { return Step { state: self, role: :damage(:unclosed_quote) } }
  if @is_blank {
    Step { state: self, role: :padding }
  } else {
    Step { state: @ended(), role: :after_text }
  }
}

spec fn Row.progress(self) -> Progress? {
  match @place {
    _ if not @is_blank => :inside
    :cell_start => :outside
    :bare_return => :maybe_blank
    else => none
  }
}

spec fn Row.problem(self, byte: u8) -> Problem? {
  match @place {
    :bare_return if @is_header => :bare_return_in_header
    :after_quote if @is_other_separator(byte) => none
    :after_quote if byte != '"' and byte != '\r' and byte != @separator => :text_after_quote
    :closing_return => :text_after_quote
    else => none
  }
}

spec fn Row.after(self, byte: u8) -> Row {
  match @place {
    :cell_start if byte == '"' => Row { ..@in_new_cell(), place: :quoted, is_blank: false }
    :cell_start => @in_new_cell().after_unquoted(byte)
    :bare_return => @with_text(['\r']).after_unquoted(byte)
    :quoted if byte == '"' => Row { ..self, place: :after_quote }
    :quoted => @with_text([byte])
    :after_quote if byte == '"' => Row { ..@with_text([byte]), place: :quoted }
    :after_quote if byte == '\r' => Row { ..self, place: :closing_return }
    :after_quote if byte != @separator => Row { ..@noting(byte), place: :unreadable }
    :unreadable if byte == '\r' => Row { ..self, place: :bare_return }
    :unreadable => self
    else => @after_unquoted(byte)
  }
}

spec fn Row.after_unquoted(self, byte: u8) -> Row {
  if byte == @separator { return Row { ..@after_cell(), is_blank: false } }
  if byte == '\r' { return Row { ..self, place: :bare_return } }
  if not @checks_separator() { return Row { ..@with_text([byte]), place: :bare } }
  may_open_cell = byte == '"' and @other_separator is not none
  Row { ..@noting(byte).with_text([byte]), place: if may_open_cell { :unreadable } else { :bare } }
}

spec fn Row.checks_separator(self) -> Bool { @is_header and @is_separator_assumed }

spec fn Row.is_other_separator(self, byte: u8) -> Bool {
  @checks_separator() and byte is ';' | '\t' | '|'
}

spec fn Row.noting(self, byte: u8) -> Row {
  Row { ..self, other_separator: @other_separator else as_other_separator(byte) }
}

spec fn Row.keeps_cell(self) -> Bool { @is_header or @key_column == @column }

spec fn Row.in_new_cell(self) -> Row {
  Row {
    ..self,
    has_key: @has_key and @column != 0,
    cell: if @keeps_cell() { some([]) } else { @cell },
  }
}

spec fn Row.with_text(self, text: [u8]) -> Row {
  Row {
    ..self,
    is_blank: false,
    cell: if @keeps_cell() { captured(@cell, text, @max_cell_size) } else { @cell },
  }
}

spec fn Row.after_cell(self) -> Row {
  Row {
    ..self,
    column_names: if @is_header and @cell is some(name) {
      @column_names + [name]
    } else {
      @column_names
    },
    has_key: @has_key or @key_column == @column,
    column: @column + 1,
    place: :cell_start,
  }
}

spec fn Row.is_record(self) -> Bool { not @is_blank or @column_names.size == 1 }

spec fn Row.ended(self) -> Row {
  in_last_cell = if @place is :cell_start { @in_new_cell() } else { self }
  done = if @is_record() { Row { ..in_last_cell.after_cell(), is_header: false } } else { self }
  Row { ..done, place: :cell_start, column: 0, is_blank: true }
}

spec fn CsvScanner.row(self) -> Row {
  Row {
    separator: @separator,
    is_separator_assumed: @is_separator_assumed,
    other_separator: @other_separator,
    key_column: @key_column,
    max_cell_size: @cell.max_size,
    column_names: @column_names,
    is_header: @is_in_header,
    place: @place,
    column: @column,
    is_blank: @is_row_blank,
    cell: @cell.contents(),
    has_key: @has_key,
  }
}

pub CsvScanner is Rules {
  State = ProofOnly<Row>
  spec fn state(self) -> ProofOnly<Row> { @row() }
  spec fn progress(row: ProofOnly<Row>) -> Progress? { row.progress() }
  spec fn step(row: ProofOnly<Row>, byte: u8) -> Step<ProofOnly<Row>> { row.step(byte) }
  spec fn step_at_end(row: ProofOnly<Row>) -> Step<ProofOnly<Row>> { row.step_at_end() }
  spec fn key_in(row: ProofOnly<Row>) -> [u8]? {
    if row.has_key { row.cell } else { none }
  }
}

// Nothing is left out of the rows but the line endings of blank lines.
pub proof fn drops_only_blank_lines(row: Row, byte: u8) {
  spec step = row.step(byte)
  claim step.role is :text | :last_text | :damage(_) or (step.role is :blank_end and byte == '\n')
  claim if step.role is :text and step.state.progress() == :maybe_blank { byte == '\r' }
}

// Whether the byte only adds to the text of the cell.
spec fn Row.is_ordinary(self, byte: u8) -> Bool {
  if @place is :quoted { return byte != '"' }
  @place is :bare
    and not @checks_separator()
    and byte != @separator
    and byte != '\n'
    and byte != '\r'
}

// The scanner may take a run of ordinary bytes at once.
proof fn passes_run(piece: [u8], row: Row, at: Int, to: Int) {
  require 0 <= at < to <= piece.size, every i in at..to { row.is_ordinary(piece[i]) }
  decreases to - at
  claim identical(
    stop_in<CsvScanner>(piece, row, 0, at),
    stop_in<CsvScanner>(piece, row.with_text(piece[at..to]), 0, to),
  )

  if at + 1 < to {
    passes_run(piece, row, at, to - 1)
    prove identical(
      row.with_text(piece[at..to - 1]).with_text([piece[to - 1]]),
      row.with_text(piece[at..to]),
    )
  }
}
