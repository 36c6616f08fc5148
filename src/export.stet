// Reads an export one record at a time. It waits for input only when a record needs more, so a
// record is handed on as soon as its last byte arrives.
import io
import system
import tasks
import ./scanning { Problem, Scanner }

pub const byte_order_mark: [u8; 3] = [0xef, 0xbb, 0xbf]

pub type InputError = unreadable(io.Error) | damaged(problem: Problem, offset: Int) | interrupted

pub InputError is Shown {
  fn text(self) -> LogLine {
    match self {
      :unreadable(e) => "can't read {e}"
      :interrupted => "interrupted by a signal"
      :damaged(problem, offset) => "at byte {offset}: {system.unquoted_line(problem.message)}"
    }
  }
}

fn read_error(e: io.Error) -> InputError {
  if e.reason is :canceled { :interrupted } else { :unreadable(e) }
}

pub type Export<S: Scanner> {
  pub scanner: S,
  pub readonly has_byte_order_mark: Bool,

  // The latest record, or the piece of it that was read last if it's too large.
  pub readonly record: List<u8> = [],
  input: io.Reader,
  is_mid_record: Bool = false,
  has_more_records: Bool = true,
  has_more_input: Bool = true,
}

pub type Next = fits | too_large | end

// Reads standard input if there's no path.
pub fn open<S: Scanner>(path: Path?, take scanner: S) -> Export<S> {
  var input = io.reader_or_stdin(path) catch e { fail read_error(e) }
  _ = input.fill(byte_order_mark.size) catch e { fail read_error(e) }

  // A cut after an LF byte would fall in the middle of a UTF-16 character.
  if input.buffered() is [0xff, 0xfe, ..] | [0xfe, 0xff, ..] { fail InputError.damaged(:utf16, 0) }

  has_byte_order_mark = input.buffered().starts_with(byte_order_mark)
  if has_byte_order_mark { input.skip(byte_order_mark.size) }
  Export { scanner, has_byte_order_mark, input }
}

// Reads the next record. It stops early if that's larger than `max_size`, so that memory stays
// bounded, and `pass_on` then reads the rest.
pub fn Export.next(edit self, max_size: Int) -> Next {
  claim if succeeds and result is :fits { @record.size <= max_size }
  claim if succeeds and result is :too_large { @record.size > max_size }

  @record.clear()
  while @has_more_records {
    is_complete = @read_piece()
    if not is_complete and not @is_mid_record { continue }
    if @record.size > max_size { return :too_large }
    if is_complete { return :fits }
  }

  :end
}

// Gives `add` all of the record that `next` found too large, a piece at a time.
pub fn Export.pass_on(edit self, add: fn([u8]) fails io.Error) {
  add(@record)
  while @is_mid_record {
    @record.clear()
    _ = @read_piece()
    add(@record)
  }
}

// Checks whatever follows the last record, once `next` has returned `:end`.
pub fn Export.read_to_end(edit self) {
  while @has_more_input { _ = @read_piece() }
}

// Adds what has arrived of the record to `record`, and returns true if that completes it.
fn Export.read_piece(edit self) -> Bool {
  size = @input.fill(1) catch e { fail read_error(e) }

  // Ctrl-C stops the exporter too, so the end of the input may then be in the middle of a row.
  if size == 0 and tasks.is_canceled() { fail InputError.interrupted }
  offset = @input.position()
  if size == 0 {
    @has_more_records = false
    @has_more_input = false
    @is_mid_record = false
    return @scanner.end() catch e { fail InputError.damaged(e.problem, offset) }
  }

  scanned = @scanner.scan(@input.buffered()) catch e {
    fail InputError.damaged(e.problem, offset + e.at)
  }

  @record.extend(@input.buffered()[scanned.from..scanned.to])
  @input.skip(scanned.to)
  if scanned.outcome is :blank { @record.clear() }
  if scanned.outcome is :no_more_records { @has_more_records = false }
  @is_mid_record = scanned.outcome is :unfinished and not @record.is_empty()
  scanned.outcome is :record
}
