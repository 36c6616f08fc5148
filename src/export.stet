// Reads an export one record at a time. It waits for input only when a record needs more, so a
// record is handed on as soon as its last byte arrives.
import io
import system
import tasks
import ./input_error { InputError }
import ./rules { Found, Record }
import ./scanning { Scanner }
import ./source { Source }

pub const byte_order_mark: [u8; 3] = [0xef, 0xbb, 0xbf]

pub type Export<S: Scanner> {
  pub scanner: S,
  pub readonly has_byte_order_mark: Bool,

  // The latest record, or the piece of it that was read last if it's too large.
  pub readonly record: List<u8> = [],
  pub readonly is_mid_record: Bool = false,
  earlier_pieces: ProofOnly<List<u8>> = proof_only([]),
  input: io.Reader,
  source: Source,
  has_more_records: Bool = true,
  has_more_input: Bool = true,
}

// All that has been read of the latest record.
pub spec fn Export.text(self) -> [u8] { @earlier_pieces + @record }

pub spec fn Export.latest(self) -> Record {
  Record { text: @text(), key: S.key_in(@scanner.state()) }
}

pub spec fn Export.name(self) -> Text { @input.name }

// The records that the rules have yet to complete, if `contents` is the whole input.
pub spec fn Export.remaining(self, contents: [u8]) -> Found {
  if not @has_more_input { return Found {} }
  rules.find<S>(
    contents,
    @input.position(),
    @scanner.state(),
    if @is_mid_record { @text() } else { [] },
  )
}

// The same, counting the latest record if it's complete.
pub spec fn Export.remaining_from_latest(self, contents: [u8]) -> Found {
  if @is_mid_record { @remaining(contents) } else { @remaining(contents).after(@latest()) }
}

// Whether the reader and its scanner agree on where they are, as they do until a read fails.
pub spec fn Export.is_in_step(self) -> Bool {
  progress = S.progress(@scanner.state())
  if not @has_more_input { return not @has_more_records and not @is_mid_record }
  @input.end == system.no_limit
    and (@has_more_records or progress == :closed)
    and rules.suits(progress, if @is_mid_record { @text().size } else { 0 })
    and (not @is_mid_record or @text().size > 0)
}

pub spec fn Export.is_between_records(self) -> Bool { @is_in_step() and not @is_mid_record }

// Whether the latest record is complete, or at least can't turn out to be a blank line.
pub spec fn Export.has_record(self) -> Bool {
  @is_in_step() and (not @is_mid_record or @text().size > 1)
}

pub spec fn Export.has_ended(self) -> Bool {
  @is_in_step() and not @has_more_records and @text() == []
}

pub type Next = fits | too_large | end

// Reads standard input if there's no path.
pub fn open<S: Scanner>(path: Path?, take scanner: S) -> Export<S> {
  proved require S.progress(scanner.state()) == :outside
  claim if succeeds { result.is_between_records() }
  claim every contents: List<u8> {
    if succeeds and io.holds(result.name(), contents) {
      result.has_byte_order_mark == contents.starts_with(byte_order_mark)
        and result.remaining(contents) == rules.find<S>(
          contents,
          if result.has_byte_order_mark { 3 } else { 0 },
          scanner.state(),
          [],
        )
    }
  }

  source = Source.open(path)
  var input = source.reader()
  _ = source.fill(edit input, byte_order_mark.size)

  // A cut after an LF byte would fall in the middle of a UTF-16 character.
  if input.buffered() is [0xff, 0xfe, ..] | [0xfe, 0xff, ..] { fail InputError.damaged(:utf16, 0) }

  has_byte_order_mark = input.buffered().starts_with(byte_order_mark)
  if has_byte_order_mark { input.skip(byte_order_mark.size) }
  Export { scanner, has_byte_order_mark, input, source }
}

// Reads the next record. It stops early if that's larger than `max_size`, so that memory stays
// bounded, and `next_piece` then reads the rest.
pub fn Export.next(edit self, max_size: Int) -> Next {
  proved require @is_between_records()
  claim @name() == old @name()
  claim if succeeds {
    match result {
      :fits => @is_between_records() and @record.size <= max_size and @text() == @record
      :too_large =>
        (@has_record() or max_size < 1) and @record.size > max_size and @text() == @record
      :end => @has_ended()
    }
  }

  // However the input arrives, this is the next record that the rules find in it.
  claim every contents: List<u8> {
    if io.holds(@name(), contents) {
      spec before = (old self).remaining(contents)
      (if succeeds and result is not :end { before == @remaining_from_latest(contents) })
        and (if succeeds and result is :end {
          before == @remaining(contents) and before.records == []
        })
        and (if fails :damaged(problem, _) { before == Found { problem } })
    }
  }

  @record.clear()
  @earlier_pieces = proof_only([])
  while @has_more_records {
    invariant @is_in_step() and @earlier_pieces == [] and @name() == old @name()
    invariant @is_mid_record or @record == []
    invariant every contents: List<u8> {
      if io.holds(@name(), contents) { @remaining(contents) == (old self).remaining(contents) }
    }

    is_complete = @read_piece()
    if not is_complete and not @is_mid_record { continue }
    if @record.size > max_size { return :too_large }
    if is_complete { return :fits }
  }

  prove every contents: List<u8> { @remaining(contents).records == [] } by {
    if @has_more_input {
      rules.none_follow_close<S>(contents, @input.position(), @scanner.state())
    }
  }

  :end
}

// Replaces `record` with the next piece of a record that `next` found too large.
pub fn Export.next_piece(edit self) {
  proved require @has_record() and @is_mid_record
  claim @name() == old @name()
  claim if succeeds { @has_record() and @text() == old @text() + @record }
  claim every contents: List<u8> {
    if io.holds(@name(), contents) {
      spec before = (old self).remaining(contents)
      (if succeeds { before == @remaining_from_latest(contents) })
        and (if fails :damaged(problem, _) { before == Found { problem } })
    }
  }

  @earlier_pieces = proof_only(@text())
  @record.clear()
  _ = @read_piece()
}

// Checks whatever follows the last record, once `next` has returned `:end`.
pub fn Export.read_to_end(edit self) {
  proved require @has_ended()
  claim @name() == old @name()
  claim every contents: List<u8> {
    if io.holds(@name(), contents) {
      spec before = (old self).remaining(contents)
      (if succeeds { before == Found {} })
        and (if fails :damaged(problem, _) { before == Found { problem } })
    }
  }

  while @has_more_input {
    invariant @has_ended() and @name() == old @name()
    invariant every contents: List<u8> {
      if io.holds(@name(), contents) { @remaining(contents) == (old self).remaining(contents) }
    }

    _ = @read_piece()
  }
}

// Adds what has arrived of the record to `record`, and returns true if that completes it.
fn Export.read_piece(edit self) -> Bool {
  proved require @is_in_step() and @has_more_input and (@is_mid_record or @text() == [])
  proved require @earlier_pieces == [] or @text().size > 1
  claim @name() == old @name() and @earlier_pieces == old @earlier_pieces
  claim if succeeds {
    @is_in_step() and if result { not @is_mid_record } else { @is_mid_record or @text() == [] }
  }

  claim if succeeds and old @text().size > 1 { (result or @is_mid_record) and @text().size > 1 }
  claim if succeeds and not old @has_more_records { not result and @has_ended() }
  claim every contents: List<u8> {
    if io.holds(@name(), contents) {
      spec before = (old self).remaining(contents)
      (if succeeds {
        before == if result { @remaining(contents).after(@latest()) } else { @remaining(contents) }
      }) and (if fails :damaged(problem, _) { before == Found { problem } })
    }
  }

  size = @source.fill(edit @input, 1)

  // Ctrl-C stops the exporter too, so the end of the input may then be in the middle of a row.
  if size == 0 and tasks.is_canceled() { fail InputError.interrupted }
  offset = @input.position()
  if size == 0 {
    @has_more_records = false
    @has_more_input = false
    @is_mid_record = false
    is_complete = @scanner.end() catch e { fail InputError.damaged(e.problem, offset) }
    if not is_complete { @record.clear() }
    return is_complete
  }

  spec piece = @input.buffered()
  spec state = @scanner.state()
  spec stop = rules.stop_in<S>(piece, state, 0, 0)
  proof rules.scan_keeps_text<S>(piece, state, @text().size, 0, 0)
  prove every contents: List<u8> {
    if io.holds(@name(), contents) {
      (old self).remaining(contents)
        == rules.find_after<S>(contents, offset, stop, @text() + piece[stop.from..stop.to])
    }
  } by {
    rules.cut_is_ignored<S>(contents, offset, piece, state, @text(), 0, 0)
  }

  scanned = @scanner.scan(@input.buffered()) catch e {
    fail InputError.damaged(e.problem, offset + e.at)
  }

  @record.extend(@input.buffered()[scanned.from..scanned.to])
  @input.skip(scanned.to)
  if scanned.outcome is :blank { @record.clear() }
  if scanned.outcome is :no_more_records { @has_more_records = false }
  @is_mid_record = scanned.outcome is :unfinished and (@is_mid_record or not @record.is_empty())
  scanned.outcome is :record
}
