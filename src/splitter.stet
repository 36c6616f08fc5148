// Sends each record of an export to a part, or sets it aside.
part matching

import io
import ./export { Export, Next }
import ./frame { Frame }
import ./input_error { InputError }
import ./messages { say }
import ./old_files { Mismatch, OldFile }
import ./old_group { OldGroup }
import ./output { AsideFile, LostPart, Output }
import ./packer { MaxRecords, Packer, Part }
import ./rules { Found, Record }
import ./scanning { Scanner }
import ./sink { Sink, stays_faithful }

// What the options ask for, apart from the limits, which are the packer's.
pub data Settings {
  expects_keys: Bool,
  expects_line_endings: Bool,
  is_resuming: Bool,
  announce_from: Int,  // The number of the first part to announce, whether it's old or new.
}

pub type Splitter {
  pub readonly settings: Settings,
  pub readonly output: Output,
  record_count: Size = 0,  // How many are in a part, held for one or set aside.
  pub readonly records: ProofOnly<List<Record>> = proof_only([]),  // Those records.

  // How many records there are as far as the last one in an old part. Packing starts afresh there.
  records_to_last_old_part: ProofOnly<Int> = proof_only(0),
  packer: Packer,
  old_group: OldGroup = :closed,
  has_warned_of_missing_key: Bool = false,
}
  claim @packer.room() >= 1 and @record_count == @records.size

// The records that belong in the parts.
spec fn kept(records: [Record], room: Int) -> [List<u8>] {
  records.filter(record => record.text.size <= room).map(record => record.text)
}

// The files that belong in set-aside/.
spec fn aside_files(records: [Record], frame: Frame, room: Int) -> [AsideFile] {
  last = records.last() else return []
  file = AsideFile { number: records.size, bytes: frame.file([last.text]) }
  aside_files(records[..records.size - 1], frame, room)
    + if last.text.size > room { [file] } else { [] }
}

proof fn adds_aside_file(records: [Record], record: Record, frame: Frame, room: Int) {
  require record.text.size > room
  claim aside_files(records + [record], frame, room)
    == aside_files(records, frame, room)
      + [AsideFile { number: records.size + 1, bytes: frame.file([record.text]) }]
}

// The last record, and those just before it that have its key.
spec fn last_group(records: [Record]) -> [Record] {
  last = records.last() else return []
  earlier = records[..records.size - 1]
  if last.key is not none and last.key == last_key(earlier) {
    last_group(earlier) + [last]
  } else {
    [last]
  }
}

spec fn last_key(records: [Record]) -> List<u8>? {
  if records.last() is some(last) { last.key } else { none }
}

// Each record is in just one place, and in order: a saved part, the open part or set-aside/.
spec fn Splitter.accounts_for(self, records: [Record]) -> Bool {
  @output.parts.flat_map(part => part.records) + @packer.held() == kept(records, @packer.room())
    and @output.aside_files == aside_files(records, @packer.frame, @packer.room())
    and every part in @output.parts { @packer.is_valid(part) }
}

// What the packer keeps together is the group that the export's keys make.
spec fn Splitter.has_group_of(self, records: [Record]) -> Bool {
  if not (0 <= @records_to_last_old_part <= records.size) { return false }
  later = records[@records_to_last_old_part..]
  @packer.key == last_key(later) and @packer.group == kept(last_group(later), @packer.room())
}

pub spec fn Splitter.is_ready(self) -> Bool { @accounts_for(@records) and @has_group_of(@records) }

// Only --resume may have old files to match.
pub spec fn Splitter.can_start(self) -> Bool {
  @is_ready()
    and @records == []
    and (@settings.is_resuming or @output.has_matched())
    and @output.announce_error is none
}

pub spec fn Splitter.has_saved_all(self) -> Bool {
  @accounts_for(@records) and @packer.held() == []
}

// What the whole export holds, given what is left of it.
spec fn Splitter.with_rest(self, rest: Found) -> Found {
  Found { ..rest, records: @records + rest.records }
}

// Since `start`, the splitter has taken just the records that the export has given up.
spec fn Splitter.has_followed<S: Scanner>(
  self,
  export: Export<S>,
  start: Splitter,
  start_export: Export<S>,
) -> Bool {
  @is_ready()
    and export.is_between_records()
    and export.name() == start_export.name()
    and every contents: List<u8> {
      if io.holds(export.name(), contents) {
        start.with_rest(start_export.remaining(contents)) == @with_rest(export.remaining(contents))
      }
    }
}

pub spec fn Splitter.limit(self) -> Int { @packer.limit }

pub spec fn Splitter.max_records(self) -> MaxRecords? { @packer.max_records }

spec fn Splitter.has_settings_of(self, other: Splitter) -> Bool {
  @packer.has_settings_of(other.packer) and @settings == other.settings
}

// Whether the record at that position has its line ending, needs none or has had its warning.
spec fn Splitter.has_checked_ending(self, record_number: Int, text: [u8]) -> Bool {
  not @settings.expects_line_endings
    or text.last() == '\n'
    or warn_of_missing_ending(record_number) called
}

spec fn Splitter.has_checked_endings(self) -> Bool {
  every at, record in @records { @has_checked_ending(at + 1, record.text) }
}

// The same, for the records that have been added since `start`.
spec fn Splitter.has_checked_endings_since(self, start: Splitter) -> Bool {
  start.records.is_prefix_of(@records) and every at in start.records.size..@records.size {
    @has_checked_ending(at + 1, @records[at].text)
  }
}

pub fn Splitter.new(take output: Output, take packer: Packer, settings: Settings) -> Splitter {
  proved require output.parts == [] and output.aside_files == []
  proved require packer.room() >= 1
    and packer.held() == []
    and packer.group == []
    and packer.key is none
  claim result.is_ready() and result.records == []

  Splitter { settings, output, packer }
}

pub fn Splitter.split<S: Scanner>(edit self, edit export: Export<S>) {
  proved require export.is_between_records() and @can_start()
  claim @has_settings_of(old self)
  claim before Output.save_part(_, part) { part.bytes.size <= old @limit() }
  claim before Output.save_part(_, part) {
    if old @max_records() is some(most) { part.records.size <= most }
  }

  claim before Output.announce_old_parts(output, _) {
    if old @max_records() is some(most) {
      every part in output.parts { part.records.size <= most }
    }
  }

  // Whatever stops a run without --resume, the records so far are saved, unless it's a part that
  // can't be.
  claim @has_saved_all() or (fails and (@settings.is_resuming or Output.save_part failed _))

  // With --resume, the open part is saved only once the export has no more records.
  claim not @settings.is_resuming
    or Splitter.add_records returned _
    or Splitter.save_last_part never called

  claim if succeeds or fails InputError(_) { @output.announce_error is none }

  // No row is saved without its line ending, unless there's a warning with its number.
  claim @has_checked_endings()

  // The old files and the new hold all of the export's records. Without --resume, they hold all
  // that come before any damage.
  claim every contents: List<u8> {
    if io.holds(export.name(), contents) {
      spec found = (old export).remaining(contents)
      (if succeeds { found == Found { records: @records } })
        and (if not @settings.is_resuming and fails InputError(:damaged(problem, _)) {
          found == Found { records: @records, problem }
        })
    }
  }

  if @settings.is_resuming {
    @match_old_files(edit export)
    @output.announce_old_parts(@settings.announce_from)
  }

  // A pipe can't be read again, so the records that arrived whole are saved whatever follows them.
  // But --resume promises to supply them again, and a short part would shift all the later ones.
  @add_records(edit export) catch e {
    if e is not LostPart(_) and not @settings.is_resuming { @save_last_part() }
    fail e
  }

  // A JSON array's last part is finished at its bracket, even if the pipe stays open.
  @save_last_part()
  export.read_to_end()

  // The folder may have gone since the last save, and a success would then promise files that
  // aren't there.
  @output.folder.check()
}

fn Splitter.add_records<S: Scanner>(edit self, edit export: Export<S>) {
  proved require export.is_between_records() and @is_ready()
  proved require @output.has_matched() and @output.announce_error is none
  claim Output.announce_old_parts never called
  claim @has_settings_of(old self) and @output.has_matched() and export.name() == old export.name()
  claim if succeeds { export.has_ended() }
  claim if fails InputError(_) { @output.announce_error is none }
  claim @has_checked_endings_since(old self)
  claim if fails LostPart(_) { Output.save_part failed _ } else { @accounts_for(@records) }
  claim every contents: List<u8> {
    if io.holds(export.name(), contents) {
      spec found = (old self).with_rest((old export).remaining(contents))
      (if succeeds { found == @with_rest(export.remaining(contents)) })
        and (if fails InputError(:damaged(problem, _)) {
          found == Found { records: @records, problem }
        })
    }
  }

  loop {
    invariant @has_followed(export, old self, old export)
    invariant @output.has_matched() and @output.announce_error is none
    invariant @has_checked_endings_since(old self)

    if @take_record(edit export, Splitter.pack, Splitter.set_aside) is :end { return }

    // Without these steps, the proof takes minutes.
    prove @accounts_for(@records)
    prove @has_group_of(@records)
    @output.check_announcements()
  }
}

// Every record is taken here, whether it's for a new file or is matched with an old one. `place`
// gets one that fits in a part, with its key, and `place_large` reads the rest of one that doesn't.
inline fn Splitter.take_record<S: Scanner, E>(
  edit self,
  edit export: Export<S>,
  place: fn(edit Splitter, [u8], [u8]?) fails E,
  place_large: fn(edit Splitter, edit Export<S>) fails E,
) -> Next {
  next = export.next(@packer.room())
  match next {
    :fits => {
      key = export.scanner.key()
      if key is none { @warn_of_missing_key() }
      @check_ending(export.record.last())
      place(edit self, export.record, key)
    }
    :too_large => place_large(edit self, edit export)
    :end => return next
  }

  @record_count += 1
  @records = proof_only(@records + [export.latest()])
  @old_group.note_record(@record_count, export.scanner.key(), is_set_aside: next is :too_large)
  next
}

fn Splitter.pack(edit self, text: [u8], key: [u8]?) {
  spec records = old @records + [Record { text, key }]
  proved require @is_ready() and @output.has_matched() and text.size <= @packer.room()
  claim @has_settings_of(old self) and @output.has_matched() and @records == old @records
  claim if succeeds { @accounts_for(records) and @has_group_of(records) }
  claim if fails { Output.save_part failed _ }

  parts = @packer.add(text, key)
  if not parts.is_empty() { @old_group.warn_if_continued() }
  save_parts(edit @output, parts)
}

fn save_parts(edit output: Output, parts: [Part]) {
  proved require output.has_matched()
  claim output.has_matched()
  claim if succeeds {
    output.parts == old output.parts + parts and output.aside_files == old output.aside_files
  }

  for part in parts { output.save_part(part) }
}

// JSON has no header to check --key against, so a misspelled one would silently divide every group.
fn Splitter.warn_of_missing_key(edit self) {
  if not @settings.expects_keys or @has_warned_of_missing_key { return }
  @has_warned_of_missing_key = true
  n = @record_count + 1
  say("record {n} is the first with no --key field, and such records stand alone")
}

// Only an export's last row can lack its line ending. This comes before the row is saved, so that
// no later failure can keep the warning back.
fn Splitter.check_ending(self, last_byte: u8?) {
  if @settings.expects_line_endings and last_byte != '\n' {
    warn_of_missing_ending(@record_count + 1)
  }
}

fn warn_of_missing_ending(number: Int) {
  claim Log.line called

  say("record {number} has no line ending, so the export may have been cut short")
}

fn Splitter.set_aside<S: Scanner>(edit self, edit export: Export<S>) {
  // What has been read of the record is already too large for a part by itself.
  proved require not @packer.fits([export.record])
  proved require export.has_record() and export.text() == export.record and @is_ready()
  proved require @output.has_matched()
  claim @has_settings_of(old self)
    and @output.has_matched()
    and @records == old @records
    and export.name() == old export.name()
  claim if succeeds {
    spec records = @records + [export.latest()]
    export.is_between_records() and @accounts_for(records) and @has_group_of(records)
  }

  claim if succeeds { @has_checked_ending(@record_count + 1, export.text()) }
  claim if fails { @accounts_for(@records) }
  claim every contents: List<u8> {
    if io.holds(export.name(), contents) {
      spec found = (old export).remaining_from_latest(contents)
      (if succeeds { found == export.remaining_from_latest(contents) })
        and (if fails InputError(:damaged(problem, _)) { found == Found { problem } })
    }
  }

  {
    var draft = @output.start_draft()
    @pass_large_record(edit export, edit draft)
    prove draft.contents == @packer.frame.file([export.text()])
    @output.set_aside(@record_count + 1, draft)
  } catch io.Error { reason: :canceled, .. } {
    fail InputError.interrupted
  }

  proof adds_aside_file(@records, export.latest(), @packer.frame, @packer.room())
  @packer.note_key(export.scanner.key())
}

// Reads the rest of a record that is too large for a part, and gives `file` the bytes of its own
// file. That has the same frame as a part, so that it's valid alone too.
fn Splitter.pass_large_record<S: Scanner, F: Sink>(self, edit export: Export<S>, edit file: F) {
  proved require export.has_record() and export.text() == export.record and file.received() == []
  claim export.name() == old export.name()
  claim if succeeds {
    export.is_between_records()
      and export.text().size >= old export.text().size
      and @has_checked_ending(@record_count + 1, export.text())
  }

  claim if succeeds {
    file.received() == @packer.frame.file([export.text()]) and stays_faithful(file, old file)
  }

  claim every contents: List<u8> {
    if io.holds(export.name(), contents) {
      spec found = (old export).remaining_from_latest(contents)
      (if succeeds { found == export.remaining_from_latest(contents) })
        and (if fails InputError(:damaged(problem, _)) { found == Found { problem } })
    }
  }

  var last_byte = export.record.last()
  file.receive(@packer.frame.opening)
  file.receive(export.record)
  while export.is_mid_record {
    invariant export.has_record() and export.name() == old export.name()
    invariant file.received() == @packer.frame.opening + export.text()
      and stays_faithful(file, old file)
    invariant export.text().size >= old export.text().size and last_byte == export.text().last()
    invariant every contents: List<u8> {
      if io.holds(export.name(), contents) {
        export.remaining_from_latest(contents) == (old export).remaining_from_latest(contents)
      }
    }

    export.next_piece()
    file.receive(export.record)
    last_byte = export.record.last() else last_byte
  }

  @check_ending(last_byte)
  file.receive(@packer.frame.closing)
}

fn Splitter.save_last_part(edit self) {
  proved require @accounts_for(@records) and @output.has_matched()
  claim @has_settings_of(old self) and @records == old @records
  claim @has_saved_all() or (fails and Output.save_part failed _)
  claim if succeeds { @output.announce_error is none }

  @old_group.warn_if_continued()
  if @packer.finish() is some(part) { @output.save_part(part) }
  @output.check_announcements()
}
