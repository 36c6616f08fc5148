// Reads the start of the export again, and checks it against the old files. An old part's records
// go through the packer like any others, but the part ends where its file does, and isn't saved.
part of splitter

fn Splitter.match_old_files<S: Scanner>(edit self, edit export: Export<S>) {
  {
    while @output.has_unmatched_part() { @match_part(edit export) }

    // The records among any later set-aside ones were in the open part when the last run stopped.
    while not @output.has_matched() { _ = @match_next(edit export) }
  } catch io.Error(e) {
    if e.reason is :canceled { fail InputError.interrupted }
    fail Mismatch.unreadable(e)
  }

  if not @output.old_files.is_empty() { Log.line("safesplit: resuming after {@output.summary()}") }
}

fn Splitter.match_part<S: Scanner>(edit self, edit export: Export<S>) {
  var file = OldFile.open(@output.next_part_path()), is_first = true
  if file.size > @packer.limit { fail Mismatch.over_limit(file.path) }
  file.compare(@packer.frame.opening)
  while not file.has_difference
      and (is_first or file.unmatched_size() > @packer.frame.closing.size) {
    if not @match_next(edit export) { continue }
    if not is_first { file.compare(@packer.frame.separator) }
    file.compare(export.record)
    is_first = false
  }

  file.compare(@packer.frame.closing)
  file.finish()
  @old_group = OldGroup.of(@packer.key)
  @output.count_part(@packer.finish() else panic("a part that matches has a record"))
}

// Returns true if the next record is now in the open part, and false if it was set aside.
fn Splitter.match_next<S: Scanner>(edit self, edit export: Export<S>) -> Bool {
  next = export.next(@packer.room())
  match next {
    :fits => @hold(export.record, export.scanner.key())
    :too_large => @match_set_aside(edit export)
    :end => fail Mismatch.past_the_end(@output.next_unmatched_path())
  }

  @record_count += 1
  @records = proof_only(@records + [export.latest()])
  @old_group.note_record(@record_count, export.scanner.key(), is_set_aside: next is :too_large)
  next is :fits
}

// Adds a record to the open part, which has to have room for it.
fn Splitter.hold(edit self, text: [u8], key: [u8]?) {
  if key is none { @warn_of_missing_key() }
  @check_ending(text.last())
  number = @record_count + 1
  if @output.next_old_set_aside() == number {
    fail Mismatch.stray(@output.layout.set_aside_path(number))
  }

  if not @packer.has_room_for(text) {
    part = @output.next_part_path()
    fail if @output.has_unmatched_part() { Mismatch.differs(part) } else { Mismatch.missing(part) }
  }

  _ = @packer.add(text, key)
}

// The record is read to its end before it's judged, since damage such as a quote that is never
// closed can look like a large record.
fn Splitter.match_set_aside<S: Scanner>(edit self, edit export: Export<S>) {
  number = @record_count + 1
  path = @output.layout.set_aside_path(number)
  if @output.next_old_set_aside() != number {
    while export.is_mid_record { export.next_piece() }
    if not @output.has_unmatched_part() { fail Mismatch.missing(path) }
    fail Mismatch.missing_or_differs(path, @output.next_part_path())
  }

  var file = OldFile.open(path), last_byte = export.record.last()
  file.compare(@packer.frame.opening)
  file.compare(export.record)
  while export.is_mid_record {
    export.next_piece()
    file.compare(export.record)
    last_byte = export.record.last() else last_byte
  }

  @check_ending(last_byte)
  file.compare(@packer.frame.closing)
  file.finish()
  @output.count_set_aside(number, proof_only(@packer.frame.file([export.text()])))
  @packer.note_key(export.scanner.key())
}
