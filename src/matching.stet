// Reads the start of the export again, and checks it against the old files. An old part's records
// go through the packer like any others, but the part ends where its file does, and isn't saved.
part of splitter

fn Splitter.match_old_files<S: Scanner>(edit self, edit export: Export<S>) {
  {
    while @output.has_unmatched_part() { @match_part(edit export) }
  } catch io.Error(e) {
    if e.reason is :canceled { fail InputError.interrupted }
    fail Mismatch.unreadable(e)
  }

  if not @output.old_files.is_empty() { Log.line("safesplit: resuming after {@output.summary()}") }
}

fn Splitter.match_part<S: Scanner>(edit self, edit export: Export<S>) {
  var file = OldFile.open(@output.next_part_path()), is_first = true
  if file.size > @packer.limit { fail Mismatch.over_limit(file.path) }
  file.compare(@packer.frame.opening)
  while not file.has_difference
      and (is_first or file.unmatched_size() > @packer.frame.closing.size) {
    @match_next(edit export)
    if not is_first { file.compare(@packer.frame.separator) }
    file.compare(export.record)
    is_first = false
  }

  file.compare(@packer.frame.closing)
  file.finish()
  @output.count_part(@packer.finish() else panic("a part that matches has a record"))
}

fn Splitter.match_next<S: Scanner>(edit self, edit export: Export<S>) {
  match export.next(@packer.room()) {
    :fits => @hold(export.record, export.scanner.key())
    :too_large => fail Mismatch.missing(@output.layout.set_aside_path(@record_count + 1))
    :end => fail Mismatch.past_the_end(@output.next_part_path())
  }

  @record_count += 1
  @records = proof_only(@records + [export.latest()])
}

// Adds a record to the open part, which has to have room for it.
fn Splitter.hold(edit self, text: [u8], key: [u8]?) {
  if key is none { @warn_of_missing_key() }
  @check_ending(text.last())
  if not @packer.has_room_for(text) { fail Mismatch.differs(@output.next_part_path()) }
  _ = @packer.add(text, key)
}
