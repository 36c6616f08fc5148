// Reads the start of the export again, and checks it against the old files. An old part's records
// go through the packer like any others, but the part ends where its file does, and isn't saved.
part of splitter

fn Splitter.match_old_files<S: Scanner>(edit self, edit export: Export<S>) {
  proved require export.is_between_records() and @is_ready() and @packer.held() == []
  claim never uses files except [files.read]
  claim never uses Stdout
  claim @has_settings_of(old self) and @has_checked_endings_since(old self)
  claim @output.announce_error == old @output.announce_error
  claim if succeeds {
    @output.has_matched() and @has_followed(export, old self, old export)
  }

  {
    while not @output.has_matched() {
      // The records so far are accounted for, and each old part starts with an empty packer.
      invariant @has_followed(export, old self, old export)
        and (not @output.has_unmatched_part() or @packer.held() == [])

      // The records among any later set-aside ones were in the open part when the last run stopped.
      if @output.has_unmatched_part() {
        @match_part(edit export)
      } else {
        _ = @match_next(edit export)
      }
    }
  } catch io.Error(e) {
    if e.reason is :canceled { fail InputError.interrupted }
    fail Mismatch.unreadable(e)
  }

  // The old files were read by their paths, so they count only if the folder is still in place.
  @output.folder.check()
  if not @output.old_files.is_empty() { say("resuming after {@output.summary()}") }
}

fn Splitter.match_part<S: Scanner>(edit self, edit export: Export<S>) {
  proved require export.is_between_records() and @is_ready() and @packer.held() == []
  claim @has_settings_of(old self) and @has_checked_endings_since(old self)
  claim if succeeds {
    @has_followed(export, old self, old export) and @packer.held() == []
  }

  // What is known of the file comes from reading it.
  claim before Output.count_old_part(_, _, file) { file.is_faithful() }

  var file = OldFile.open(@output.next_part_path()), is_first = true
  if file.size > @packer.limit { fail Mismatch.over_limit(file.path) }
  file.compare(@packer.frame.opening)
  while not file.has_difference
      and (is_first or file.unmatched_size() > @packer.frame.closing.size) {
    invariant @has_settings_of(old self) and @has_checked_endings_since(old self)
    invariant @has_followed(export, old self, old export) and is_first == (@packer.held() == [])
    invariant file.is_faithful()
    invariant file.expected == @packer.frame.opening + @packer.held().join(@packer.frame.separator)

    if @packer.has_max_records() { fail Mismatch.over_max_records(file.path) }
    if not @match_next(edit export) { continue }
    if not is_first { file.compare(@packer.frame.separator) }
    file.compare(export.record)
    is_first = false
  }

  file.compare(@packer.frame.closing)
  file.finish()
  @finish_old_part(file)
}

fn Splitter.finish_old_part(edit self, file: OldFile) {
  proved require @is_ready() and file.is_matched()
  proved require file.expected == @packer.frame.file(@packer.held())
  claim @has_settings_of(old self) and @records == old @records
  claim @is_ready() and @packer.held() == []

  @old_group = OldGroup.of(@packer.key)
  part = @packer.finish() else panic("a part that matches has a record")
  @output.count_old_part(part, file)
  @records_to_last_old_part = proof_only(@record_count)
}

// Returns true if the next record is now in the open part, and false if it was set aside.
fn Splitter.match_next<S: Scanner>(edit self, edit export: Export<S>) -> Bool {
  proved require export.is_between_records() and @is_ready()
  claim @has_settings_of(old self) and @has_checked_endings_since(old self)
  claim if succeeds {
    @has_followed(export, old self, old export)
      and @output.parts == old @output.parts
      and @packer.held() == old @packer.held() + if result { [export.record] } else { [] }
  }

  next = @take_record(edit export, Splitter.hold, Splitter.match_set_aside)
  if next is :end { fail Mismatch.past_the_end(@output.next_unmatched_path()) }
  next is :fits
}

// Adds a record to the open part, which has to have room for it.
fn Splitter.hold(edit self, text: [u8], key: [u8]?) {
  spec records = old @records + [Record { text, key }]
  proved require @is_ready() and text.size <= @packer.room()
  claim @has_settings_of(old self) and @records == old @records
  claim if succeeds {
    @accounts_for(records)
      and @has_group_of(records)
      and @packer.held() == old @packer.held() + [text]
  }

  number = @record_count + 1
  if @output.next_old_set_aside() == number {
    fail Mismatch.stray(@output.folder.layout.set_aside_path(number))
  }

  if not @packer.has_room_for(text) {
    part = @output.next_part_path()
    fail if @output.has_unmatched_part() { Mismatch.differs(part) } else { Mismatch.missing(part) }
  }

  _ = @packer.add(text, key)
}

// The record is read to its end before it's judged, since damage such as a quote that is never
// closed can look like a large record.
fn Splitter.match_set_aside<S: Scanner>(edit self, edit export: Export<S>) {
  proved require not @packer.fits([export.record])
  proved require export.has_record() and export.text() == export.record and @is_ready()
  claim @has_settings_of(old self) and @records == old @records
  claim if succeeds {
    spec records = @records + [export.latest()]
    export.is_between_records()
      and export.name() == old export.name()
      and @accounts_for(records)
      and @has_group_of(records)
      and @has_checked_ending(@record_count + 1, export.text())
      and @packer.held() == old @packer.held()
      and @output.parts == old @output.parts
  }

  claim every contents: List<u8> {
    if succeeds and io.holds(export.name(), contents) {
      export.remaining_from_latest(contents) == (old export).remaining_from_latest(contents)
    }
  }

  // What is known of the file comes from reading it.
  claim before Output.count_old_set_aside(_, _, file) { file.is_faithful() }

  number = @record_count + 1
  path = @output.folder.layout.set_aside_path(number)
  if @output.next_old_set_aside() != number {
    while export.is_mid_record { export.next_piece() }
    if not @output.has_unmatched_part() { fail Mismatch.missing(path) }
    fail Mismatch.missing_or_differs(path, @output.next_part_path())
  }

  var file = OldFile.open(path)
  @pass_large_record(edit export, edit file)
  file.finish()
  @finish_old_set_aside(file, proof_only(export.text()), export.scanner.key())
}

fn Splitter.finish_old_set_aside(edit self, file: OldFile, text: ProofOnly<List<u8>>, key: [u8]?) {
  spec record = Record { text, key }
  proved require @is_ready() and text.size > @packer.room()
  proved require file.is_matched() and file.expected == @packer.frame.file([text])
  claim @has_settings_of(old self) and @records == old @records
  claim @packer.held() == old @packer.held() and @output.parts == old @output.parts
  claim @accounts_for(@records + [record]) and @has_group_of(@records + [record])

  @output.count_old_set_aside(@record_count + 1, file)
  @packer.note_key(key)
}
