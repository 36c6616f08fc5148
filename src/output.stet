// Fills the output folder. Parts go on standard output by name, and everything else on standard
// error, so that a script can upload each line that it reads.
import io
import system
import tasks
import ./draft { Draft }
import ./layout { Layout, set_aside_name }
import ./messages { say, say_of }
import ./old_files { OldFile, OldFiles }
import ./out_folder { OutFolder, OutputError }
import ./packer { Part }

// How long a path may wait for its reader after a signal.
const patience = 5s

// A file in set-aside/, with the record's position in the export.
pub spec data AsideFile { number: Int, bytes: List<u8> }

// The counts cover the old files that have matched, and then those that this run has saved. `parts`
// and `aside_files` exist only for the claims, and list the same files.
pub type Output {
  pub readonly folder: OutFolder,
  pub readonly old_files: OldFiles,
  pub readonly part_count: Size = 0,
  records_in_parts: Size = 0,
  pub readonly set_aside_count: Size = 0,
  pub readonly announce_error: OutputError? = none,  // Nothing is announced after one.
  pub readonly parts: ProofOnly<List<Part>> = proof_only([]),
  pub readonly aside_files: ProofOnly<List<AsideFile>> = proof_only([]),
}
  claim @part_count == @parts.size and @set_aside_count == @aside_files.size

// The run can't go on to a later part, which would hide the gap.
pub data LostPart { cause: OutputError }

pub fn Output.open(take layout: Layout, is_resuming: Bool) -> Output {
  claim if succeeds { result.parts == [] and result.aside_files == [] }
  claim if succeeds { is_resuming or result.has_matched() }

  (folder, old_files) = out_folder.reserve(layout, is_resuming)
  Output { folder, old_files }
}

pub fn Output.summary(self) -> LogLine {
  records = system.unquoted_line(@records_in_parts.with_noun("record", "records"))
  parts = system.unquoted_line(@part_count.with_noun("part", "parts"))
  "{records} in {parts}, {@set_aside_count} set aside"
}

pub fn Output.has_unmatched_part(self) -> Bool { @part_count < @old_files.part_count }

// Returns the position of the first old set-aside record that hasn't been matched.
pub fn Output.next_old_set_aside(self) -> Size? {
  @old_files.set_aside_numbers.get(@set_aside_count)
}

// Until this is true, nothing may be saved or announced.
pub fn Output.has_matched(self) -> Bool {
  not @has_unmatched_part() and @next_old_set_aside() is none
}

pub fn Output.next_part_path(self) -> Path { @folder.layout.part_path(@part_count + 1) }

// Returns the old file that is being matched, or is due next.
pub fn Output.next_unmatched_path(self) -> Path {
  if not @has_unmatched_part() and @next_old_set_aside() is some(number) {
    return @folder.layout.set_aside_path(number)
  }

  @next_part_path()
}

pub fn Output.count_old_part(edit self, part: Part, file: OldFile) {
  proved require file.is_matched() and file.expected == part.bytes

  @count_part(part)
}

pub fn Output.count_old_set_aside(edit self, record_number: Int, file: OldFile) {
  proved require file.is_matched()

  @count_set_aside(record_number, file.expected)
}

fn Output.count_part(edit self, part: Part) {
  @part_count += 1
  @records_in_parts += part.record_count
  @parts = proof_only(@parts + [part])
}

fn Output.count_set_aside(edit self, record_number: Int, bytes: ProofOnly<List<u8>>) {
  @set_aside_count += 1
  @aside_files = proof_only(@aside_files + [AsideFile { number: record_number, bytes }])
}

// It doesn't fail for lack of a reader, since there may be more records in hand to save. That's
// left to `check_announcements`.
pub fn Output.save_part(edit self, part: Part) {
  proved require @has_matched()
  claim before announce(announced) {
    any io.Folder.save_new(_, name, bytes, _, durable) returned _ {
      durable and bytes == part.bytes and identical(announced, (old @folder.layout).path_of(name))
    }
  }

  claim io.Folder.save_new.calls.size <= 1 and announce.calls.size <= 1
  claim if succeeds { @parts == old @parts + [part] }
  claim if fails { io.Folder.save_new failed _ or OutFolder.check failed _ }
  claim if succeeds and @announce_error is none {
    announce returned _ and old @announce_error is none
  }

  claim @aside_files == old @aside_files and @has_matched()

  name = @folder.layout.part_name(@part_count + 1)

  // A signal mustn't stop this, since the part's records can't be read again.
  tasks.uncanceled(forever, () => @folder.checked().save_new(name, part.bytes)) catch e {
    fail match e {
      OutputError(cause) => LostPart { cause }
      io.Error(cause) => LostPart { cause: :unwritable(cause) }
    }
  }

  @count_part(part)
  @announce_or_log(@folder.layout.path_of(name))
}

pub fn Output.announce_old_parts(edit self, from: Int) {
  proved require @has_matched()
  claim @has_matched() and @parts == old @parts and @aside_files == old @aside_files
  claim if succeeds { @announce_error is none }

  for number in from..=@old_files.part_count { @announce_or_log(@folder.layout.part_path(number)) }
  @check_announcements()
}

fn Output.announce_or_log(edit self, path: Path) {
  if @announce_error is none {
    {
      @folder.check()
      announce(path)
    } catch e {
      @announce_error = match e {
        OutputError(cause) => cause
        io.Error(cause) => OutputError.unwritable(cause)
      }
    }
  }

  if @announce_error is not none { say_of(path, "was saved, but not announced") }
}

// After a signal, a reader that is stuck mustn't use up the time for saving the last part.
fn announce(part: Path) {
  claim if succeeds {
    io.printed() == system.raw_name_bytes(part.display()) + ['\n']
  }

  line = concat([system.raw_name_bytes(part.display()), "\n"])
  if tasks.is_canceled() {
    tasks.uncanceled(patience, () => io.write_stdout(line))
  } else {
    // This waits for as long as it takes, or until 5 s after a signal.
    as_cleanup(() => io.write_stdout(line))
  }
}

// Fails unless every part so far was announced.
pub fn Output.check_announcements(self) {
  if @announce_error is some(e) { fail e }
}

// Starts the file of a record that is set aside.
pub fn Output.start_draft(self) -> Draft { Draft.create(@folder.checked()) }

pub fn Output.set_aside(edit self, record_number: Int, take draft: Draft) {
  spec file = AsideFile { number: record_number, bytes: (old draft).contents }
  proved require @has_matched()
  claim if succeeds {
    @aside_files == old @aside_files + [file]
      and any Draft.save_new(saved, _, _, _) returned _ { saved.contents == file.bytes }
  }

  claim io.Folder.rename_new.calls.size <= 1
  claim if fails { @aside_files == old @aside_files }
  claim @parts == old @parts and @has_matched()

  path = @folder.layout.set_aside_path(record_number)
  to = @open_set_aside()
  draft.save_new(@folder.checked(), to, @folder.layout.record_name(record_number))
  @count_set_aside(record_number, proof_only(file.bytes))
  say("record {record_number} is too large for any part, so it's in {path}")
}

// The user may have made set-aside/ a link, and only a path can follow one.
fn Output.open_set_aside(self) -> io.Folder {
  folder = @folder.checked()
  {
    if @set_aside_count == 0 { folder.make_folders(set_aside_name) }
    folder.subfolder(set_aside_name)
  } catch io.Error { reason: :link, .. } {
    io.Folder.open_to_edit(@folder.layout.set_aside_folder())
  }
}
