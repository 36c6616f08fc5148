// The files that earlier runs left in the output folder.
import io
import unix { FileInfo }
import ./layout { Layout, is_part_name }
import ./sink { Sink, stays_faithful }

// Why the run can't carry on after the old files.
pub type Mismatch =
  | missing(Path)
  | stray(Path)
  | over_limit(Path)
  | over_max_records(Path)
  | differs(Path)
  | missing_or_differs(set_aside: Path, part: Path)
  | past_the_end(Path)
  | unreadable(io.Error)

pub Mismatch is Shown {
  fn text(self) -> LogLine {
    match self {
      :missing(path) => "{path} is missing"
      :stray(path) => "{path} isn't a file that this run would write"
      :over_limit(path) => "{path} is larger than --limit"
      :over_max_records(path) => "{path} is longer than --max-records allows"
      :differs(path) => "{path} doesn't match the export"
      :missing_or_differs(set_aside, part) =>
        "{set_aside} is missing, or else {part} doesn't match the export"
      :past_the_end(path) => "{path} doesn't match, since the export ends too soon"
      :unreadable(e) => "can't read {e}"
    }
  }
}

pub data OldFiles {
  part_count: Size = 0,
  set_aside_numbers: List<Size> = [],  // The records' positions in the export, in order.
}

// Checks the files' names. Their contents are compared as the export is read.
pub fn OldFiles.find(layout: Layout) -> OldFiles {
  OldFiles { part_count: count_parts(layout), set_aside_numbers: list_set_aside(layout) }
}

// Whether `OldFiles.find` would find anything, even under a name that is a mismatch. An empty
// set-aside/ doesn't count, since a run that fails to save its first large record can leave one.
pub fn has_output(layout: Layout) -> Bool {
  {
    if count_parts(layout) > 0 { return true }

    // A pipe or an unreadable file would otherwise be reported as one that can't be opened.
    folder = layout.set_aside_folder()
    if io.stat(folder) is some(found) and found.kind is not :folder {
      fail io.error(folder, :not_folder)
    }

    not list_set_aside(layout).is_empty()
  } catch Mismatch(_) {
    true
  }
}

pub fn OldFiles.is_empty(self) -> Bool { @part_count == 0 and @set_aside_numbers.is_empty() }

fn count_parts(layout: Layout) -> Size {
  var part_numbers = List<Size>()
  each_name(layout.folder, name => {
    if is_part_name(name) {
      number = layout.part_number(name) else fail Mismatch.stray("{layout.folder}/{name}")
      part_numbers.push(number)
    }
  })

  part_numbers.sort()
  for at, number in part_numbers {
    if number != at + 1 { fail Mismatch.missing(layout.part_path(at + 1)) }
  }

  part_numbers.size
}

fn list_set_aside(layout: Layout) -> List<Size> {
  folder = layout.set_aside_folder()
  if not io.exists(folder) { return [] }

  var numbers = List<Size>()
  each_name(folder, name => {
    numbers.push(layout.record_number(name) else fail Mismatch.stray("{folder}/{name}"))
  })

  numbers.sort()
  numbers
}

// `io.list_names` would hold all the names at once, and their number grows with the export.
fn each_name(path: Path, visit: fn(Str) fails Mismatch) {
  folder = io.open(path)
  loop {
    entries = match FileInfo.read_names(folder.handle, start: false) {
      :ok(batch) => batch
      :failed(reason) => fail folder.error(reason)
    }

    if entries.is_empty() { return }
    for entry in entries { visit(entry.text()) }
  }
}

const read_size = 65_536

// An old file, which is compared a piece at a time with what this run would write.
pub type OldFile {
  pub readonly path: Path,
  pub readonly size: Size,
  pub readonly has_difference: Bool = false,
  pub readonly expected: ProofOnly<List<u8>> = proof_only([]),  // The pieces so far.
  matched_size: Size = 0,
  file: io.File,
  buffer: List<u8> = [],
  buffer_offset: Size = 0,  // Where in the file the buffer's bytes are from.
}

pub spec fn OldFile.name(self) -> Text { @file.name }

// Whether all that has been found out about the file is true of `contents`.
pub spec fn OldFile.describes(self, contents: [u8]) -> Bool {
  @size == contents.size
    and @buffer_offset <= @matched_size <= @buffer_offset + @buffer.size <= @size
    and @buffer == contents[@buffer_offset..@buffer_offset + @buffer.size]
    and (@has_difference or @expected == contents[..@matched_size])
}

pub spec fn OldFile.is_faithful(self) -> Bool {
  every contents: List<u8> {
    if io.holds(@name(), contents) { @describes(contents) }
  }
}

pub fn OldFile.open(path: Path) -> OldFile {
  claim if succeeds {
    result.name() == path.display() and result.expected == [] and result.is_faithful()
  }

  file = io.open(path)
  if file.stat().kind is not :file { fail Mismatch.stray(path) }
  OldFile { path, size: file.size(), file }
}

pub fn OldFile.unmatched_size(self) -> Int { @size - @matched_size }

pub fn OldFile.compare(edit self, piece: [u8]) {
  claim @name() == old @name() and @expected == old @expected + piece
  claim if succeeds { stays_faithful(self, old self) }

  @expected = proof_only(@expected + piece)
  if piece.size > @unmatched_size() { @has_difference = true }
  if @has_difference { return }
  if @matched_size + piece.size > @buffer_offset + @buffer.size {
    size = min(max(piece.size, read_size), @unmatched_size())

    // It ends too soon only if it has been shortened since it was opened.
    @buffer = @file.read_exact(@matched_size, size) else fail @file.error(:changed)
    @buffer_offset = @matched_size
  }

  if @buffer[@matched_size - @buffer_offset..].starts_with(piece) {
    @matched_size += piece.size
  } else {
    @has_difference = true
  }
}

pub OldFile is Sink {
  spec fn file_name(self) -> Text { @name() }

  spec fn received(self) -> [u8] { @expected }

  spec fn agrees_with(self, contents: [u8]) -> Bool { @describes(contents) }

  fn receive(edit self, piece: [u8]) fails io.Error { @compare(piece) }
}

// Whether the file is just the pieces that it was compared with.
pub fn OldFile.is_matched(self) -> Bool {
  claim every contents: List<u8> {
    if @describes(contents) and result { contents == @expected }
  }

  not @has_difference and @matched_size == @size
}

pub fn OldFile.finish(self) {
  if not @is_matched() { fail Mismatch.differs(@path) }
}
