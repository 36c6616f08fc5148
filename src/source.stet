// Where the export comes from. A regular file has to keep its size and modification time until its
// end is read, or the parts could mix two exports, or leave out rows that were added.
import io
import ./input_error { InputError }

pub type Source {
  file: io.File?,   // This is none for a standard input that can only be read in order.
  start: io.Stat?,  // This is none unless it's a regular file.
}

// Opens standard input if there's no path.
pub fn Source.open(path: Path?) -> Source {
  {
    file = if path is some(named) { some(io.open(named)) } else { io.open_stdin() }
    start = stat(file)
    Source { file, start: if start?.kind == :file { start } else { none } }
  } catch e {
    fail read_error(e)
  }
}

fn read_error(e: io.Error) -> InputError {
  if e.reason is :canceled { :interrupted } else { :unreadable(e) }
}

// Asking the open file, and not its name, is why a rename or a removal is no change.
fn stat(file: read io.File?) -> io.Stat? {
  if file is some(opened) { return opened.stat() }

  // A script may have read the start of a file before it handed over the rest.
  io.stat("/dev/stdin") catch io.Error { reason: :denied, .. } { none }
}

// Read it only with `fill`.
pub fn Source.reader(self) -> io.Reader {
  if @file is some(file) { file.reader() } else { io.stdin() }
}

// Like `input.fill`, but fails with `InputError.changed` unless all that it has read is from before
// any change. That goes for the end of the file too.
pub inline fn Source.fill(self, edit input: io.Reader, wanted: Int) -> Int {
  has_to_read = input.buffered().size < wanted

  // This is called even with nothing to read, since it's what tells the proofs that the buffer
  // holds the file's bytes.
  size = input.fill(wanted) catch e {
    // The reader fails by itself if the file has become shorter, but doesn't say why.
    @check(input.name)
    fail read_error(e)
  }

  if has_to_read { @check(input.name) }
  size
}

fn Source.check(self, name: Str) {
  start = @start else return
  now = stat(@file) catch e { fail read_error(e) }
  if now?.size != start.size or now?.modified != start.modified { fail InputError.changed(name) }
}
