// Sends each record of an export to a part, or sets it aside.
import io
import ./export { Export, InputError }
import ./frame { Frame }
import ./output { Output }
import ./packer { Packer }
import ./scanning { Scanner }

pub type Splitter {
  pub readonly output: Output,
  pub readonly record_count: Size = 0,  // How many are in a part, held for one or set aside.
  packer: Packer,
  expects_keys: Bool,  // --key was given, and every record so far has had it.
}
  claim @packer.room() >= 1

pub fn Splitter.new(
  take output: Output,
  take frame: Frame,
  limit: Size,
  expects_keys: Bool,
) -> Splitter {
  proved require frame.room(limit) >= 1

  Splitter { output, packer: Packer.new(frame, limit), expects_keys }
}

pub fn Splitter.split<S: Scanner>(edit self, edit export: Export<S>) {
  proved require export.is_between_records()

  // A pipe can't be read again, so the records that arrived whole are saved whatever follows them.
  @add_records(edit export) catch InputError(e) {
    @save_last_part()
    fail e
  }

  // A JSON array's last part is finished at its bracket, even if the pipe stays open.
  @save_last_part()
  export.read_to_end()
}

fn Splitter.add_records<S: Scanner>(edit self, edit export: Export<S>) {
  proved require export.is_between_records()
  claim if succeeds { export.has_ended() }

  loop {
    invariant export.is_between_records()

    match export.next(@packer.room()) {
      :fits => {
        key = export.scanner.key()
        if key is none { @warn_of_missing_key() }
        for part in @packer.add(export.record, key) { @output.save_part(part.bytes) }
      }
      :too_large => @set_aside(edit export)
      :end => return
    }

    @record_count += 1
  }
}

// JSON has no header to check --key against, so a misspelled one would silently divide every group.
fn Splitter.warn_of_missing_key(edit self) {
  if not @expects_keys { return }
  @expects_keys = false
  n = @record_count + 1
  Log.line("safesplit: record {n} is the first with no --key field, and such records stand alone")
}

// The record gets the same frame as a part, so that its file is valid alone too.
fn Splitter.set_aside<S: Scanner>(edit self, edit export: Export<S>) {
  // What has been read of the record is already too large for a part by itself.
  proved require not @packer.fits([export.record])
  proved require export.has_record()
  claim if succeeds { export.is_between_records() }

  {
    var draft = @output.start_draft()
    draft.add(@packer.frame.opening)
    draft.add(export.record)
    while export.is_mid_record {
      invariant export.has_record()

      export.next_piece()
      draft.add(export.record)
    }

    draft.add(@packer.frame.closing)
    @output.set_aside(@record_count + 1, draft)
  } catch io.Error { reason: :canceled, .. } {
    fail InputError.interrupted
  }

  @packer.note_key(export.scanner.key())
}

fn Splitter.save_last_part(edit self) {
  if @packer.finish() is some(part) { @output.save_part(part.bytes) }
}
