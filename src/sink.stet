// Takes a file's bytes a piece at a time, to write them or to compare them with what is there.
import io

pub trait Sink {
  spec file_name(self) -> Text

  // The pieces so far.
  spec received(self) -> [u8]

  // Whether all that it has read from its file is true of `contents`.
  spec agrees_with(self, contents: [u8]) -> Bool

  receive(edit self, piece: [u8]) fails io.Error
}

// Whether a sink still agrees with its file, if it did at `start`.
pub spec fn stays_faithful<F: Sink>(sink: F, start: F) -> Bool {
  sink.file_name() == start.file_name() and every contents: List<u8> {
    if io.holds(sink.file_name(), contents) and start.agrees_with(contents) {
      sink.agrees_with(contents)
    }
  }
}
