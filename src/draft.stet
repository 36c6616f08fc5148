// A file that is written a piece at a time under a hidden name, and gets its real name only once
// it's whole. `io.save_with` does that too, but it replaces whatever has the name.
import io

// A draft that is dropped is removed.
pub unique type Draft { path: Path, file: io.File } cleanup discard(path)

// The name is random, so that a draft which a killed run left behind isn't in the way.
pub fn Draft.create(folder: Path) -> Draft {
  path: Path = "{folder}/.safesplit-{Random.below(1 << 48).hex(12)}.partial"
  Draft { file: io.create_new(path, replacing: none), path }
}

pub fn Draft.add(edit self, piece: [u8]) { @file.add(piece) }

// Fails if anything has that name.
pub fn Draft.save_new(take self, path: Path) {
  io.rename_new(@path, path)
  @cancel_cleanup()
}

fn discard(path: Path) {
  io.remove(path, durable: false) catch _ {}
}
