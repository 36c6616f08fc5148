// A file that is written a piece at a time under a hidden name, and gets its real name only once
// it's whole. `io.save_with` does that too, but it replaces whatever has the name.
import io

// A draft that is dropped is removed.
pub unique type Draft {
  path: Path,
  file: io.File,
  pub readonly contents: ProofOnly<List<u8>> = proof_only([]),
} cleanup discard(path)

// The name is random, so that a draft which a killed run left behind isn't in the way.
pub fn Draft.create(folder: Path) -> Draft {
  claim if succeeds { result.contents == [] }

  path: Path = "{folder}/.safesplit-{Random.below(1 << 48).hex(12)}.partial"
  Draft { file: io.create_new(path, replacing: none), path }
}

pub fn Draft.add(edit self, piece: [u8]) {
  claim io.File.add.calls.size <= 1
  claim if succeeds {
    io.File.add(_, piece) returned _ and @contents == old @contents + piece
  }

  @file.add(piece)
  @contents = proof_only(@contents + piece)
}

// Fails if anything has that name.
pub fn Draft.save_new(take self, path: Path) {
  claim if succeeds { io.rename_new(@path, path, durable: true) returned _ }

  io.rename_new(@path, path)
  @cancel_cleanup()
}

fn discard(path: Path) {
  io.remove(path, durable: false) catch _ {}
}
