// A file that is written a piece at a time under a hidden name, and gets its real name only once
// it's whole. `io.save_with` does that too, but it replaces whatever has the name.
import io
import system { FileId }
import unix { FileControl }
import ./sink { Sink }

// A draft that is dropped is removed, so its folder has to stay open until then.
pub unique type Draft {
  folder_id: FileId,  // A cleanup can't hold the folder itself.
  name: Text,
  file: io.File,
  pub readonly contents: ProofOnly<List<u8>> = proof_only([]),
} cleanup discard(folder_id, name)

// The name is random, so that a draft which a killed run left behind isn't in the way.
pub fn Draft.create(folder: io.Folder) -> Draft {
  claim if succeeds { result.contents == [] }

  name = ".safesplit-{Random.below(1 << 48).hex(12)}.partial"
  Draft { folder_id: folder.handle.id(), file: folder.create_new(name, replacing: none), name }
}

pub fn Draft.add(edit self, piece: [u8]) {
  claim io.File.add.calls.size <= 1
  claim if succeeds {
    io.File.add(_, piece) returned _ and @contents == old @contents + piece
  }

  @file.add(piece)
  @contents = proof_only(@contents + piece)
}

pub Draft is Sink {
  spec fn file_name(self) -> Text { @name }

  spec fn received(self) -> [u8] { @contents }

  // It reads nothing.
  spec fn agrees_with(self, _contents: [u8]) -> Bool { true }

  fn receive(edit self, piece: [u8]) fails io.Error { @add(piece) }
}

// Moves it from the folder that it was created in. Fails if anything in `to` has that name.
pub fn Draft.save_new(take self, from: io.Folder, to: io.Folder, name: Str) {
  claim if succeeds {
    io.Folder.rename_new(_, @name, name, durable: true) returned _
  }

  from.rename_new(@name, name, into: to)
  @cancel_cleanup()
}

fn discard(folder_id: FileId, name: Str) { _ = FileControl.remove_in(folder_id, name) }
