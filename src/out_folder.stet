// The folder that a run has taken for its own. Its path may come to lead to another, or to none, so
// files are saved through the open folder, which can't change under the run.
import io

pub type OutFolder { path: Path, opened: io.Folder, _lock: io.Lock }

// Creates it if need be, and fails with `busy` if another run has it.
pub fn OutFolder.open(path: Path) -> OutFolder {
  opened = io.Folder.open_or_create(path)
  OutFolder { path, _lock: opened.lock(wait: 0s), opened }
}

// Fails with `changed` unless the path still leads to this folder. No other can have its identity
// while it's open.
pub fn OutFolder.check(self) {
  own = @opened.stat()
  is_in_place = own is some(folder) and io.stat(@path) is some(found) and found.is_same_file(folder)
  if not is_in_place { fail io.error(@path, :changed) }
}

// The only way to the open folder, so that nothing more is saved once it has gone.
pub fn OutFolder.checked(self) -> read io.Folder {
  @check()
  @opened
}

// Once it has, that's the reason why a file can't be written, or doesn't match.
pub fn OutFolder.has_gone(self) -> Bool {
  @check() catch e { return e.reason is :changed }
  false
}
