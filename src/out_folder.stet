// The folder that a run has taken for its own. Its path may come to lead to another, or to none, so
// files are saved through the open folder, which can't change under the run.
import io

// Why the output is incomplete.
pub type OutputError = lost_folder | unwritable(io.Error)

pub OutputError is Shown {
  fn text(self) -> LogLine {
    match self {
      :lost_folder => "the --out folder was removed, renamed or replaced during the run"
      :unwritable(cause) => "can't write {cause}, so the output is incomplete"
    }
  }
}

pub type OutFolder { path: Path, opened: io.Folder, _lock: io.Lock }

// Creates it if need be, and fails with `busy` if another run has it.
pub fn OutFolder.open(path: Path) -> OutFolder {
  opened = io.Folder.open_or_create(path)
  OutFolder { path, _lock: opened.lock(wait: 0s), opened }
}

// Fails with `lost_folder` unless the path still leads to this folder. No other can have its
// identity while it's open.
pub fn OutFolder.check(self) {
  own = @opened.stat()
  is_in_place = own is some(folder) and io.stat(@path) is some(found) and found.is_same_file(folder)
  if not is_in_place { fail OutputError.lost_folder }
}

// The only way to the open folder, so that nothing more is saved once it has gone.
pub fn OutFolder.checked(self) -> read io.Folder {
  @check()
  @opened
}
