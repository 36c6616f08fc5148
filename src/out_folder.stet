// The folder that a run has taken for its own. Its path may come to lead to another, or to none, so
// files are saved through the open folder, which can't change under the run.
import io
import ./draft { Draft }
import ./layout { Layout }
import ./old_files { OldFiles, has_output }

// Why a run may not take the folder.
pub type BadFolder = in_use | has_old_output | unusable(io.Error)

pub BadFolder is Shown {
  fn text(self) -> LogLine {
    match self {
      :in_use => "another run is writing to the --out folder"
      :has_old_output => "the --out folder has an earlier run's parts or set-aside records"
      :unusable(e) => "the --out folder can't be used: {e}"
    }
  }
}

// Why the output is incomplete.
pub type OutputError = lost_folder | unwritable(io.Error)

pub OutputError is Shown {
  fn text(self) -> LogLine {
    match self {
      :lost_folder => "the --out folder was removed, renamed or replaced during the run"
      :unwritable(cause) => "can't write {cause}, so the output is incomplete"
    }
  }
}

pub type OutFolder { pub readonly layout: Layout, opened: io.Folder, _lock: io.Lock }

// Takes the folder for this run, creating it if need be. Returns the old files to match too.
pub fn reserve(take layout: Layout, is_resuming: Bool) -> (OutFolder, OldFiles) {
  {
    folder = OutFolder.open(layout)
    old_files = folder.prepare(is_resuming) catch e {
      // If the folder has gone, that's the real cause, and any files that were seen weren't its
      // own.
      folder.check()
      fail e
    }

    (folder, old_files)
  } catch io.Error(e) {
    // A disk that is full or failing says nothing about the choice of folder.
    if e.reason is :full | :other | :canceled { fail e }
    fail BadFolder.unusable(e)
  }
}

// The parts of two runs in one folder would pass for a single export, so it's locked.
fn OutFolder.open(take layout: Layout) -> OutFolder {
  {
    opened = io.Folder.open_or_create(layout.folder)
    OutFolder { layout, _lock: opened.lock(wait: 0s), opened }
  } catch io.Error { reason: :busy, .. } {
    fail BadFolder.in_use
  }
}

fn OutFolder.prepare(self, is_resuming: Bool) -> OldFiles {
  if not is_resuming and has_output(@layout) { fail BadFolder.has_old_output }
  old_files = if is_resuming { OldFiles.find(@layout) } else { OldFiles {} }
  if not old_files.is_empty() { @sync_old_names() }
  @write_trial_file()
  old_files
}

// An earlier run may have ended after it named a file, and before that name was on the disk.
fn OutFolder.sync_old_names(self) {
  io.sync(@layout.folder)
  io.sync(@layout.set_aside_folder())
}

// Finds out that the folder is read-only before a part's worth of the pipe has been used up.
fn OutFolder.write_trial_file(self) {
  trial = Draft.create(@checked())
  _ = take trial
}

// Fails with `lost_folder` unless the path still leads to this folder. No other can have its
// identity while it's open.
pub fn OutFolder.check(self) {
  own = @opened.stat()
  is_in_place =
    own is some(folder) and io.stat(@layout.folder) is some(found) and found.is_same_file(folder)
  if not is_in_place { fail OutputError.lost_folder }
}

// The only way to the open folder, so that nothing more is saved once it has gone.
pub fn OutFolder.checked(self) -> read io.Folder {
  @check()
  @opened
}
