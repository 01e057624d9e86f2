// Makes sure that the folder's path still leads to the folder that it led to at the start. Linux
// doesn't report that a path has come to lead elsewhere, as when a link on the way is repointed.
//
// The folder may have been replaced, removed or remade, and there's a check for each. `open` makes
// the first two, and `check_after_lost_changes` makes all three.
import io
import system

pub type DropFolder { pub readonly path: Path, identity: system.Stat, created: Int? }

pub data FolderReplaced {}

pub FolderReplaced is Shown {
  fn text(self) -> LogLine { "the folder's path now leads to another folder" }
}

pub fn DropFolder.at(path: Path) -> DropFolder {
  identity = io.stat(path) else fail io.error(path, :missing)
  DropFolder { path, identity, created: creation_time(io.Folder.open_to_read(path)) }
}

pub fn DropFolder.open(self) -> io.Folder {
  folder = io.Folder.open_to_read(@path)
  @check_not_replaced(folder)
  @check_not_removed(folder)
  folder
}

pub fn DropFolder.check_after_lost_changes(self) { @check_not_remade(@open()) }

fn DropFolder.check_not_replaced(self, folder: io.Folder) {
  found = folder.stat() else fail io.error(@path, :missing)
  if not found.is_same_file(@identity) { fail FolderReplaced {} }
}

// A path such as . still opens a folder that has been removed. That has no names, like an empty
// one, and only `io.list` fails for it.
fn DropFolder.check_not_removed(self, folder: io.Folder) {
  first_names = FileInfo.read_names(folder.handle, start: true)
  if first_names is :ok([]) { _ = io.list(@path) }
}

// A new folder can get a removed one's inode number, which matters if the removal went unreported.
// It isn't checked otherwise, since on an overlay the time changes with the folder's first write.
fn DropFolder.check_not_remade(self, folder: io.Folder) {
  if creation_time(folder) != @created { fail FolderReplaced {} }
}

// Returns none if the system doesn't say.
fn creation_time(folder: io.Folder) -> Int? {
  match FileInfo.id_of(folder.handle) {
    :ok(id) => id.created
    :unsupported => none
    :failed(reason) => fail folder.error("", reason)
  }
}
