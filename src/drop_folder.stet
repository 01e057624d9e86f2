// Finds airlines' files in the folder, and reads only those that are complete.
import io
import system
import unix
import ./flight { Airline }
import ./schedule { Schedule, ends_with_end, is_read_from, looks_whole }

const extension = ".txt"

// That's room for over 50,000 movements. Without a limit, one wrong upload could use up the memory
// and stop the checks for every airline.
const max_file_bytes = 1024 * 1024

pub fn file_name(airline: Airline) -> Text { "{airline}{extension}" }

// An airline's file has just one name, so a copy or a temporary file never counts as well.
pub fn airline_of(name: Str) -> Airline? {
  claim every airline: Airline { (result == airline) == (name == "{airline}.txt") }

  Airline.of(try name.strip_suffix(extension))
}

// Whether a file seems to be meant as a schedule, though its name is no airline's.
pub fn is_misnamed(name: [u8]) -> Bool {
  claim result
    == (name is [.., '.', 't' | 'T', 'x' | 'X', 't' | 'T']
      and name[0] != '.'
      and every airline: Airline { system.escaped_name(name) != "{airline}.txt".bytes })

  name.last_items(extension.size).equals_no_case_ascii(extension)
    and not name.starts_with(".")
    and airline_of(system.decode_file_name(name)) is none
}

// Files' names, as their bytes.
pub type Names = Set<List<u8>>

pub data Listing { airlines: Set<Airline> = Set(), misnamed: Names = Set() }

// Whether the airline that a file is named for, if there is one, is listed.
spec fn Listing.has_airline_of(self, name: [u8]) -> Bool {
  every airline: Airline {
    if system.escaped_name(name) == "{airline}.txt".bytes { @airlines.has(airline) }
  }
}

pub fn list(folder: io.Folder) -> Listing {
  claim if succeeds {
    every name: List<u8> {
      result.misnamed.has(name)
        == (is_misnamed(name) and any file_names(_) returned found { found.has(name) })
    }
  }

  claim if succeeds {
    every file_names(_) returned found {
      every name in found { result.has_airline_of(name) }
    }
  }

  var listing = Listing {}

  // Linux lists a large folder in pieces, and can miss both names of a file that's renamed between
  // two of them. The other listing then has one.
  names = file_names(folder) + file_names(folder)
  for at, name in names {
    invariant every each: List<u8> {
      listing.misnamed.has(each) == (is_misnamed(each) and names[..at].has(each))
    }

    invariant every done in names[..at] { listing.has_airline_of(done) }

    if is_misnamed(name) { listing.misnamed.add(name) }
    if airline_of(system.decode_file_name(name)) is some(airline) { listing.airlines.add(airline) }
  }

  listing
}

// Leaves out subfolders. `Folder.list` would also leave out a file that's renamed before it has
// been examined.
fn file_names(folder: io.Folder) -> List<List<u8>> {
  match FileInfo.read_folder(folder.handle) {
    :ok(entries) =>
      entries.filter(entry => not is_subfolder(folder, entry)).map(entry => entry.name)
    :failed(reason) => fail folder.error("", reason)
  }
}

fn is_subfolder(folder: io.Folder, entry: unix.Entry) -> Bool {
  if entry.kind is not :unknown { return entry.kind is :folder }
  folder.stat(system.decode_file_name(entry.name)) is some(stat) and stat.kind is :folder
}

// A folder, and the path that led to it. Linux doesn't report that a path has come to lead
// elsewhere, as when a link on the way is repointed.
pub type DropFolder { pub readonly path: Path, identity: system.Stat, created: Int? }

pub data FolderReplaced {}

pub FolderReplaced is Shown {
  fn text(self) -> LogLine { "the folder's path now leads to another folder" }
}

pub fn DropFolder.at(path: Path) -> DropFolder {
  identity = io.stat(path) else fail io.error(path, :missing)
  DropFolder { path, identity, created: creation_time(io.Folder.open_to_read(path)) }
}

// Fails unless the path still leads to the same folder, and that hasn't been removed.
pub fn DropFolder.open(self) -> io.Folder {
  folder = io.Folder.open_to_read(@path)
  found = folder.stat() else fail io.error(@path, :missing)
  if not found.is_same_file(@identity) { fail FolderReplaced {} }

  // A path such as . still opens a folder that has been removed. That has no names, like an empty
  // one, and only `io.list` fails for it.
  if FileInfo.read_names(folder.handle, true) is :ok([]) { _ = io.list(@path) }
  folder
}

// A new folder can get a removed one's inode number, which matters if the removal went unreported.
// `open` doesn't ask this, since on an overlay the time also changes with the folder's first write.
pub fn DropFolder.check_not_remade(self) {
  if creation_time(@open()) != @created { fail FolderReplaced {} }
}

pub fn DropFolder.may_read(self, airline: Airline) -> Bool {
  FileInfo.check_access("{@path}/{file_name(airline)}", :read) is :done
}

// Returns none if the system doesn't say.
fn creation_time(folder: io.Folder) -> Int? {
  match FileInfo.id_of(folder.handle) {
    :ok(id) => id.created
    :unsupported => none
    :failed(reason) => fail folder.error("", reason)
  }
}

// Returns none if the file is missing or can't be examined. A look says which.
pub fn stat_of(folder: io.Folder, airline: Airline) -> system.Stat? {
  folder.stat(file_name(airline)) catch _ { none }
}

pub type Finding = complete(Schedule) | missing | held_up(Holdup)

// Why a file that's there can't be used.
pub type Holdup = being_written | no_end | has_gap(line: Int) | unreadable(system.FsError)

// Linux won't say whether another user's file is open for writing. `seems_open` is what to assume
// then.
pub fn look(folder: io.Folder, airline: Airline, seems_open: Bool) -> Finding {
  claim if result is :complete(found) { found.airline == airline }
  claim read_at_rest.calls.size == 1
  claim before read_at_rest(_, name, guess) { name == "{airline}.txt" and guess == seems_open }

  // It gives a schedule just if the file was read at rest, ends with END and has no gap.
  claim match result {
    :complete(found) => any read_at_rest(_, _, _) returned contents {
      looks_whole(contents) and is_read_from(found, contents)
    }
    :held_up(:no_end) => any read_at_rest(_, _, _) returned contents { not ends_with_end(contents) }
    :held_up(:has_gap(_)) => any read_at_rest(_, _, _) returned contents { contents.has(0) }
    :missing => read_at_rest failed io.Error { reason: :missing, .. }
    :held_up(:being_written) => read_at_rest failed io.Error { reason: :changed, .. }
    :held_up(:unreadable(reason)) => reason is not :missing | :changed
      and any read_at_rest(_, _, _) failed e { e.reason == reason }
  }

  contents = read_at_rest(folder, file_name(airline), seems_open) catch e {
    return match e.reason {
      :missing => :missing
      :changed => :held_up(:being_written)
      else => :held_up(:unreadable(e.reason))
    }
  }

  if schedule.parse(airline, contents) is some(found) { return :complete(found) }
  gap = contents.find(0) else return :held_up(:no_end)
  :held_up(:has_gap(contents[..gap].count(byte => byte == '\n') + 1))
}

// Fails with :changed if a writer has the file open, or touches it during the read.
fn read_at_rest(folder: io.Folder, name: Str, seems_open: Bool) -> List<u8> {
  // It returns what one read of the file gave, and has no other way to get at its bytes.
  claim never uses files except [io.Folder.read, io.Folder.stat, io.Folder.is_open_for_writing]
  claim io.Folder.read.calls.size <= 1
  claim before io.Folder.read(_, wanted, _) { wanted == name }
  claim if succeeds { io.Folder.read(path: name) returned result }

  // However large an airline's file is, no more than 1 MiB of it is ever held.
  claim before io.Folder.read(_, _, max_bytes) { max_bytes <= 1024 * 1024 }

  // The file is examined and has no writer, both before that read and after it.
  claim before io.Folder.read(_, wanted, _) {
    io.Folder.stat(path: wanted) returned some(_) and last has_writer(name: wanted) returned false
  }

  claim if succeeds {
    after io.Folder.read(_, wanted, _) returned _ {
      io.Folder.stat(path: wanted) returned some(_) and last has_writer(name: wanted) returned false
    }
  }

  claim before has_writer(_, _, guess) { guess == seems_open }

  // It succeeds just if no call failed, and the file had no writer and didn't change.
  claim succeeds == (was_at_rest() and not has_a_call_failed())

  before = folder.stat(name) else fail folder.error(name, :missing)
  if has_writer(folder, name, seems_open) { fail folder.error(name, :changed) }
  contents = folder.read(name, max_file_bytes)
  if has_writer(folder, name, seems_open) or folder.stat(name) != before {
    fail folder.error(name, :changed)
  }

  contents
}

// Whether no check found a writer, and each found the same size, time and identity.
spec fn was_at_rest() -> Bool {
  not has_writer returned true and every io.Folder.stat(_, _) returned one {
    one is not none and every io.Folder.stat(_, _) returned other { one == other }
  }
}

spec fn has_a_call_failed() -> Bool {
  io.Folder.stat failed _ or io.Folder.read failed _ or has_writer failed _
}

fn has_writer(folder: io.Folder, name: Str, seems_open: Bool) -> Bool {
  claim if succeeds {
    any io.Folder.is_open_for_writing(_, asked) returned answer {
      asked == name and result == (answer else seems_open)
    }
  }

  folder.is_open_for_writing(name) else seems_open
}
