// Looks at one airline's file, and reads it only while it's at rest.
import io
import system
import ./file_names { file_name }
import ./flight { Airline }
import ./schedule { Schedule, ends_with_end, is_read_from, looks_whole }

// That's room for over 50,000 movements. Without a limit, one wrong upload could use up the memory
// and stop the checks for every airline.
const max_file_bytes = 1024 * 1024

pub fn may_read(folder: Path, airline: Airline) -> Bool {
  FileInfo.check_access("{folder}/{file_name(airline)}", :read) is :done
}

// Returns none if the file is missing or can't be examined. A look says which.
pub fn stat_of(folder: io.Folder, airline: Airline) -> system.Stat? {
  folder.stat(file_name(airline)) catch _ { none }
}

pub type Finding = complete(Schedule) | missing | held_up(Holdup)

// Why a file that's there can't be used.
pub type Holdup = being_written | no_end | has_gap(line: Int) | unreadable(system.FsError)

// Linux won't say whether another user's file is open for writing. `seems_open` is what to assume
// then.
pub fn look(folder: io.Folder, airline: Airline, seems_open: Bool) -> Finding {
  claim if result is :complete(found) { found.airline == airline }
  claim read_at_rest.calls.size == 1
  claim before read_at_rest(_, name, guess) { name == "{airline}.txt" and guess == seems_open }

  // It gives a schedule just if the file was read at rest, ends with END and has no gap.
  claim match result {
    :complete(found) => any read_at_rest(_, _, _) returned contents {
      looks_whole(contents) and is_read_from(found, contents)
    }
    :held_up(:no_end) => any read_at_rest(_, _, _) returned contents { not ends_with_end(contents) }
    :held_up(:has_gap(_)) => any read_at_rest(_, _, _) returned contents { contents.has(0) }
    :missing => read_at_rest failed io.Error { reason: :missing, .. }
    :held_up(:being_written) => read_at_rest failed io.Error { reason: :changed, .. }
    :held_up(:unreadable(reason)) => reason is not :missing | :changed
      and any read_at_rest(_, _, _) failed e { e.reason == reason }
  }

  contents = read_at_rest(folder, file_name(airline), seems_open) catch e {
    return match e.reason {
      :missing => :missing
      :changed => :held_up(:being_written)
      else => :held_up(:unreadable(e.reason))
    }
  }

  if schedule.parse(airline, contents) is some(found) { return :complete(found) }
  gap = contents.find(0) else return :held_up(:no_end)
  :held_up(:has_gap(contents[..gap].count(byte => byte == '\n') + 1))
}

// Fails with :changed if a writer has the file open, or touches it during the read.
fn read_at_rest(folder: io.Folder, name: Str, seems_open: Bool) -> List<u8> {
  // It returns what one read of the file gave, and has no other way to get at its bytes.
  claim never uses files except [io.Folder.read, io.Folder.stat, io.Folder.is_open_for_writing]
  claim io.Folder.read.calls.size <= 1
  claim before io.Folder.read(_, wanted, _) { wanted == name }
  claim if succeeds { io.Folder.read(path: name) returned result }

  // However large an airline's file is, no more than 1 MiB of it is ever held.
  claim before io.Folder.read(_, _, max_bytes) { max_bytes <= 1024 * 1024 }

  // The file is examined and has no writer, both before that read and after it.
  claim before io.Folder.read(_, wanted, _) {
    io.Folder.stat(path: wanted) returned some(_) and last has_writer(name: wanted) returned false
  }

  claim if succeeds {
    after io.Folder.read(_, wanted, _) returned _ {
      io.Folder.stat(path: wanted) returned some(_) and last has_writer(name: wanted) returned false
    }
  }

  claim before has_writer(_, _, guess) { guess == seems_open }

  // It succeeds just if no call failed, and the file had no writer and didn't change.
  claim succeeds == (was_at_rest() and not has_a_call_failed())

  before = folder.stat(name) else fail folder.error(name, :missing)
  if has_writer(folder, name, seems_open) { fail folder.error(name, :changed) }
  contents = folder.read(name, max_file_bytes)
  if has_writer(folder, name, seems_open) or folder.stat(name) != before {
    fail folder.error(name, :changed)
  }

  contents
}

// Whether no check found a writer, and each found the same size, time and identity.
spec fn was_at_rest() -> Bool {
  not has_writer returned true and every io.Folder.stat(_, _) returned one {
    one is not none and every io.Folder.stat(_, _) returned other { one == other }
  }
}

spec fn has_a_call_failed() -> Bool {
  io.Folder.stat failed _ or io.Folder.read failed _ or has_writer failed _
}

fn has_writer(folder: io.Folder, name: Str, seems_open: Bool) -> Bool {
  claim if succeeds {
    any io.Folder.is_open_for_writing(_, asked) returned answer {
      asked == name and result == (answer else seems_open)
    }
  }

  folder.is_open_for_writing(name) else seems_open
}
