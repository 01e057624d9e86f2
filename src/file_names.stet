// Judges the names in the folder, as an airline's, misnamed or neither, and lists them.
//
// There are two listings, and neither can do the other's job. `list_everything` finds all that
// needs a look, even a folder with an airline's name, but can miss a file that's being renamed. The
// change is then heard of later. `list_files` feeds the next report, which can't wait for that. So
// it takes care to miss no file, and it leaves out subfolders, which are never misnamed.
import io
import system
import unix
import ./flight { Airline }

const extension = ".txt"

pub fn file_name(airline: Airline) -> Text { "{airline}{extension}" }

// An airline's file has just one name, so a copy or a temporary file never counts as well.
pub fn airline_of(name: Str) -> Airline? {
  claim every airline: Airline { (result == airline) == (name == "{airline}.txt") }

  Airline.of(try name.strip_suffix(extension))
}

// Whether a file seems to be meant as a schedule, though its name is no airline's.
pub fn is_misnamed(name: [u8]) -> Bool {
  claim result
    == (name is [.., '.', 't' | 'T', 'x' | 'X', 't' | 'T']
      and name[0] != '.'
      and every airline: Airline { system.escaped_name(name) != "{airline}.txt".bytes })

  name.last_items(extension.size).equals_no_case_ascii(extension)
    and not name.starts_with(".")
    and airline_of(system.decode_file_name(name)) is none
}

// Files' names, as their bytes.
pub type Names = Set<List<u8>>

// The airlines whose names are taken, by a file or by anything else, and the other files' names.
// Both are in order of name.
pub data Contents { airlines: List<Airline> = [], ignored: List<Text> = [] }

pub fn list_everything(folder: Path) -> Contents {
  var contents = Contents {}
  for entry in take io.list(folder) {
    if airline_of(entry.name) is some(airline) {
      contents.airlines.push(airline)
    } else if entry.stat.kind is not :folder {
      contents.ignored.push(entry.name)
    }
  }

  contents
}

pub data Listing { airlines: Set<Airline> = Set(), misnamed: Names = Set() }

// Whether the airline that a file is named for, if there is one, is listed.
spec fn Listing.has_airline_of(self, name: [u8]) -> Bool {
  every airline: Airline {
    if system.escaped_name(name) == "{airline}.txt".bytes { @airlines.has(airline) }
  }
}

pub fn list_files(folder: io.Folder) -> Listing {
  claim if succeeds {
    every name: List<u8> {
      result.misnamed.has(name)
        == (is_misnamed(name) and any names_of_files(_) returned found { found.has(name) })
    }
  }

  claim if succeeds {
    every names_of_files(_) returned found {
      every name in found { result.has_airline_of(name) }
    }
  }

  var listing = Listing {}

  // Linux lists a large folder in pieces, and can miss both names of a file that's renamed between
  // two of them. The other listing then has one.
  names = names_of_files(folder) + names_of_files(folder)
  for at, name in names {
    invariant every each: List<u8> {
      listing.misnamed.has(each) == (is_misnamed(each) and names[..at].has(each))
    }

    invariant every done in names[..at] { listing.has_airline_of(done) }

    if is_misnamed(name) { listing.misnamed.add(name) }
    if airline_of(system.decode_file_name(name)) is some(airline) { listing.airlines.add(airline) }
  }

  listing
}

// Leaves out subfolders. `Folder.list` would also leave out a file that's renamed before it has
// been examined.
fn names_of_files(folder: io.Folder) -> List<List<u8>> {
  match FileInfo.read_folder(folder.handle) {
    :ok(entries) =>
      entries.filter(entry => not is_subfolder(folder, entry)).map(entry => entry.name)
    :failed(reason) => fail folder.error("", reason)
  }
}

fn is_subfolder(folder: io.Folder, entry: unix.Entry) -> Bool {
  if entry.kind is not :unknown { return entry.kind is :folder }
  folder.stat(system.decode_file_name(entry.name)) is some(stat) and stat.kind is :folder
}
