import file_details
import system { FakeDisk }

with Fs, Disk, FileInfo, FileControl = FakeDisk.new()

test "only an airline's code and .txt name a schedule" {
  expect airline_of("BA.txt") == "BA" and airline_of("BAW.txt") == "BAW"
  name = each("ba.txt", "BA (1).txt", "BA.txt.part", ".BA.txt", "BA.txt~", "old/BA.txt", "01.txt")
  expect airline_of(name) is none
}

fn entry(name: Str, kind: system.FileKind) -> unix.Entry { unix.Entry { name: name.bytes, kind } }

test "a folder counts among everything just if it has an airline's name" {
  for name in ["AF.txt", "old.txt"] { io.make_folders("drop/{name}") }
  for name in ["lh.txt", "LH.csv", "BA.txt"] { io.save("drop/{name}", "") }
  expect list_everything("drop")
    == Contents { airlines: ["AF", "BA"], ignored: ["LH.csv", "lh.txt"] }
}

test "a subfolder is never listed as a file, even on a disk that doesn't give each name's kind" {
  io.make_folders("drop/old.txt")
  io.make_folders("drop/AF.txt")
  io.save("drop/BA.txt", "")
  file_details.make_symlink("old.txt", "drop/link.txt")
  if each(false, true) {
    entries = io.list_names("drop").map(name => entry(name, :unknown))
    for _ in 0..2 { FileInfo.read_folder.answer_next(:ok(entries)) }
  }

  listing = list_files(io.Folder.open_to_read("drop"))
  expect listing.airlines.keys() == ["BA"] and listing.misnamed.keys() == ["link.txt".bytes]
}

test "a file is listed though one pass over the folder misses it" {
  io.make_folders("drop")
  for name in ["BA.txt", "lh.txt"] { io.save("drop/{name}", "") }
  whole = [entry("BA.txt", :file), entry("lh.txt", :file)]
  missed_pass = each(0..2)
  for pass in 0..2 {
    FileInfo.read_folder.answer_next(:ok(if pass == missed_pass { [] } else { copy whole[..] }))
  }

  listing = list_files(io.Folder.open_to_read("drop"))
  expect listing.airlines.keys() == ["BA"] and listing.misnamed.keys() == ["lh.txt".bytes]
}
