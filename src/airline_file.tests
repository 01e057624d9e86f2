import file_details
import system { FakeDisk }
import tasks

fn disk_with_schedule() -> FakeDisk {
  var disk = FakeDisk.new()
  disk.files["drop/BA.txt"] = copy "07:00 ARR BA1\nEND\n".bytes
  disk
}

with Fs, Disk, FileInfo, FileControl = disk_with_schedule()

fn look_at(airline: Airline, seems_open: Bool = false) -> Finding {
  look(io.Folder.open_to_read("drop"), airline, seems_open)
}

test "a complete file is read, and a missing one is missing" {
  expect look_at("BA") is :complete(found) and found.movements.size == 1
  expect look_at("LH") is :missing
}

test "a file that's open for writing isn't read, even if it ends with END" {
  writer = io.open_to_write("drop/BA.txt")
  expect look_at("BA") is :held_up(:being_written)
  writer.close()
  expect look_at("BA", seems_open: true) is :complete(_)
}

test "a file whose writer died isn't used" {
  Fs.files["drop/BA.txt"] = copy "07:00 ARR BA1\n".bytes
  expect look_at("BA") is :held_up(:no_end)
}

test "a file with a gap is held up, with the line where that begins" {
  Fs.files["drop/BA.txt"] = concat(["07:00 ARR BA1\n\n07:", [0, 0], "\n", [0], each("", "\nEND\n")])
  expect look_at("BA") is :held_up(:has_gap(3))
}

test "a file of 1 MiB is read, and a larger one is held up" {
  Fs.files["drop/BA.txt"] = concat([" ".repeat(1024 * 1024 - 3), "END"])
  expect look_at("BA") is :complete(_)
  Fs.files["drop/BA.txt"].push('\n')
  expect look_at("BA") is :held_up(:unreadable(:too_large))
}

test "a link, a folder or a forbidden file is unreadable, and not missing" {
  file_details.make_symlink("BA.txt", "drop/LH.txt")
  io.make_folders("drop/AF.txt")
  file_details.chmod("drop/BA.txt", 0)
  expect look_at("LH") is :held_up(:unreadable(:link))
  expect look_at("AF") is :held_up(:unreadable(:is_folder))
  expect look_at("BA") is :held_up(:unreadable(:denied))
}

test "if the system can't say whether a file is open, the caller's guess decides" {
  file_details.chown("drop/BA.txt", 1001, none)
  Fs.user = 1000
  expect look_at("BA", seems_open: true) is :held_up(:being_written)
  expect look_at("BA", seems_open: false) is :complete(_)
}

test "a file that's opened for writing during its read is held up, though it hasn't changed" {
  FileInfo.has_writer_in.answer_next(:no)
  FileInfo.has_writer_in.answer_next(:yes)
  expect look_at("BA") is :held_up(:being_written)
}

// What another program may do to a file, and finish, between the two checks for a writer.
type Meddling = grows | is_overwritten | is_replaced | is_removed

fn meddle(meddling: Meddling) {
  match meddling {
    :grows => io.open_to_write("drop/BA.txt").add("07:30 DEP BA2\nEND\n")
    :is_overwritten => io.open_to_write("drop/BA.txt").write_at(0, "09")
    :is_replaced => io.save("drop/BA.txt", "09:00 ARR BA1\nEND\n")
    :is_removed => io.remove("drop/BA.txt")
  }
}

// Meddles as soon as the file's bytes have been read.
type Meddler { meddling: Meddling }

Meddler is Fs {
  forward begin,
    write,
    list,
    list_with_stat,
    stat_path,
    prefetch,
    mkdir,
    mkdir_above,
    rename,
    remove

  fn read(self, at: system.At, max_bytes: Int) -> Fs.read {
    contents = Fs.read(at, max_bytes)
    _ = tasks.sleep(1s)
    meddle(@meddling) catch e { panic("a file call failed: {e}") }
    contents
  }
}

test "a file that changes during its read is held up, though its writer has gone" {
  with Fs = Meddler { meddling: each(Meddling.all) } {
    expect look_at("BA") is :held_up(:being_written)
  }
}
