import sim
import system { FakeDisk }
import ./limits { Capacity }

with Fs, Disk, FileInfo, FileControl = FakeDisk.new()

fn new_watcher() -> Watcher {
  roomy = Capacity { arrivals: 9, departures: 9, total: 9 }
  Watcher { folder: DropFolder.at("drop"), limits: Limits { hour: roomy, quarter: roomy } }
}

test "a misnamed file stays listed if it's mended and then gets its wrong name back" {
  io.make_folders("drop")
  io.save("drop/lh.txt", "END")
  var watcher = new_watcher()
  watcher.first_look()

  // It's LH.txt while the folder is listed, and no longer by the time of its look.
  mended = unix.Entry { name: "LH.txt".bytes, kind: :file }
  for _ in 0..2 { FileInfo.read_folder.answer_next(:ok([mended])) }
  expect not watcher.list_and_look() and watcher.misnamed.keys() == ["lh.txt".bytes]

  io.remove("drop/lh.txt")
  _ = tasks.sleep(250ms)
  expect watcher.catch_up() and watcher.misnamed.is_empty()
}

test "a misnamed file stays listed while it's still landing in place of an older version" {
  io.make_folders("drop")
  for name in ["lh.txt", "LH.txt"] { io.save("drop/{name}", "END") }
  var watcher = new_watcher()
  watcher.first_look()

  writer = io.open_to_write("drop/lh.txt")
  io.rename("drop/lh.txt", "drop/LH.txt")
  watcher.note(change_to("LH.txt", :moved_here))
  expect not watcher.list_and_look() and watcher.misnamed.keys() == ["lh.txt".bytes]

  _ = tasks.sleep(250ms)
  expect watcher.catch_up() and watcher.misnamed.is_empty()
  expect watcher.board.holdups.keys() == ["LH"]
  writer.close()
}

test "after changes were lost, it finds every file that came, changed or went" {
  io.make_folders("drop")
  for (name, contents) in [("AF", "07:00 ARR AF1\n"), ("BA", "END"), ("KL", "END")] {
    io.save("drop/{name}.txt", contents)
  }

  var watcher = new_watcher()
  watcher.start_over()
  expect watcher.look_at_due_files() and watcher.board.holdups.keys() == ["AF"]

  io.remove("drop/AF.txt")
  io.remove("drop/KL.txt")
  io.save("drop/BA.txt", "07:00 ARR BA1\nEND")
  io.save("drop/LH.txt", "08:00 ARR LH1\nEND")
  watcher.note(unix.Change { id: -1, kind: :events_lost })
  expect watcher.look_at_due_files()
  expect watcher.board.schedules.keys().sorted() == ["BA", "KL", "LH"]

  // The missing ones may have gone only just now.
  _ = tasks.sleep(250ms)
  expect watcher.look_at_due_files() and watcher.board.holdups.is_empty()
  expect watcher.board.schedules.keys().sorted() == ["BA", "LH"]
  expect watcher.board.day().movements.map(each => "{each.flight}") == ["BA1", "LH1"]
}

test "a removed file is withdrawn, though changes keep being lost" {
  io.make_folders("drop")
  io.save("drop/LH.txt", "07:05 ARR LH1\nEND")
  var watcher = new_watcher()
  watcher.first_look()

  io.remove("drop/LH.txt")
  for _ in 0..4 {
    watcher.note(unix.Change { id: -1, kind: :events_lost })
    _ = watcher.catch_up()
    _ = tasks.sleep(100ms)
  }

  expect watcher.board.schedules.is_empty()
}

// What the watcher hears while others write.
type Noise = changes_lost | other_upload | misnamed_file | other_write
type Noises = List<Noise> where 1 <= it.size <= 5

// Whether the news of a change is lost, and how many steps of 10 ms pass before the next change.
data Spell { is_lost: Bool, steps: Steps }
type Steps = Int where 1 <= it <= 24

// A name is free for a spell, and then taken for one.
type Absences = List<(Spell, Spell)> where it.size <= 3

fn change_to(name: Str, kind: unix.ChangeKind) -> unix.Change {
  unix.Change { id: 0, kind, name: name.bytes }
}

fn Watcher.endure(edit self, noises: Noises, steps: Int) {
  for step in 0..steps {
    @note(match noises[step % noises.size] {
      :changes_lost => unix.Change { id: -1, kind: :events_lost }
      :other_upload => change_to("BA.txt", :closed_after_write)
      :misnamed_file => change_to("ba.txt", :created)
      :other_write => change_to("1.part", :written)
    })

    _ = @catch_up()
    _ = tasks.sleep(10ms)
  }
}

fn Watcher.hear(edit self, kind: unix.ChangeKind, is_lost: Bool) {
  @note(
    if is_lost { unix.Change { id: -1, kind: :events_lost } } else { change_to("LH.txt", kind) }
  )
}

test "a file is withdrawn just when its name has been free for 250 ms, whatever others do" (
  noises: Noises,
  absences: Absences,
  is_removal_lost: Bool,
) {
  sim.set_max_delay(0ms)  // So only the steps take time.
  io.make_folders("drop")
  for name in ["BA.txt", "LH.txt"] { io.save("drop/{name}", "END") }
  var watcher = new_watcher()
  watcher.first_look()

  for (free, taken) in absences {
    io.rename("drop/LH.txt", "aside")
    watcher.hear(:moved_away, free.is_lost)
    watcher.endure(noises, free.steps)
    expect watcher.board.schedules.has("LH")

    io.rename("aside", "drop/LH.txt")
    watcher.hear(:moved_here, taken.is_lost)
    watcher.endure(noises, taken.steps)
  }

  io.remove("drop/LH.txt")
  watcher.hear(:removed, is_removal_lost)
  watcher.endure(noises, 25)
  expect watcher.board.schedules.has("LH")
  watcher.endure(noises, 1)
  expect watcher.board.schedules.keys() == ["BA"]
}

test "only an airline's file that's at rest is read, and at most 1 MiB of it" {
  io.make_folders("drop")
  for name in ["BA.txt", "LH.txt", "af.txt", "KL.txt.part"] { io.save("drop/{name}", "END") }
  writer = io.open_to_write("drop/BA.txt")
  var watcher = new_watcher()
  watcher.first_look()
  _ = tasks.sleep(1s)
  _ = watcher.catch_up()

  expect Fs.read.calls.map(call => call.args.max_bytes) == [1024 * 1024]
  expect watcher.board.schedules.keys() == ["LH"]
  writer.close()
}
