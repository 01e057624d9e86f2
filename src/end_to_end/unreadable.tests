// Things that have an airline's name, but can't be read.
import file_details
import io
import server/scenarios { wait, write_file }
import ../main { all_reports, expect_once, no_breaches, on_host, settled_report, with_watcher }

test "a file that can't be read is tried again until it can" with scenarios {
  with_watcher(process => {
    write_file("drop/LH.part", "09:00 ARR LH1\nEND\n")
    on_host(() => {
      file_details.chmod("drop/LH.part", 0)
      io.rename("drop/LH.part", "drop/LH.txt")
    })

    expect settled_report(process)
      == no_breaches("BA 1\nLH.txt can't be read (access is denied), so it isn't counted")
    on_host(() => file_details.chmod("drop/LH.txt", 0o644))
    expect settled_report(process) == no_breaches("BA 1, LH 1")
  })
}

test "a change of mode is reported just if the file can no longer be read" with scenarios {
  with_watcher(process => on_host(() => {
    for mode in [0o600, 0, 0o644] {
      file_details.chmod("drop/BA.txt", mode)
      wait(1s)
    }

    expect all_reports(process.stdout()) == [
      no_breaches("BA 1"),
      no_breaches(
        "BA 1\nBA.txt can't be read (access is denied), so its last complete version counts"
      ),
      no_breaches("BA 1"),
    ]
  }))
}

const lh_is_a_folder = "LH.txt can't be read (it's a folder), so it isn't counted"

test "--once reports a folder with an airline's name" with scenarios {
  expect_once(
    [("drop/BA.txt", "07:00 ARR BA1\nEND\n"), ("drop/LH.txt/LH.txt.part", "07:05 ARR LH1\nEND\n")],
    1,
    ["Movements counted: BA 1", lh_is_a_folder, "Windows over a limit: 0"],
  )
}

test "a folder with an airline's name is reported for as long as it's there" with scenarios {
  is_renamed_in = each(false, true)
  with_watcher(process => on_host(() => {
    io.make_folders(if is_renamed_in { "drop/new" } else { "drop/LH.txt" })
    if is_renamed_in { io.rename("drop/new", "drop/LH.txt") }
    write_file("drop/LH.txt.part", "07:05 ARR LH1\nEND\n")
    io.rename("drop/LH.txt.part", "drop/LH.txt/LH.txt.part")
    expect settled_report(process) == no_breaches("BA 1\n{lh_is_a_folder}")

    io.remove_tree("drop/LH.txt")
    expect settled_report(process) == no_breaches("BA 1")
  }))
}
