// The watcher stops once its path no longer leads to its folder.
import file_details
import io
import server/scenarios { start_command }
import ../main {
  all_reports, arguments, no_breaches, on_host, settled_report, with_files, with_watcher,
}

test "the watcher exits with 2 if its folder is removed" with scenarios {
  with_watcher(process => {
    on_host(() => io.remove_tree("drop"))
    expect process.wait_for_exit(1m) == 2
  })
}

test "the watcher exits with 2 if its path is linked to the next day's folder" with scenarios {
  with_files([("monday/BA.txt", "07:00 ARR BA1\nEND\n"), ("tuesday/BA.txt", "END\n")], () => {
    on_host(() => file_details.make_symlink("monday", "drop"))
    process = start_command(arguments)
    expect settled_report(process) == no_breaches("BA 1")

    on_host(() => {
      file_details.make_symlink("tuesday", "next")
      io.rename("next", "drop")
    })

    expect process.wait_for_exit(1m) == 2
  })
}

// How the path today/drop, where today is a link to days/monday, can stop leading to its folder.
type Diversion = link_repointed | link_removed | parent_replaced | moved | remade_while_open

fn divert(diversion: Diversion) {
  match diversion {
    :link_repointed => {
      file_details.make_symlink("days/tuesday", "next")
      io.rename("next", "today")
    }
    :link_removed => io.remove("today")
    :parent_replaced => {
      io.rename("days/monday", "days/old")
      io.rename("days/tuesday", "days/monday")
    }
    :moved => {
      io.rename("days/monday/drop", "days/old")
      io.rename("days/tuesday/drop", "days/monday/drop")
    }
    :remade_while_open => {
      io.remove("days/monday/drop")
      io.rename("days/tuesday/drop", "days/monday/drop")
    }
  }
}

test "once its path leads elsewhere, it exits with 2 and reports on no other folder"
    with scenarios {
  diversion = each(Diversion.all)
  has_late_upload = diversion is not :remade_while_open and each(false, true)
  with_files([("days/tuesday/drop/BA.txt", "07:00 ARR BA1\nEND\n")], () => on_host(() => {
    io.make_folders("days/monday/drop")
    file_details.make_symlink("days/monday", "today")
    watched = io.Folder.open_to_edit("days/monday/drop")
    process = start_command("today/{arguments}")
    expect settled_report(process) == no_breaches("none")

    divert(diversion)
    if has_late_upload { watched.save("BA.txt", "END\n") }
    expect process.wait_for_exit(2s) == 2
    expect all_reports(process.stdout()) == [no_breaches("none")]
  }))
}
