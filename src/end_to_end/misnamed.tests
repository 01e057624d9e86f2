// Files whose names are no airline's.
import file_details
import io
import sim
import system
import server/scenarios { start_command, wait, write_file }
import ../main {
  all_reports, arguments, expect_once, no_breaches, on_host, settled_report, with_files,
  with_watcher,
}
import ./actions { Action, Choice, Target, carry_out, kind_at, pick, write_lines }

test "a misnamed file is in the report, and exits with 1" with scenarios {
  expect_once(
    [("drop/BA.txt", "07:00 ARR BA1\nEND\n"), ("drop/lh.txt", "07:05 ARR LH1\nEND\n")],
    1,
    ["Movements counted: BA 1", "Misnamed file, not counted: lh.txt", "Windows over a limit: 0"],
  )
}

test "misnamed files come between the bad lines and the breaches, in order" with scenarios {
  files: List<(Str, [u8])> = [
    ("drop/BA.txt", "07:00 ARR BA1\nEND\n"),
    ("drop/LH.txt", "07:59 ARR LH1\n24:00 DEP LH2\nEND\n"),
    ("drop/U2.txt", "09:00 DEP U21\n"),
    ("drop/af.txt", "07:10 ARR AF1\nEND\n"),
    ("drop/Zürich.txt", ""),
    ("drop/BA.TXT", "07:20 ARR BA2\nEND\n"),
    ("drop/BA (1).txt", "07:30 ARR BA3\n"),
  ]

  expect_once(files, 1, [
    "Movements counted: BA 1, LH 1",
    "U2.txt doesn't end with END, so it isn't counted",
    "LH.txt line 2 isn't counted: the time has to be from 00:00 to 23:59",
    "Misnamed file, not counted: BA (1).txt",
    "Misnamed file, not counted: BA.TXT",
    "Misnamed file, not counted: Z??rich.txt",
    "Misnamed file, not counted: af.txt",
    "60 min 07:00-07:59 arrivals 2, limit 1, beyond it: 07:59 ARR LH1",
    "Windows over a limit: 1",
  ])
}

test "other names, hidden files and subfolders aren't misnamed" with scenarios {
  files: List<(Str, [u8])> = [
    ("drop/BA.txt", "07:00 ARR BA1\nEND\n"),
    ("drop/LH.txt.part", "07:05 ARR LH1\nEND\n"),
    ("drop/.LH.txt", "07:05 ARR LH1\nEND\n"),
    ("drop/LH.csv", "07:05,ARR,LH1\n"),
    ("drop/old.txt/af.txt", "07:05 ARR AF1\nEND\n"),
  ]

  expect_once(files, 0, ["Movements counted: BA 1", "Windows over a limit: 0"])
}

test "a copy, a temporary file or a file in a subfolder never counts" with scenarios {
  with_watcher(process => {
    for name in ["BA.txt.part", "old/BA.txt"] { write_file("drop/{name}", "07:00 ARR BA1\nEND\n") }
    wait(1m)
    expect process.stdout().count("Recheck at") == 1

    write_file("drop/BA (1).txt", "07:00 ARR BA1\nEND\n")
    expect settled_report(process) == no_breaches("BA 1\nMisnamed file, not counted: BA (1).txt")
  })
}

const with_lh_misnamed = "BA 1\nMisnamed file, not counted: lh.txt"

test "there's one report for each time that a misnamed file comes, is renamed or goes"
    with scenarios {
  with_watcher(process => {
    on_host(() => {
      write_lines("drop/lh.txt", ["09:00 ARR LH1", "END"])
      wait(1s)
      write_lines("drop/lh.txt", ["10:00 ARR LH1", "END"])
      wait(1s)
      io.rename("drop/lh.txt", "drop/LH.txt")
      wait(1s)
      io.rename("drop/LH.txt", "drop/lh.txt")
      wait(1s)
      io.remove("drop/lh.txt")
      wait(1s)
    })

    expect all_reports(process.stdout()) == [
      no_breaches("BA 1"),
      no_breaches(with_lh_misnamed),
      no_breaches("BA 1, LH 1"),
      no_breaches(with_lh_misnamed),
      no_breaches("BA 1"),
    ]
  })
}

test "a report that comes for another reason lists a misnamed file that has just come"
    with scenarios {
  with_watcher(process => {
    write_file("drop/lh.txt", "END\n")
    write_file("drop/BA.txt", "07:00 ARR BA1\nEND\n")
    wait(1s)
    expect all_reports(process.stdout()) == [no_breaches("BA 1"), no_breaches(with_lh_misnamed)]
  })
}

// These are in the order of their bytes. `shown` is how a report shows a misnamed one.
table Name   | spelling: Str    | shown: Str? {
  line_feed  | "%0AEND.txt"     | "?END.txt"
  hidden     | ".lh.txt"        | none
  extension  | ".txt"           | none
  capitals   | "LH.TxT"         | "LH.TxT"
  airline    | "LH.txt"         | none
  temporary  | "LH.txt.part"    | none
  lower_case | "lh.txt"         | "lh.txt"
  edges      | "~%20%7F%1F.txt" | "~ ??.txt"
  not_utf8   | "%80z.txt"       | "?z.txt"
  accented   | "%C3%A9a.txt"    | "??a.txt"
  same_shown | "%C3%BCa.txt"    | "??a.txt"
}

fn Name.path(self) -> Path {
  name = system.decode_file_name(@spelling.bytes.percent_decode() else panic("it's well formed"))
  "drop/{name}"
}

const name_actions: List<Action> = [
  :uploads(:installing),
  :makes_folder(false),
  :removes,
  :renames_aside,
]

// Each step has a name, and another for a rename.
type NameChanges = List<List<(Choice, Name, Name)>>
  where it.size <= 4 and it.all(burst => burst.size <= 5)

fn is_file(name: Name) -> Bool { kind_at(name.path()) is some(:file) }

test "the report lists just the misnamed files, however names come and go" (bursts: NameChanges)
    with scenarios {
  with_watcher(process => on_host(() => {
    for burst in bursts {
      for (choice, name, other) in burst {
        // A folder is kept from the airline's name, since that's a holdup, which has its own tests.
        action = pick(name_actions, choice)
        if action is :makes_folder(_) and name is :airline { continue }
        if action is :renames_aside and not is_file(name) { continue }
        carry_out(action, Target { path: name.path(), aside: other.path() })
      }

      var lines: List<Text> = [if is_file(:airline) { "BA 1, LH 1" } else { "BA 1" }]
      for name in Name.all {
        if name.shown is some(shown) and is_file(name) {
          lines.push("Misnamed file, not counted: {shown}")
        }
      }

      expect settled_report(process) == no_breaches(lines.join("\n"))
    }
  }))
}

// How a file with two of LH's flights gets another name. An SFTP server renames by a link.
table Renaming | from: Path    | to: Path {
  mended       | "drop/lh.txt" | "drop/LH.txt"
  by_link      | "drop/lh.txt" | "drop/LH.txt"
  over_older   | "drop/lh.txt" | "drop/LH.txt"
  still_wrong  | "drop/lh.txt" | "drop/lh.TXT"
  spoiled      | "drop/LH.txt" | "drop/lh.txt"
}

test "no report is silent about a file that's renamed, at whatever point of a check"
    with scenarios {
  (renaming, options, operation) = (each(Renaming.all), each("", "--once"), each(1..=90))
  with_files([("drop/BA.txt", "END\n")], () => {
    on_host(() => {
      io.save(renaming.from, "09:00 ARR LH1\n11:00 ARR LH2\nEND\n")
      if renaming is :over_older { io.save(renaming.to, "END\n") }
    })

    (process, renamed) = sim.pause_at_file_operation(
      operation,
      1m,
      () => {
        started = start_command("{arguments} {options}")
        wait(100ms)
        write_file("drop/af.txt", "")  // This gives a running watcher a second check.
        wait(500ms)
        started
      },
      _ => on_host(() => if renaming is :by_link {
        file_details.make_hard_link(renaming.from, renaming.to)
        io.remove(renaming.from)
      } else {
        io.rename(renaming.from, renaming.to)
      }),
    )

    if operation == 90 { expect renamed is none }  // So no operation was left out.
    wait(1s)
    for report in process.stdout().trim().split_text("\n\n") {
      expect report.contains("LH 2") or report.contains("Misnamed file, not counted: lh.")
    }

    process.signal(:term)
  })
}
