// Runs the real main on a simulated machine. The tests here are of its options and its exit status.
// The rest are in end_to_end/, a file for each subject, and share these helpers.
import file_details
import io
import system
import tasks
import server/scenarios { HostProcess, main_host, run_command, start_command, wait, write_file }
import ./end_to_end/actions { Action, Choice, Stay, Target, carry_out, pick }

pub const arguments = "drop --hour 1/1/2 --quarter 1/1/2"
pub const usual_limits = "--hour 1/2/3 --quarter 1/1/2"
pub const quarter_limits = "--hour 9/9/9 --quarter 1/1/2"

// Linux reports a close before it takes effect, which the simulated disk only does with
// `close_lag`.
pub fn with_files(files: [(Str, [u8])], close_lag: Duration? = none, scene: fn()) {
  if close_lag is some(lag) {
    scenarios.run(() => main_with_slow_closes(lag), autostart: false, files: files, scene)
  } else {
    scenarios.run(main, autostart: false, files: files, scene)
  }
}

// Says that BA's file is still open for `lag` after its last write.
type SlowCloses { lag: Duration }

SlowCloses is FileInfo {
  forward stat,
    stat_of,
    id_of,
    open_parent,
    read_folder,
    read_names,
    read_link_in,
    disk_space,
    get_attribute,
    read_attributes,
    check_access,
    real_path_of,
    take_cause,
    forget_causes,
    are_new_files_private

  fn has_writer_in(self, folder: system.OpenFile, name: [u8]) -> FileInfo.has_writer_in {
    found = io.stat("drop/BA.txt") catch e { panic("a file call failed: {e}") }
    if found is some(stat) and Clock.now() < stat.modified.moment() + @lag { return :yes }
    FileInfo.has_writer_in(folder, name)
  }
}

fn main_with_slow_closes(lag: Duration) -> u8 {
  with FileInfo = SlowCloses { lag } { main() }
}

// Checks all that --once prints, and its exit code. The lines are those of its report.
pub fn expect_report(options: Str, exit_code: Int, lines: [Text]) {
  outcome = run_command("drop {options} --once")
  expect outcome.stdout == "{lines.join("\n")}\n\n" and outcome.exit_code == exit_code
}

pub fn expect_once(files: [(Str, [u8])], exit_code: Int, lines: [Text]) {
  with_files(files, () => expect_report(usual_limits, exit_code, lines))
}

// Also checks the same folder without --offers, since they have to leave the rest as it was.
pub fn expect_offers(files: [(Str, [u8])], limits: Str, reach: Int, exit_code: Int, lines: [Text]) {
  last = lines.find_where(line => line.starts_with("Windows over")) else panic("it's always there")
  with_files(files, () => {
    expect_report("{limits} --offers {reach}", exit_code, lines)
    expect_report(limits, exit_code, lines[..=last])
  })
}

// Starts the watcher on a folder where BA has one flight, and waits for its first report.
pub fn with_watcher(close_lag: Duration? = none, scene: fn(HostProcess)) {
  with_files([("drop/BA.txt", "07:00 ARR BA1\nEND\n")], close_lag: close_lag, () => {
    if close_lag is not none { wait(1s) }  // So that BA's first close has taken effect.
    process = start_command(arguments)
    expect settled_report(process) == no_breaches("BA 1")
    scene(process)
    process.signal(:term)
  })
}

// Acts as another program on the watcher's machine.
pub fn on_host(steps: fn() fails io.Error) {
  main_host().run_function(() => steps() catch e { panic("a file call failed: {e}") })
}

// Returns a running watcher's reports, without their times.
pub fn all_reports(stdout: Str) -> List<Text> {
  stdout.split_text("Recheck at ").list()[1..].map(report => report.trim().lines()[1..].join("\n"))
}

pub fn last_report(stdout: Str) -> Text { all_reports(stdout).last() else "no report" }

pub fn settled_report(process: HostProcess) -> Text {
  wait(1s)
  last_report(process.stdout())
}

// The text of a report with no window over a limit. Any lines about files may follow the counts.
pub fn no_breaches(counted: Str) -> Text { "Movements counted: {counted}\nWindows over a limit: 0" }

test "a day that's within its limits exits with 0" with scenarios {
  with_files([("drop/BA.txt", "07:00 ARR BA1\n07:00 DEP BA2\nEND\n")], () => {
    outcome = run_command("{arguments} --once")
    expect outcome.exit_code == 0
    expect outcome.stdout == "Movements counted: BA 2\nWindows over a limit: 0\n\n"
  })
}

test "two airlines that each fit are over a limit together" with scenarios {
  with_files(
    [("drop/BA.txt", "07:59 ARR BA1\nEND\n"), ("drop/LH.txt", "07:00 ARR LH1\nEND\n")],
    () => {
      outcome = run_command("{arguments} --once")
      expect outcome.exit_code == 1
      expect outcome.stdout == """
        Movements counted: BA 1, LH 1
        60 min 07:00-07:59 arrivals 2, limit 1, beyond it: 07:59 ARR BA1
        Windows over a limit: 1\n\n
        """
    },
  )
}

test "a bad line or an incomplete file exits with 1" with scenarios {
  with_files([("drop/BA.txt", each("07:00 ARR\nEND\n", "07:00 ARR BA1\n"))], () => {
    expect run_command("{arguments} --once").exit_code == 1
  })
}

table Misuse | arguments: Str                         | message: Str {
  no_folder  | "nowhere --hour 2/2/2 --quarter 1/1/1" | "no such file or folder"
  no_quarter | "drop --hour 2/2/2"                    | "--quarter"
  bad_limit  | "drop --hour 2/2 --quarter 1/1/1"      | "must be three whole numbers"
  swapped    | "drop --hour 1/1/1 --quarter 1/2/1"    | "can't be above its --hour limit"
  arrivals   | "drop --hour 1/1/1 --quarter 2/1/1"    | "can't be above its --hour limit"
  total      | "drop --hour 1/1/1 --quarter 1/1/2"    | "can't be above its --hour limit"
}

test "a wrong command line exits with 2, and reports on no windows" with scenarios {
  misuse = each(Misuse.all)
  with_files([("drop/BA.txt", "END\n")], () => {
    outcome = run_command(misuse.arguments)
    expect outcome.exit_code == 2 and outcome.stdout == ""
    expect outcome.stderr.contains(misuse.message)
  })
}

test "a file that can't be read is tried again until it can" with scenarios {
  with_watcher(process => {
    write_file("drop/LH.part", "09:00 ARR LH1\nEND\n")
    on_host(() => {
      file_details.chmod("drop/LH.part", 0)
      io.rename("drop/LH.part", "drop/LH.txt")
    })

    expect settled_report(process)
      == no_breaches("BA 1\nLH.txt can't be read (access is denied), so it isn't counted")
    on_host(() => file_details.chmod("drop/LH.txt", 0o644))
    expect settled_report(process) == no_breaches("BA 1, LH 1")
  })
}

test "a change of mode is reported just if the file can no longer be read" with scenarios {
  with_watcher(process => on_host(() => {
    for mode in [0o600, 0, 0o644] {
      file_details.chmod("drop/BA.txt", mode)
      wait(1s)
    }

    expect all_reports(process.stdout()) == [
      no_breaches("BA 1"),
      no_breaches(
        "BA 1\nBA.txt can't be read (access is denied), so its last complete version counts"
      ),
      no_breaches("BA 1"),
    ]
  }))
}

type Flights = Int where 0 <= it <= 3

const airline_actions: List<Action> = [
  :waits,
  :uploads(:overwriting),
  :uploads(:renaming),
  :uploads(:linking),
  :uploads(:through_link),
  :dies(:overwriting),
  :dies(:through_link),
  :removes,
  :renames_aside,
]

// The airlines act at the same time in each round.
type Rounds = List<[(Choice, Flights); 3]> where it.size <= 6

const airlines = ["AF", "BA", "LH"]

// All are at 00:00, so they're in just one hour and one quarter. Their numbers show the round.
fn flights_of(airline: Str, round: Int, count: Flights) -> List<Text> {
  List.filled_by(count, index => "00:00 ARR {airline}{round}{index}")
}

fn file_of(airline: Str, round: Int, count: Flights) -> Target {
  lines = flights_of(airline, round, count)
  Target { path: "drop/{airline}.txt", aside: "drop/.{airline}{round}", lines }
}

// An airline's last complete file, and whether an unfinished one has been left in its place.
data Known { flights: List<Text>? = none, has_died: Bool = false }

fn expected_report(model: [Known; 3]) -> Text {
  var shares = List<Text>(), lines = List<Text>(), all = List<Text>()
  for at, known in model {
    if known.flights is some(flights) {
      shares.push("{airlines[at]} {flights.size}")
      all.extend(flights)
    }

    if known.has_died {
      effect = if known.flights is none {
        "it isn't counted"
      } else {
        "its last complete version counts"
      }

      lines.push("{airlines[at]}.txt doesn't end with END, so {effect}")
    }
  }

  for window in ["60 min 00:00-00:59", "15 min 00:00-00:14"] {
    for (measure, limit) in [("arrivals", 1), ("total", 2)] {
      if all.size > limit {
        lines.push(
          "{window} {measure} {all.size}, limit {limit}, beyond it: {all[limit..].join(", ")}"
        )
      }
    }
  }

  lines.insert(0, "Movements counted: {if shares.is_empty() { "none" } else { shares.join(", ") }}")
  lines.push("Windows over a limit: {if all.size > 1 { 2 } else { 0 }}")
  lines.join("\n")
}

test "the report agrees with a model, as three airlines act at once" (rounds: Rounds)
    with scenarios {
  with_watcher(process => {
    var model = [Known {}, Known { flights: flights_of("BA", 1, 1) }, Known {}]
    write_file("drop/BA.txt", "00:00 ARR BA10\nEND\n")
    expect settled_report(process) == expected_report(model)

    for index, draws in rounds {
      chosen = draws.map(draw => pick(airline_actions, draw.0))
      targets = List.filled_by(3, at => file_of(airlines[at], index + 2, draws[at].1))
      _ = tasks.map([0, 1, 2], at => on_host(() => carry_out(chosen[at], targets[at])))
      for at, action in chosen {
        match action {
          :waits => {}
          :uploads(_) => model[at] = Known { flights: targets[at].lines }
          :dies(_) => model[at].has_died = true
          :removes | :renames_aside => model[at] = Known {}
          else => panic("the model has no rule for that action")
        }
      }

      expect settled_report(process) == expected_report(model)
    }
  })
}

test "the watcher exits with 2 if its folder is removed" with scenarios {
  with_watcher(process => {
    on_host(() => io.remove_tree("drop"))
    expect process.wait_for_exit(1m) == 2
  })
}

test "the watcher exits with 2 if its path is linked to the next day's folder" with scenarios {
  with_files([("monday/BA.txt", "07:00 ARR BA1\nEND\n"), ("tuesday/BA.txt", "END\n")], () => {
    on_host(() => file_details.make_symlink("monday", "drop"))
    process = start_command(arguments)
    expect settled_report(process) == no_breaches("BA 1")

    on_host(() => {
      file_details.make_symlink("tuesday", "next")
      io.rename("next", "drop")
    })

    expect process.wait_for_exit(1m) == 2
  })
}

// How the path today/drop, where today is a link to days/monday, can stop leading to its folder.
type Diversion = link_repointed | link_removed | parent_replaced | moved | remade_while_open

fn divert(diversion: Diversion) {
  match diversion {
    :link_repointed => {
      file_details.make_symlink("days/tuesday", "next")
      io.rename("next", "today")
    }
    :link_removed => io.remove("today")
    :parent_replaced => {
      io.rename("days/monday", "days/old")
      io.rename("days/tuesday", "days/monday")
    }
    :moved => {
      io.rename("days/monday/drop", "days/old")
      io.rename("days/tuesday/drop", "days/monday/drop")
    }
    :remade_while_open => {
      io.remove("days/monday/drop")
      io.rename("days/tuesday/drop", "days/monday/drop")
    }
  }
}

test "once its path leads elsewhere, it exits with 2 and reports on no other folder"
    with scenarios {
  diversion = each(Diversion.all)
  has_late_upload = diversion is not :remade_while_open and each(false, true)
  with_files([("days/tuesday/drop/BA.txt", "07:00 ARR BA1\nEND\n")], () => on_host(() => {
    io.make_folders("days/monday/drop")
    file_details.make_symlink("days/monday", "today")
    watched = io.Folder.open_to_edit("days/monday/drop")
    process = start_command("today/{arguments}")
    expect settled_report(process) == no_breaches("none")

    divert(diversion)
    if has_late_upload { watched.save("BA.txt", "END\n") }
    expect process.wait_for_exit(2s) == 2
    expect all_reports(process.stdout()) == [no_breaches("none")]
  }))
}

test "it exits with 2 if it can't write its report" with scenarios {
  with_files([("drop/BA.txt", "END\n")], () => {
    process = start_command(each(arguments, "{arguments} --once"), has_piped_output: true)
    process.close_output()
    expect process.wait_for_exit(1m) == 2
  })
}

const lh_is_a_folder = "LH.txt can't be read (it's a folder), so it isn't counted"

test "a folder with an airline's name is reported for as long as it's there" with scenarios {
  is_renamed_in = each(false, true)
  with_watcher(process => on_host(() => {
    io.make_folders(if is_renamed_in { "drop/new" } else { "drop/LH.txt" })
    if is_renamed_in { io.rename("drop/new", "drop/LH.txt") }
    write_file("drop/LH.txt.part", "07:05 ARR LH1\nEND\n")
    io.rename("drop/LH.txt.part", "drop/LH.txt/LH.txt.part")
    expect settled_report(process) == no_breaches("BA 1\n{lh_is_a_folder}")

    io.remove_tree("drop/LH.txt")
    expect settled_report(process) == no_breaches("BA 1")
  }))
}

test "--once reports a folder with an airline's name" with scenarios {
  expect_once(
    [("drop/BA.txt", "07:00 ARR BA1\nEND\n"), ("drop/LH.txt/LH.txt.part", "07:05 ARR LH1\nEND\n")],
    1,
    ["Movements counted: BA 1", lh_is_a_folder, "Windows over a limit: 0"],
  )
}

table Place | path: Path {
  airline   | "drop/LH.txt"
  misnamed  | "drop/lh.txt"
  other     | "drop/LH.txt.part"
  outside   | "LH.txt"
}

// Some come twice, to be drawn more often.
const edits: List<Action> = [
  :uploads(:installing),
  :dies(:installing),
  :makes_folder(false),
  :makes_folder(true),
  :makes_symlink,
  :renames_aside,
  :renames_aside,
  :removes,
  :removes,
  :fills_folder,
  :fills_folder,
  :sets_mode(0),
  :sets_mode(0o644),
  :waits,
  :waits,
]

// Each step has a place, another for a rename, and a time for a wait.
type Edits = List<List<(Choice, Place, Place, Stay)>>
  where it.size <= 4 and it.all(burst => burst.size <= 5)

// Rewords a report as if LH had never had a complete version.
fn without_older_version(report: Str) -> Text {
  counts = "its last complete version counts"
  if not report.contains(counts) { return report }
  report.replace(counts, "it isn't counted").replace(", LH 1", "")
}

test "once the changes stop, the last report says what --once does" (bursts: Edits) with scenarios {
  with_watcher(process => on_host(() => {
    for burst in bursts {
      for (choice, place, other, stay_ms) in burst {
        pause = Duration.from_ms(stay_ms)
        carry_out(pick(edits, choice), Target { path: place.path, aside: other.path, pause })
      }

      expect without_older_version(settled_report(process))
        == run_command("{arguments} --once").stdout.trim()
    }

    expect not process.stderr().lower_ascii().contains("af.txt")
  }))
}
