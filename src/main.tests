// Runs the real main on a simulated machine. The tests here are of its options, its counts and its
// exit status. The rest are in end_to_end/, a file for each subject, and share these helpers.
import io
import system
import server/scenarios { HostProcess, main_host, run_command, start_command, wait }

pub const arguments = "drop --hour 1/1/2 --quarter 1/1/2"
pub const usual_limits = "--hour 1/2/3 --quarter 1/1/2"
pub const quarter_limits = "--hour 9/9/9 --quarter 1/1/2"

// Linux reports a close before it takes effect. The simulated disk only does so with `close_lag`.
pub fn with_files(files: [(Str, [u8])], close_lag: Duration? = none, scene: fn()) {
  if close_lag is some(lag) {
    scenarios.run(() => main_with_slow_closes(lag), autostart: false, files: files, scene)
  } else {
    scenarios.run(main, autostart: false, files: files, scene)
  }
}

// Says that BA's file is still open for `lag` after its last write.
type SlowCloses { lag: Duration }

SlowCloses is FileInfo {
  forward stat,
    stat_of,
    id_of,
    open_parent,
    read_folder,
    read_names,
    read_link_in,
    disk_space,
    get_attribute,
    read_attributes,
    check_access,
    real_path_of,
    take_cause,
    forget_causes,
    are_new_files_private

  fn has_writer_in(self, folder: system.OpenFile, name: [u8]) -> FileInfo.has_writer_in {
    found = io.stat("drop/BA.txt") catch e { panic("a file call failed: {e}") }
    if found is some(stat) and Clock.now() < stat.modified.moment() + @lag { return :yes }
    FileInfo.has_writer_in(folder, name)
  }
}

fn main_with_slow_closes(lag: Duration) -> u8 {
  with FileInfo = SlowCloses { lag } { main() }
}

// Checks all that --once prints, and its exit code. The lines are those of its report.
pub fn expect_report(options: Str, exit_code: Int, lines: [Text]) {
  outcome = run_command("drop {options} --once")
  expect outcome.stdout == "{lines.join("\n")}\n\n" and outcome.exit_code == exit_code
}

pub fn expect_once(files: [(Str, [u8])], exit_code: Int, lines: [Text]) {
  with_files(files, () => expect_report(usual_limits, exit_code, lines))
}

// Also checks the same folder without --offers, since they have to leave the rest as it was.
pub fn expect_offers(files: [(Str, [u8])], limits: Str, reach: Int, exit_code: Int, lines: [Text]) {
  last = lines.find_where(line => line.starts_with("Windows over")) else panic("it's always there")
  with_files(files, () => {
    expect_report("{limits} --offers {reach}", exit_code, lines)
    expect_report(limits, exit_code, lines[..=last])
  })
}

// Starts the watcher on a folder where BA has one flight, and waits for its first report.
pub fn with_watcher(close_lag: Duration? = none, scene: fn(HostProcess)) {
  with_files([("drop/BA.txt", "07:00 ARR BA1\nEND\n")], close_lag: close_lag, () => {
    if close_lag is not none { wait(1s) }  // So that BA's first close has taken effect.
    process = start_command(arguments)
    expect settled_report(process) == no_breaches("BA 1")
    scene(process)
    process.signal(:term)
  })
}

// Acts as another program on the watcher's machine.
pub fn on_host(steps: fn() fails io.Error) {
  main_host().run_function(() => steps() catch e { panic("a file call failed: {e}") })
}

// Returns a running watcher's reports, without their times.
pub fn all_reports(stdout: Str) -> List<Text> {
  stdout.split_text("Recheck at ").list()[1..].map(report => report.trim().lines()[1..].join("\n"))
}

pub fn last_report(stdout: Str) -> Text { all_reports(stdout).last() else "no report" }

pub fn settled_report(process: HostProcess) -> Text {
  wait(1s)
  last_report(process.stdout())
}

// The text of a report with no window over a limit. Any lines about files may follow the counts.
pub fn no_breaches(counted: Str) -> Text { "Movements counted: {counted}\nWindows over a limit: 0" }

test "a day that's within its limits exits with 0" with scenarios {
  with_files([("drop/BA.txt", "07:00 ARR BA1\n07:00 DEP BA2\nEND\n")], () => {
    outcome = run_command("{arguments} --once")
    expect outcome.exit_code == 0
    expect outcome.stdout == "Movements counted: BA 2\nWindows over a limit: 0\n\n"
  })
}

test "two airlines that each fit are over a limit together" with scenarios {
  with_files(
    [("drop/BA.txt", "07:59 ARR BA1\nEND\n"), ("drop/LH.txt", "07:00 ARR LH1\nEND\n")],
    () => {
      outcome = run_command("{arguments} --once")
      expect outcome.exit_code == 1
      expect outcome.stdout == """
        Movements counted: BA 1, LH 1
        60 min 07:00-07:59 arrivals 2, limit 1, beyond it: 07:59 ARR BA1
        Windows over a limit: 1\n\n
        """
    },
  )
}

test "flights in one minute go by airline, number, letter and then direction" with scenarios {
  files: List<(Str, [u8])> = [
    ("drop/BA.txt", "00:00 DEP BA10\n00:00 ARR BA10A\n00:00 ARR BA010\n00:00 DEP BA9\nEND\n"),
    ("drop/AF.txt", "00:00 DEP AF70\nEND\n"),
  ]

  beyond = "00:00 DEP BA9, 00:00 ARR BA10, 00:00 DEP BA10, 00:00 ARR BA10A"
  with_files(files, () => expect_report("--hour 9/9/9 --quarter 9/9/1", 1, [
    "Movements counted: AF 1, BA 4",
    "15 min 00:00-00:14 total 5, limit 1, beyond it: {beyond}",
    "Windows over a limit: 1",
  ]))
}

test "two codes are two airlines, and leading zeros don't make another flight" with scenarios {
  files: List<(Str, [u8])> = [
    ("drop/BA.txt", "07:00 ARR BA1\n12:00 DEP BAW2\n15:00 DEP BA1\n18:00 ARR BA001\nEND\n"),
    ("drop/BAW.txt", "07:59 ARR BAW1\nEND\n"),
  ]

  expect_once(files, 1, [
    "Movements counted: BA 2, BAW 1",
    "BA.txt line 2 isn't counted: the flight is another airline's",
    "BA.txt line 4 isn't counted: an earlier line has the same flight and direction",
    "60 min 07:00-07:59 arrivals 2, limit 1, beyond it: 07:59 ARR BAW1",
    "Windows over a limit: 1",
  ])
}

test "a bad line or an incomplete file exits with 1" with scenarios {
  with_files([("drop/BA.txt", each("07:00 ARR\nEND\n", "07:00 ARR BA1\n"))], () => {
    expect run_command("{arguments} --once").exit_code == 1
  })
}

table Misuse | arguments: Str                         | message: Str {
  no_folder  | "nowhere --hour 2/2/2 --quarter 1/1/1" | "no such file or folder"
  no_quarter | "drop --hour 2/2/2"                    | "--quarter"
  bad_limit  | "drop --hour 2/2 --quarter 1/1/1"      | "must be three whole numbers"
  swapped    | "drop --hour 1/1/1 --quarter 1/2/1"    | "can't be above its --hour limit"
  arrivals   | "drop --hour 1/1/1 --quarter 2/1/1"    | "can't be above its --hour limit"
  total      | "drop --hour 1/1/1 --quarter 1/1/2"    | "can't be above its --hour limit"
}

test "a wrong command line exits with 2, and reports on no windows" with scenarios {
  misuse = each(Misuse.all)
  with_files([("drop/BA.txt", "END\n")], () => {
    outcome = run_command(misuse.arguments)
    expect outcome.exit_code == 2 and outcome.stdout == ""
    expect outcome.stderr.contains(misuse.message)
  })
}

test "--once also exits with 2 for wrong limits or a missing folder" with scenarios {
  (options, message) =
    each(("drop --hour 1/2/3 --quarter 1/1/4", "quarter"), ("nowhere {usual_limits}", "folder"))
  with_files([("drop/BA.txt", "07:00 ARR BA1\nEND\n")], () => {
    outcome = run_command("{options} --once")
    expect outcome.exit_code == 2 and outcome.stdout == "" and outcome.stderr.contains(message)
  })
}

test "it exits with 2 if it can't write its report" with scenarios {
  with_files([("drop/BA.txt", "END\n")], () => {
    process = start_command(each(arguments, "{arguments} --once"), has_piped_output: true)
    process.close_output()
    expect process.wait_for_exit(1m) == 2
  })
}
