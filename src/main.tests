// These tests run the real main on a simulated machine.
import server/scenarios { run_command }

const arguments = "drop --hour 1/1/2 --quarter 1/1/2"

fn with_files(files: [(Str, [u8])], scene: fn()) {
  scenarios.run(main, autostart: false, files: files, scene)
}

// Returns the latest report, without its time.
fn last_report(stdout: Str) -> Text {
  latest = stdout.split_text("Recheck at ").list().last() else panic("a split has a part")
  latest.trim().lines()[1..].join("\n")
}

test "a day that's within its limits exits with 0" with scenarios {
  with_files([("drop/BA.txt", "07:00 ARR BA1\n07:00 DEP BA2\nEND\n")], () => {
    outcome = run_command(arguments)
    expect outcome.exit_code == 0
    expect last_report(outcome.stdout) == "Movements counted: BA 2\nWindows over a limit: 0"
  })
}

test "two airlines that each fit are over a limit together" with scenarios {
  with_files(
    [("drop/BA.txt", "07:59 ARR BA1\nEND\n"), ("drop/LH.txt", "07:00 ARR LH1\nEND\n")],
    () => {
      outcome = run_command(arguments)
      expect outcome.exit_code == 1
      expect last_report(outcome.stdout) == """
        Movements counted: BA 1, LH 1
        60 min 07:00-07:59 arrivals 2, limit 1, beyond it: 07:59 ARR BA1
        Windows over a limit: 1
        """
    },
  )
}

test "a bad line or an incomplete file exits with 1" with scenarios {
  with_files([("drop/BA.txt", each("07:00 ARR\nEND\n", "07:00 ARR BA1\n"))], () => {
    expect run_command(arguments).exit_code == 1
  })
}

table Misuse | arguments: Str                         | message: Str {
  no_folder  | "nowhere --hour 2/2/2 --quarter 1/1/1" | "no such file or folder"
  no_quarter | "drop --hour 2/2/2"                    | "--quarter"
  bad_limit  | "drop --hour 2/2 --quarter 1/1/1"      | "must be three whole numbers"
  swapped    | "drop --hour 1/1/1 --quarter 1/2/1"    | "can't be above its --hour limit"
}

test "a wrong command line exits with 2, and reports on no windows" with scenarios {
  misuse = each(Misuse.all)
  with_files([("drop/BA.txt", "END\n")], () => {
    outcome = run_command(misuse.arguments)
    expect outcome.exit_code == 2 and outcome.stdout == ""
    expect outcome.stderr.contains(misuse.message)
  })
}
