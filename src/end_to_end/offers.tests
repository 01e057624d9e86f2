// What --offers adds to a report.
import server/scenarios { HostProcess, remove_file, run_command, start_command, write_file }
import ../main {
  expect_offers, expect_report, quarter_limits, settled_report, usual_limits, with_files,
}

const clash_warning = "These offers may clash with flights that aren't counted"

test "a flight that doesn't fit is offered its nearest free time" with scenarios {
  files: List<(Str, [u8])> = [
    ("drop/BA.txt", "07:00 ARR BA1\n07:30 DEP BA2\nEND\n"),
    ("drop/LH.txt", "07:58 ARR LH1\nEND\n"),
  ]

  expect_offers(files, usual_limits, 30, 1, [
    "Movements counted: BA 2, LH 1",
    "60 min 06:59-07:58 arrivals 2, limit 1, beyond it: 07:58 ARR LH1",
    "60 min 07:00-07:59 arrivals 2, limit 1, beyond it: 07:58 ARR LH1",
    "Windows over a limit: 2",
    "Move 07:58 ARR LH1 to 08:00 (+2 min)",
    "Offers: 1, no free time: 0",
  ])
}

test "no two airlines are offered the same gap, and the later of two comes first" with scenarios {
  files: List<(Str, [u8])> = [
    ("drop/AF.txt", "12:00 ARR AF1\nEND\n"),
    ("drop/BA.txt", "12:00 ARR BA1\nEND\n"),
    ("drop/LH.txt", "12:00 ARR LH1\nEND\n"),
    ("drop/U2.txt", "12:00 ARR U21\nEND\n"),
  ]

  var lines: List<Text> = ["Movements counted: AF 1, BA 1, LH 1, U2 1"]
  for late in 0..15 {
    window = "15 min {if late == 14 { "12:00" } else { "11:{46 + late}" }}-12:{late.zero_pad(2)}"
    lines.push(
      "{window} arrivals 4, limit 1, beyond it: 12:00 ARR BA1, 12:00 ARR LH1, 12:00 ARR U21"
    )
    lines.push("{window} total 4, limit 2, beyond it: 12:00 ARR LH1, 12:00 ARR U21")
  }

  expect_offers(
    files,
    quarter_limits,
    25,
    1,
    lines + [
      "Windows over a limit: 15",
      "Move 12:00 ARR BA1 to 12:15 (+15 min)",
      "Move 12:00 ARR LH1 to 11:45 (-15 min)",
      "No free time for 12:00 ARR U21 within 25 min",
      "Offers: 2, no free time: 1",
    ],
  )
}

test "a flight that's beyond a limit stays if an earlier one moves" with scenarios {
  files: List<(Str, [u8])> = [
    ("drop/LH.txt", "07:00 ARR LH1\nEND\n"),
    ("drop/U2.txt", "07:14 ARR U21\nEND\n"),
    ("drop/BA.txt", "07:28 ARR BA1\nEND\n"),
  ]

  expect_offers(files, quarter_limits, 29, 1, [
    "Movements counted: BA 1, LH 1, U2 1",
    "15 min 07:00-07:14 arrivals 2, limit 1, beyond it: 07:14 ARR U21",
    "15 min 07:14-07:28 arrivals 2, limit 1, beyond it: 07:28 ARR BA1",
    "Windows over a limit: 2",
    "Move 07:14 ARR U21 to 06:45 (-29 min)",
    "Offers: 1, no free time: 0",
  ])
}

test "offers don't cross midnight, and are listed by airline" with scenarios {
  files: List<(Str, [u8])> = [
    ("drop/BA.txt", "23:59 DEP BA2\n23:50 DEP BA1\nEND\n"),
    ("drop/LH.txt", "00:00 ARR LH1\n00:03 ARR LH2\nEND\n"),
  ]

  expect_offers(files, "--hour 1/1/2 --quarter 1/1/2", 1439, 1, [
    "Movements counted: BA 2, LH 2",
    "60 min 00:00-00:59 arrivals 2, limit 1, beyond it: 00:03 ARR LH2",
    "60 min 23:00-23:59 departures 2, limit 1, beyond it: 23:59 DEP BA2",
    "15 min 00:00-00:14 arrivals 2, limit 1, beyond it: 00:03 ARR LH2",
    "15 min 23:45-23:59 departures 2, limit 1, beyond it: 23:59 DEP BA2",
    "Windows over a limit: 4",
    "Move 23:59 DEP BA2 to 22:50 (-69 min)",
    "Move 00:03 ARR LH2 to 01:00 (+57 min)",
    "Offers: 2, no free time: 0",
  ])
}

test "a report with no offer doesn't warn of a clash" with scenarios {
  files: List<(Str, [u8])> = [
    ("drop/BA.txt", "00:00 ARR BA1\n00:00 DEP BA2\nEND\n"),
    ("drop/LH.txt", "00:00 DEP LH1\nEND\n"),
    ("drop/af.txt", "09:00 ARR AF1\nEND\n"),
  ]

  expect_offers(files, "--hour 2/2/2 --quarter 2/2/2", 59, 1, [
    "Movements counted: BA 2, LH 1",
    "Misnamed file, not counted: af.txt",
    "60 min 00:00-00:59 total 3, limit 2, beyond it: 00:00 DEP LH1",
    "15 min 00:00-00:14 total 3, limit 2, beyond it: 00:00 DEP LH1",
    "Windows over a limit: 2",
    "No free time for 00:00 DEP LH1 within 59 min",
    "Offers: 0, no free time: 1",
  ])
}

test "an offer may clash with a held-up file, a bad line or a misnamed file" with scenarios {
  (name, contents, counted, problem) = each(
    ("drop/U2.txt", "08:00 ARR U21\n", "", "U2.txt doesn't end with END, so it isn't counted"),
    (
      "drop/U2.txt",
      "END\nEND\n",
      ", U2 0",
      "U2.txt line 1 isn't counted: END has to be the last line",
    ),
    ("drop/u2.txt", "08:00 ARR U21\nEND\n", "", "Misnamed file, not counted: u2.txt"),
  )
  files: List<(Str, [u8])> = [
    ("drop/BA.txt", "07:00 ARR BA1\nEND\n"),
    ("drop/LH.txt", "07:59 ARR LH1\nEND\n"),
    (name, contents),
  ]

  expect_offers(files, usual_limits, 5, 1, [
    "Movements counted: BA 1, LH 1{counted}",
    problem,
    "60 min 07:00-07:59 arrivals 2, limit 1, beyond it: 07:59 ARR LH1",
    "Windows over a limit: 1",
    "Move 07:59 ARR LH1 to 08:00 (+1 min)",
    "Offers: 1, no free time: 0",
    clash_warning,
  ])
}

test "the totals are there even if nobody has to move" with scenarios {
  files: List<(Str, [u8])> = [
    ("drop/BA.txt", "07:00 ARR BA1\n07:30 DEP BA2\nEND\n"),
    ("drop/LH.txt", "08:00 ARR LH1\nEND\n"),
  ]

  expect_offers(files, usual_limits, 0, 0, [
    "Movements counted: BA 2, LH 1",
    "Windows over a limit: 0",
    "Offers: 0, no free time: 0",
  ])
}

test "the totals are there even for an empty day" with scenarios {
  expect_offers([("drop/.keep", "")], usual_limits, 30, 0, [
    "Movements counted: none",
    "Windows over a limit: 0",
    "Offers: 0, no free time: 0",
  ])
}

test "--offers takes a sign and leading zeros, and a limit of 0 leaves no free time"
    with scenarios {
  with_files([("drop/BA.txt", "23:59 DEP BA1\n12:00 ARR BA2\nEND\n")], () => {
    expect_report("--hour 1/1/2 --quarter 1/0/2 --offers +05", 1, [
      "Movements counted: BA 2",
      "15 min 23:45-23:59 departures 1, limit 0, beyond it: 23:59 DEP BA1",
      "Windows over a limit: 1",
      "No free time for 23:59 DEP BA1 within 5 min",
      "Offers: 0, no free time: 1",
    ])
  })
}

test "--offers takes only a whole number from 0 to 1439" with scenarios {
  minutes = each("1440", "-1", "2.5", "30m", "1e2", "0x10", "soon", "99999999999999999999", "")
  with_files([("drop/BA.txt", "07:00 ARR BA1\nEND\n")], () => {
    outcome = run_command("drop {usual_limits} --once --offers {minutes}")
    expect outcome.exit_code == 2 and outcome.stdout == "" and outcome.stderr.contains("offers")
  })
}

// Returns the lines that follow "Windows over a limit".
fn settled_advice(process: HostProcess) -> List<Text> {
  ending =
    settled_report(process).cut_text("Windows over a limit").1 else panic("it's always there")
  ending.lines()[1..].map(line => "{line}")
}

test "a running watcher works the offers out afresh for each report" with scenarios {
  files: List<(Str, [u8])> = [
    ("drop/AF.txt", "12:00 ARR AF1\nEND\n"),
    ("drop/BA.txt", "12:01 ARR BA1\n12:00 ARR BA9\nEND\n"),
    ("drop/LH.txt", "12:00 ARR LH1\nEND\n"),
  ]

  with_files(files, () => {
    process = start_command("drop {quarter_limits} --offers 25")
    lines: List<Text> = [
      "Move 12:00 ARR BA9 to 12:15 (+15 min)",
      "No free time for 12:01 ARR BA1 within 25 min",
      "Move 12:00 ARR LH1 to 11:45 (-15 min)",
      "Offers: 2, no free time: 1",
    ]

    expect settled_advice(process) == lines
    write_file("drop/LH.txt", "11:45 ARR LH1\n")
    expect settled_advice(process) == lines + [clash_warning]
    write_file("drop/LH.txt", "11:45 ARR LH1\nEND\n")
    expect settled_advice(process) == [lines[0], lines[1], "Offers: 1, no free time: 1"]

    remove_file("drop/AF.txt")
    expect settled_advice(process)
      == ["Move 12:01 ARR BA1 to 12:15 (+14 min)", "Offers: 1, no free time: 0"]
    process.signal(:term)
  })
}
