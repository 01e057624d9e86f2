// Comments in a schedule, and the carriage returns that could hide text in one.
import server/scenarios { write_file }
import ../main { expect_offers, expect_once, settled_report, usual_limits, with_watcher }

test "a flight with a comment counts, with or without a space before the #" with scenarios {
  files: List<(Str, [u8])> = [
    ("drop/BA.txt", "07:00 ARR BA1 # A320\n07:30 DEP BA2\t# was 07:25\nEND\n"),
    ("drop/LH.txt", "07:58 ARR LH1#2\nEND\n"),
  ]

  expect_once(files, 1, [
    "Movements counted: BA 2, LH 1",
    "60 min 06:59-07:58 arrivals 2, limit 1, beyond it: 07:58 ARR LH1",
    "60 min 07:00-07:59 arrivals 2, limit 1, beyond it: 07:58 ARR LH1",
    "Windows over a limit: 2",
  ])
}

test "a comment may be empty or hold any text, on END too" with scenarios {
  contents = "# winter\r\n07:00 ARR BA1 # from Zürich\r\n07:30 DEP BA2 #\r\n"
    + "09:00 ARR BA3A # gate #4\r\nEND # 3 movements\r\n# bye\r\n"
  expect_once([("drop/BA.txt", contents), ("drop/LH.txt", "END#no flights today")], 0, [
    "Movements counted: BA 3, LH 0",
    "Windows over a limit: 0",
  ])
}

test "a flight or an END inside a comment is only text" with scenarios {
  expect_once(
    [("drop/BA.txt", "07:00 ARR BA1 # 07:05 ARR BA2\n12:00 ARR BA2 # END\nEND # 12:05 ARR BA3\n")],
    0,
    ["Movements counted: BA 2", "Windows over a limit: 0"],
  )
}

test "an END that's in a comment, or is cut by one, doesn't close a file" with scenarios {
  files: List<(Str, [u8])> = [
    ("drop/BA.txt", "07:00 ARR BA1 # A320\nEND # done\n"),
    ("drop/LH.txt", "12:00 DEP LH1 # END\n"),
    ("drop/U2.txt", "13:00 DEP U21\nEN#D\n"),
  ]

  expect_once(files, 1, [
    "Movements counted: BA 1",
    "LH.txt doesn't end with END, so it isn't counted",
    "U2.txt doesn't end with END, so it isn't counted",
    "Windows over a limit: 0",
  ])
}

test "a mistake before a comment is listed with its own number and reason" with scenarios {
  contents = "24:00 ARR BA1 # late\n07:00 ARR # BA2\n07:00 ARR LH3 # shared\n"
    + "END # of the morning\n18:00 DEP BA4#5\n20:00 DEP BA4 # again\n"
    + "21:00 DEP BA6 A320 # type\n22:00 DEP BA#7\nEND\n"
  expect_once([("drop/BA.txt", contents)], 1, [
    "Movements counted: BA 1",
    "BA.txt line 1 isn't counted: the time has to be from 00:00 to 23:59",
    "BA.txt line 2 isn't counted: expected a time, ARR or DEP, and a flight",
    "BA.txt line 3 isn't counted: the flight is another airline's",
    "BA.txt line 4 isn't counted: END has to be the last line",
    "BA.txt line 6 isn't counted: an earlier line has the same flight and direction",
    "BA.txt line 7 isn't counted: expected a time, ARR or DEP, and a flight",
    "BA.txt line 8 isn't counted: the flight has to be like BA123",
    "Windows over a limit: 0",
  ])
}

test "a flight with a comment keeps its time from being offered to another" with scenarios {
  files: List<(Str, [u8])> = [
    ("drop/BA.txt", "07:00 ARR BA1\nEND\n"),
    ("drop/LH.txt", "08:58 ARR LH1 # agreed by phone\nEND\n"),
    ("drop/U2.txt", "07:59 ARR U21 # new\nEND\n"),
  ]

  expect_offers(files, usual_limits, 120, 1, [
    "Movements counted: BA 1, LH 1, U2 1",
    "60 min 07:00-07:59 arrivals 2, limit 1, beyond it: 07:59 ARR U21",
    "60 min 07:59-08:58 arrivals 2, limit 1, beyond it: 08:58 ARR LH1",
    "Windows over a limit: 2",
    "Move 07:59 ARR U21 to 06:00 (-119 min)",
    "Offers: 1, no free time: 0",
  ])
}

test "a NUL byte holds a file up even in a comment, and an empty file lacks END" with scenarios {
  files: List<(Str, [u8])> = [
    ("drop/BA.txt", "07:00 ARR BA1\n09:00 ARR BA2 # A3\u{0}\nEND\n"),
    ("drop/LH.txt", ""),
  ]

  expect_once(files, 1, [
    "Movements counted: none",
    "BA.txt has a NUL byte in line 2, so it isn't counted",
    "LH.txt doesn't end with END, so it isn't counted",
    "Windows over a limit: 0",
  ])
}

test "a running watcher reads comments too, and neither reports nor logs them" with scenarios {
  with_watcher(process => {
    write_file("drop/LH.txt", "07:59 ARR LH1 # remark\nnoon DEP LH2 # remark\nEND # remark\n")
    expect settled_report(process) == """
      Movements counted: BA 1, LH 1
      LH.txt line 2 isn't counted: the time has to be from 00:00 to 23:59
      60 min 07:00-07:59 arrivals 2, limit 1, beyond it: 07:59 ARR LH1
      Windows over a limit: 1
      """
    expect not process.stdout().contains("remark") and not process.stderr().contains("remark")
  })
}

test "a carriage return that hides nothing is only white space" with scenarios {
  contents = "# winter\r\n07:00 ARR BA1\r\n# twice converted\r\r\n\r# line feed first\r \t\n"
    + "09:00 ARR BA2\r\nEND\r\n# bye\r"
  expect_once([("drop/BA.txt", contents)], 0, [
    "Movements counted: BA 2",
    "Windows over a limit: 0",
  ])
}

test "a comment that hides a flight behind a carriage return is a bad line" with scenarios {
  expect_once([("drop/BA.txt", "07:00 ARR BA1\n# extra\r07:05 ARR BA2\nEND\n")], 1, [
    "Movements counted: BA 1",
    "BA.txt line 2 isn't counted: a carriage return hides the rest of the line",
    "Windows over a limit: 0",
  ])
}

test "a comment that hides a flight after END holds its file up" with scenarios {
  expect_once([("drop/BA.txt", "07:00 ARR BA1\nEND\n# late\r07:05 ARR BA2\n")], 1, [
    "Movements counted: none",
    "BA.txt doesn't end with END, so it isn't counted",
    "Windows over a limit: 0",
  ])
}

test "a comment after a flight or END can't hide text behind a carriage return" with scenarios {
  files: List<(Str, [u8])> = [
    ("drop/BA.txt", "07:00 ARR BA1 # A320\r07:05 ARR BA2\n09:00 ARR BA3\r# A321\r \r\nEND\n"),
    ("drop/LH.txt", "12:00 DEP LH1\nEND # late\r12:05 DEP LH2\n"),
  ]

  expect_once(files, 1, [
    "Movements counted: BA 1",
    "LH.txt doesn't end with END, so it isn't counted",
    "BA.txt line 1 isn't counted: a carriage return hides the rest of the line",
    "Windows over a limit: 0",
  ])
}

test "a line that hides text keeps its own mistake, and makes no later line a repeat"
    with scenarios {
  contents = "07:00 ARR BA1 # was\r06:55\n07:05 ARR BA1\n09:00 IN BA2 # x\ry\n11:00\rDEP BA3\nEND\n"
  expect_once([("drop/BA.txt", contents)], 1, [
    "Movements counted: BA 2",
    "BA.txt line 1 isn't counted: a carriage return hides the rest of the line",
    "BA.txt line 3 isn't counted: expected ARR or DEP after the time",
    "Windows over a limit: 0",
  ])
}

test "only a carriage return is taken to start a new line in a comment" with scenarios {
  files: List<(Str, [u8])> = [
    (
      "drop/BA.txt",
      "07:00 ARR BA1 # x\u{2028}07:05 ARR BA2\n09:00 ARR BA3 # x\r09:05 ARR BA4\nEND\n",
    ),
    ("drop/LH.txt", "12:00 ARR LH1\nEND # x\r12:05 ARR LH2\n"),
  ]

  expect_once(files, 1, [
    "Movements counted: BA 1",
    "LH.txt doesn't end with END, so it isn't counted",
    "BA.txt line 2 isn't counted: a carriage return hides the rest of the line",
    "Windows over a limit: 0",
  ])
}
