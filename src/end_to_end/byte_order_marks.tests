// Byte order marks in a schedule.
import server/scenarios
import ../main { expect_offers, expect_once, usual_limits }

test "a byte order mark is ignored after a comment line" with scenarios {
  expect_once([("drop/BA.txt", "# winter\n\u{feff}07:00 ARR BA1\nEND\n")], 0, [
    "Movements counted: BA 1",
    "Windows over a limit: 0",
  ])
}

test "joined exports count, with a byte order mark on each line" with scenarios {
  contents = "\u{feff}07:00 ARR BA1\r\n\u{feff}07:59 ARR BA2 # second export\r\n\u{feff}END\r\n"
  expect_offers([("drop/BA.txt", contents)], usual_limits, 30, 1, [
    "Movements counted: BA 2",
    "60 min 07:00-07:59 arrivals 2, limit 1, beyond it: 07:59 ARR BA2",
    "Windows over a limit: 1",
    "Move 07:59 ARR BA2 to 08:00 (+1 min)",
    "Offers: 1, no free time: 0",
  ])
}

test "after a byte order mark, a blank, a comment, a mistake or END is judged as usual"
    with scenarios {
  contents = "07:00 ARR BA1\n\u{feff}\n\u{feff}# 07:05 ARR BA9\n\u{feff}09:00 ARR BA1\n"
    + "\u{feff}11:00 ARR LH1\n\u{feff}END\n\u{feff}  13:00 DEP BA2\nEND\n\u{feff}# sent\n\u{feff}"
  expect_once([("drop/BA.txt", contents)], 1, [
    "Movements counted: BA 2",
    "BA.txt line 4 isn't counted: an earlier line has the same flight and direction",
    "BA.txt line 5 isn't counted: the flight is another airline's",
    "BA.txt line 6 isn't counted: END has to be the last line",
    "Windows over a limit: 0",
  ])
}

test "a second byte order mark, or one elsewhere before a comment, makes a bad line"
    with scenarios {
  contents = "\u{feff}\u{feff}07:00 ARR BA1\n \u{feff}09:00 ARR BA2\n11:00 \u{feff}ARR BA3\n"
    + "13:00 ARR BA4\u{feff}\n15:00 ARR BA5 # \u{feff}\n\u{feff}\u{feff}17:00 ARR BA6\nEND\n"
  expect_once([("drop/BA.txt", contents)], 1, [
    "Movements counted: BA 1",
    "BA.txt line 1 isn't counted: the time has to be from 00:00 to 23:59",
    "BA.txt line 2 isn't counted: the time has to be from 00:00 to 23:59",
    "BA.txt line 3 isn't counted: expected ARR or DEP after the time",
    "BA.txt line 4 isn't counted: the flight has to be like BA123",
    "BA.txt line 6 isn't counted: the time has to be from 00:00 to 23:59",
    "Windows over a limit: 0",
  ])
}
