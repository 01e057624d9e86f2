import ./board { land }
import ./breaches
import ./limits { Capacity, Limits }

fn report_on(board: Board) -> Text {
  limits = Limits {
    hour: Capacity { arrivals: 1, departures: 9, total: 2 },
    quarter: Capacity { arrivals: 1, departures: 1, total: 2 },
  }

  render(Moment.epoch(), board, Set(), breaches.find(board.day(), limits), none)
}

test "a report on an empty folder says that nothing was counted" {
  expect report_on(Board.new())
    == "Recheck at {Moment.epoch()}\nMovements counted: none\nWindows over a limit: 0\n\n"
}

test "a report has each problem with a file, and then each breach" {
  var board = Board.new()
  land(edit board, "LH", "00:00 ARR LH1\n00:59 DEP LH2")
  land(edit board, "BA", "00:45 DEP BA2\nnoon ARR BA3\n00:30 ARR BA1")
  _ = board.update("LH", :held_up(:no_end))
  _ = board.update("KL", :held_up(:unreadable(:denied)))
  _ = board.update("AF", :held_up(:being_written))
  lines = report_on(board).lines()
  expect lines[1..9] == [
    "Movements counted: BA 2, LH 2",
    "AF.txt is still being written, so it isn't counted",
    "KL.txt can't be read (access is denied), so it isn't counted",
    "LH.txt doesn't end with END, so its last complete version counts",
    "BA.txt line 2 isn't counted: the time has to be from 00:00 to 23:59",
    "60 min 00:00-00:59 arrivals 2, limit 1, beyond it: 00:30 ARR BA1",
    "60 min 00:00-00:59 total 4, limit 2, beyond it: 00:45 DEP BA2, 00:59 DEP LH2",
    "60 min 00:01-01:00 total 3, limit 2, beyond it: 00:59 DEP LH2",
  ]

  // The hours that start from 00:00 to 00:30 are over, and so is one quarter.
  expect lines.last_items(4) == [
    "60 min 00:30-01:29 total 3, limit 2, beyond it: 00:59 DEP LH2",
    "15 min 00:45-00:59 departures 2, limit 1, beyond it: 00:59 DEP LH2",
    "Windows over a limit: 32",
    "",
  ]
}

test "bad lines are in order of airline, whichever file landed first" {
  var board = Board.new()
  land(edit board, "LH", "noon")
  land(edit board, "BA", "END\n07:00 ARR LH1")
  expect report_on(board).lines()[2..5] == [
    "BA.txt line 1 isn't counted: END has to be the last line",
    "BA.txt line 2 isn't counted: the flight is another airline's",
    "LH.txt line 1 isn't counted: expected a time, ARR or DEP, and a flight",
  ]
}
