import ./schedule

// Takes in a complete file that has these lines and then END.
pub fn land(edit board: Board, airline: Airline, lines: Str) {
  newer = schedule.parse(airline, "{lines}\nEND") else panic("the file is complete")
  expect board.update(airline, :complete(newer))
}

fn shown(board: Board) -> Text { board.day().movements.map(each => "{each}").join(", ") }

test "a new schedule withdraws its airline's old movements, and no others" {
  var board = Board.new()
  land(edit board, "BA", "07:00 ARR BA1\n08:00 DEP BA2")
  land(edit board, "LH", "07:30 ARR LH1")
  land(edit board, "BA", "09:00 ARR BA1")
  expect shown(board) == "07:30 ARR LH1, 09:00 ARR BA1"

  expect board.update("LH", :missing)
  expect shown(board) == "09:00 ARR BA1"
  expect not board.update("LH", :missing)
}

test "the order in which files land doesn't settle a tie" {
  files = [("LH", "07:00 ARR LH1"), ("BA", "07:00 DEP BA10\n07:00 ARR BA10\n07:00 DEP BA9")]
  var board = Board.new()
  for which in each([0, 1], [1, 0]) { land(edit board, files[which].0, files[which].1) }
  expect shown(board) == "07:00 DEP BA9, 07:00 ARR BA10, 07:00 DEP BA10, 07:00 ARR LH1"
}

test "a file that's held up leaves the last complete one in force, and is news only once" {
  var board = Board.new()
  land(edit board, "BA", "07:00 ARR BA1")
  expect board.update("BA", :held_up(:being_written))
  expect not board.update("BA", :held_up(:being_written))
  expect board.update("BA", :held_up(:no_end))
  expect shown(board) == "07:00 ARR BA1"

  land(edit board, "BA", "09:00 ARR BA1")
  expect board.holdups.is_empty()
}
