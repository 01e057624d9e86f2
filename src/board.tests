import ./schedule

fn file(airline: Airline, lines: Str) -> Schedule {
  schedule.parse(airline, "{lines}\nEND") else panic("the file is complete")
}

fn shown(board: Board) -> Text { board.day().movements.map(each => "{each}").join(", ") }

test "a new schedule withdraws its airline's old movements, and no others" {
  var board = Board.new()
  board.replace(file("BA", "07:00 ARR BA1\n08:00 DEP BA2"))
  board.replace(file("LH", "07:30 ARR LH1"))
  board.replace(file("BA", "09:00 ARR BA1"))
  expect shown(board) == "07:30 ARR LH1, 09:00 ARR BA1"

  board.withdraw("LH")
  expect shown(board) == "09:00 ARR BA1"
}

test "the order in which files land doesn't settle a tie" {
  files = [file("LH", "07:00 ARR LH1"), file("BA", "07:00 DEP BA10\n07:00 ARR BA10\n07:00 DEP BA9")]
  var board = Board.new()
  for which in each([0, 1], [1, 0]) { board.replace(files[which]) }
  expect shown(board) == "07:00 DEP BA9, 07:00 ARR BA10, 07:00 DEP BA10, 07:00 ARR LH1"
}
