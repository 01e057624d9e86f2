// Words the outcome of a recheck for the coordinators.
import ./board { Board }
import ./breaches { Breach, is_in_order }
import ./drop_folder { Holdup, file_name }
import ./movement { Movement }

// Each report is complete in itself. It repeats every problem with a file that's still there, so
// that nobody takes a clean result to cover flights that weren't counted.
pub fn render(now: Moment, board: Board, found: [Breach]) -> Text {
  proved require is_in_order(found)

  var report = "Recheck at {now}\n{counted_line(board)}\n"
  for line in problem_lines(board) { report.add("{line}\n") }
  for breach in found { report.add("{breach_line(breach)}\n") }
  report.add("Windows over a limit: {count_windows(found)}\n\n")
  report
}

fn counted_line(board: Board) -> Text {
  shares = board.schedules.map((airline, own) => "{airline} {own.movements.size}").sorted()
  "Movements counted: {if shares.is_empty() { "none" } else { shares.join(", ") }}"
}

fn problem_lines(board: Board) -> List<Text> {
  var lines = List<Text>()
  for airline in board.holdups.keys().sorted() {
    effect = if board.schedules.has(airline) {
      "its last complete version counts"
    } else {
      "it isn't counted"
    }

    lines.push("{file_name(airline)} {describe(board.holdups[airline]).unquoted()}, so {effect}")
  }

  for airline in board.schedules.keys().sorted() {
    for bad in board.schedules[airline].bad_lines {
      lines.push(
        "{file_name(airline)} line {bad.number} isn't counted: {bad.problem.message.unquoted()}"
      )
    }
  }

  lines
}

pub fn describe(holdup: Holdup) -> LogLine {
  match holdup {
    :being_written => "is still being written"
    :no_end => "doesn't end with END"
    :unreadable(reason) => "can't be read ({reason})"
  }
}

fn breach_line(breach: Breach) -> Text {
  place = "{breach.window.span.minutes} min {breach.window}"
  "{place} {breach.measure.name} {breach.count()}, limit {breach.limit}, beyond it: {list_flights(breach.beyond)}"
}

pub fn list_flights(movements: [Movement]) -> Text { movements.map(each => "{each}").join(", ") }

// A window may be over as many as three limits, and its breaches come together.
pub fn count_windows(found: [Breach]) -> Int {
  proved require is_in_order(found)
  claim result == windows_in(found)

  proof runs_are_windows(found)
  found.chunks_by(breach => breach.window).size
}

// How many different windows the breaches have, in whatever order they come.
spec fn windows_in(found: [Breach]) -> Int {
  if found.size == 0 { return 0 }
  windows_in(found[1..]) + Int(every other in found[1..] { other.window != found[0].window })
}

proof fn runs_are_windows(found: [Breach]) {
  require is_in_order(found)
  claim found.chunks_by(breach => breach.window).size == windows_in(found)

  if found.size > 0 { runs_are_windows(found[1..]) }
}
