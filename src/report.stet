// Words the outcome of a recheck for the coordinators.
part report_rules

import ./airline_file { Holdup }
import ./board { Board }
import ./breaches { Breach, is_in_order }
import ./file_names { Names, file_name }
import ./flight { Airline }
import ./movement { Minute, Movement, clock_time }
import ./offers { Advice, Move }
import ./schedule { BadLine, Schedule }

// Each report is complete in itself. It repeats every problem with a file that's still there, so
// that nobody takes a clean result to cover flights that weren't counted.
pub fn render(
  time: Moment?,
  board: Board,
  misnamed: Names,
  found: [Breach],
  advice: Advice?,
) -> Text {
  proved require is_in_order(found)

  // It has a line for each problem and each breach, in order, and counts each window once. Any
  // advice comes last.
  claim result
    == (if time is some(now) { "Recheck at {now}\n".bytes } else { "".bytes })
      + "{counted_line(board)}\n".bytes
      + (problem_lines(board) + misnamed_lines(misnamed)).flat_map(line => line.bytes + ['\n'])
      + found.flat_map(breach => breach_text(breach) + ['\n'])
      + "Windows over a limit: ".bytes
      + decimal(windows_in(found))
      + "\n".bytes
      + advice_lines(advice, board, misnamed).flat_map(line => line.bytes + ['\n'])
      + "\n".bytes

  var report = if time is some(now) { "Recheck at {now}\n" } else { "" }
  report.add("{counted_line(board)}\n")
  add_lines(edit report, problem_lines(board) + misnamed_lines(misnamed), line => line)
  spec top = report
  add_lines(edit report, found, breach_line)
  prove report == top.bytes + found.flat_map(breach => breach_text(breach) + ['\n'])
  report.add("Windows over a limit: {count_windows(found)}\n")
  add_lines(edit report, advice_lines(advice, board, misnamed), line => line)
  report.add("\n")
  report
}

// Words one item at a time, since a list of all the breaches' lines can take over 100 MB. It's
// inline so that the proof of `render` sees each call of `line_for` return.
inline fn add_lines<T>(edit report: Text, items: [T], line_for: fn(T) -> Text) {
  for at, item in items {
    invariant report
      == (old report).bytes + items[..at].flat_map(done => line_for(done).bytes + ['\n'])

    report.add("{line_for(item)}\n")
  }
}

fn counted_line(board: Board) -> Text {
  shares = board.schedules.map((airline, own) => "{airline} {own.movements.size}").sorted()
  "Movements counted: {if shares.is_empty() { "none" } else { shares.join(", ") }}"
}

// There's a line for each file that's held up and for each bad line, and no others.
fn problem_lines(board: Board) -> List<Text> {
  claim every airline, _ in board.holdups { has_line(result, "{airline}.txt ") }
  claim every _, own in board.schedules { lists_bad_lines(result, own) }
  claim result.size == board.holdups.size + board.schedules.values().sum(own => own.bad_lines.size)

  var lines = board.holdups.keys().sorted().map(airline => holdup_line(board, airline))
  spec first = lines
  airlines = board.schedules.keys().sorted()
  for at, airline in airlines {
    invariant first.is_prefix_of(lines)
    invariant every done in airlines[..at] { lists_bad_lines(lines, board.schedules[done]) }
    invariant lines.size == board.holdups.size + airlines[..at].sum(done => bad_count(board, done))

    lines.append(board.schedules[airline].bad_lines.map(bad => bad_line(airline, bad)))
  }

  proof permutation_sum(airlines, board.schedules.keys(), done => bad_count(board, done))
  prove board.schedules.keys().map(done => bad_count(board, done))
    == board.schedules.values().map(own => own.bad_lines.size)
  lines
}

fn holdup_line(board: Board, airline: Airline) -> Text {
  claim result.starts_with("{airline}.txt ")

  effect = if board.schedules.has(airline) {
    "its last complete version counts"
  } else {
    "it isn't counted"
  }

  "{file_name(airline)} {describe(board.holdups[airline]).unquoted()}, so {effect}"
}

fn bad_line(airline: Airline, bad: BadLine) -> Text {
  claim result.starts_with("{airline}.txt line {bad.number} isn't counted: ")

  "{file_name(airline)} line {bad.number} isn't counted: {bad.problem.message.unquoted()}"
}

fn misnamed_lines(misnamed: Names) -> List<Text> {
  claim result.size == misnamed.size
  claim every at, name in misnamed.keys().sorted() {
    result[at] == "Misnamed file, not counted: ".bytes + printable(name).bytes
  }

  misnamed.keys().sorted().map(name => "Misnamed file, not counted: {printable(name)}")
}

// A name may hold any byte, even a line feed.
fn printable(name: [u8]) -> Text {
  claim result == name.map(byte => if 32 <= byte <= 126 { byte } else { '?' })

  var shown = ""
  for byte in name {
    shown.push(if byte is ' '..='~' { byte } else { '?' })
  }

  shown
}

pub fn describe(holdup: Holdup) -> LogLine {
  match holdup {
    :being_written => "is still being written"
    :no_end => "doesn't end with END"
    :has_gap(line) => "has a NUL byte in line {line}"
    :unreadable(reason) => "can't be read ({reason})"
  }
}

fn breach_line(breach: Breach) -> Text {
  claim result == breach_text(breach)

  place = "{breach.window.span.minutes} min {breach.window}"
  "{place} {breach.measure.name} {breach.count()}, limit {breach.limit}, beyond it: {list_flights(breach.beyond)}"
}

pub fn list_flights(movements: [Movement]) -> Text {
  claim result == flights_text(movements)

  movements.map(each => "{each}").join(", ")
}

// A window may be over as many as three limits, and its breaches come together.
pub fn count_windows(found: [Breach]) -> Int {
  proved require is_in_order(found)
  claim result == windows_in(found)

  proof runs_are_windows(found)
  found.chunks_by(breach => breach.window).size
}

fn advice_lines(advice: Advice?, board: Board, misnamed: Names) -> List<Text> {
  claim if advice is some(given) {
    are_lines_for(result, given, board.is_whole() and misnamed.size == 0)
  } else {
    result.size == 0
  }

  Advice { reach, moves } = advice else return []
  offered = moves.count(move => move.offer is not none)
  var lines = by_airline(moves).map(move => move_line(move, reach))
  lines.push("Offers: {offered}, no free time: {moves.size - offered}")
  if offered > 0 and (board.has_problems() or not misnamed.is_empty()) {
    lines.push("These offers may clash with flights that aren't counted")
  }

  lines
}

// Coordinators write to one airline at a time. Each airline's moves stay in the day's order.
fn by_airline(moves: [Move]) -> List<Move> {
  claim result.sorted(is_by_airline) and keeps_ties(result, moves, is_by_airline)

  moves.sorted_by(move => move.movement.flight.airline)
}

fn move_line(move: Move, reach: Minute) -> Text {
  claim result == move_text(move, reach)

  minute = move.offer else return "No free time for {move.movement} within {reach} min"
  shift = minute - move.movement.minute
  "Move {move.movement} to {clock_time(minute)} ({if shift >= 0 { "+" } else { "" }}{shift} min)"
}
