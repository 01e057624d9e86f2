// What a report's lines have to say, stated plainly for the claims. None of this runs.
part of report

spec fn bad_count(board: Board, airline: Airline) -> Int {
  if board.schedules.get(airline) is some(own) { own.bad_lines.size } else { 0 }
}

spec fn has_line(lines: [Text], start: [u8]) -> Bool {
  any line in lines { line.starts_with(start) }
}

spec fn lists_bad_lines(lines: [Text], own: Schedule) -> Bool {
  every bad in own.bad_lines {
    has_line(lines, "{own.airline}.txt line {bad.number} isn't counted: ")
  }
}

// How many different windows the breaches have, in whatever order they come.
spec fn windows_in(found: [Breach]) -> Int {
  if found.size == 0 { return 0 }
  windows_in(found[1..]) + Int(every other in found[1..] { other.window != found[0].window })
}

proof fn runs_are_windows(found: [Breach]) {
  require is_in_order(found)
  claim found.chunks_by(breach => breach.window).size == windows_in(found)

  if found.size > 0 { runs_are_windows(found[1..]) }
}

spec fn is_by_airline(a: Move, b: Move) -> Bool {
  a.movement.flight.airline < b.movement.flight.airline
}

// A line for each move, then the totals, and then a warning if an offer may clash.
spec fn are_lines_for(lines: [Text], advice: Advice, is_all_counted: Bool) -> Bool {
  size = advice.moves.size
  offered = advice.moves.count(move => move.offer is not none)
  refused = advice.moves.count(move => move.offer is none)
  may_clash = offered > 0 and not is_all_counted
  lines.size == size + 1 + Int(may_clash)
    and (every at, move in by_airline(advice.moves) { lines[at] == move_text(move, advice.reach) })
    and lines[size]
      == "Offers: ".bytes + decimal(offered) + ", no free time: ".bytes + decimal(refused)
    and if may_clash {
      lines[size + 1] == "These offers may clash with flights that aren't counted"
    }
}

spec fn move_text(move: Move, reach: Minute) -> [u8] {
  (shown, scheduled) = (movement_text(move.movement), move.movement.minute)
  if move.offer is some(minute) {
    shift = if minute >= scheduled {
      "+".bytes + decimal(minute - scheduled)
    } else {
      "-".bytes + decimal(scheduled - minute)
    }

    "Move ".bytes + shown + " to ".bytes + time_text(minute) + " (".bytes + shift + " min)".bytes
  } else {
    "No free time for ".bytes + shown + " within ".bytes + decimal(reach) + " min".bytes
  }
}

spec fn breach_text(breach: Breach) -> [u8] {
  (length, start) = (if breach.window.span is :hour { 60 } else { 15 }, breach.window.start)
  measure = match breach.measure {
    :arrivals => "arrivals"
    :departures => "departures"
    :total => "total"
  }

  decimal(length)
    + " min ".bytes
    + time_text(start)
    + "-".bytes
    + time_text(start + length - 1)
    + " ".bytes
    + measure.bytes
    + " ".bytes
    + decimal(breach.limit + breach.beyond.size)
    + ", limit ".bytes
    + decimal(breach.limit)
    + ", beyond it: ".bytes
    + flights_text(breach.beyond)
}

spec fn flights_text(movements: [Movement]) -> [u8] {
  movements.map(movement_text).join(", ".bytes)
}

spec fn movement_text(movement: Movement) -> List<u8> {
  code = if movement.direction is :arrival { " ARR " } else { " DEP " }
  time_text(movement.minute)
    + code.bytes
    + movement.flight.airline.bytes
    + decimal(movement.flight.number)
    + movement.flight.suffix.bytes
}

spec fn time_text(minute: Int) -> [u8] {
  zero_padded(minute / 60, 2) + ":".bytes + zero_padded(minute % 60, 2)
}
