// Reads one airline's schedule file.
part schedule_rules, proofs/comments, proofs/cut_files

import time
import ./flight { Airline, Flight, spells_flight }
import ./movement { Direction, Minute, Movement, spells_time }

pub table Problem | message: LogLine {
  not_utf8        | "the line isn't UTF-8"
  wrong_shape     | "expected a time, ARR or DEP, and a flight"
  bad_time        | "the time has to be from 00:00 to 23:59"
  bad_direction   | "expected ARR or DEP after the time"
  bad_flight      | "the flight has to be like BA123"
  other_airline   | "the flight is another airline's"
  repeated        | "an earlier line has the same flight and direction"
  early_end       | "END has to be the last line"
  hidden_text     | "a carriage return hides the rest of the line"
}

pub data BadLine { number: Int, problem: Problem }

pub type Schedule {
  pub readonly airline: Airline,
  pub readonly movements: List<Movement>,
  pub readonly bad_lines: List<BadLine>,
}
  claim every each in @movements { each.flight.airline == @airline }
  claim has_no_repeats(@movements)
  claim every later in 0..@bad_lines.size {
    every earlier in 0..later { @bad_lines[earlier].number < @bad_lines[later].number }
  }

// A flight may arrive and then depart under one number, but can't do either twice.
pub spec fn is_repeat(a: Movement, b: Movement) -> Bool {
  a.flight == b.flight and a.direction == b.direction
}

pub spec fn has_no_repeats(movements: [Movement]) -> Bool {
  every later in 0..movements.size {
    every earlier in 0..later { not is_repeat(movements[earlier], movements[later]) }
  }
}

// A line with only a comment that hides nothing is blank too. A movement is spoiled if its comment
// hides text. It never counts, but is listed for its own mistake if it has one.
type Line = blank | end | movement(Movement) | spoiled(Movement) | bad(Problem)

// Returns none unless the file ends with END. A writer that dies closes its file just as one that
// finishes does, so only the contents can show that it's whole. It's also none if the file has a
// NUL byte, which is how a stretch that nobody wrote reads.
pub fn parse(airline: Airline, contents: [u8]) -> Schedule? {
  claim (result is not none) == looks_whole(contents)
  claim if result is some(parsed) { parsed.airline == airline and is_read_from(parsed, contents) }

  if contents.has(0) { return none }

  lines = split_lines(contents).map(parse_line)
  last = try lines.find_last_where(line => line is not :blank)
  if lines[last] is not :end { return none }

  proof lines_agree(lines_of(contents), lines, last, airline)
  collect(airline, lines[..last])
}

// An export's byte order mark ends up on a later line if anything is put in front of it.
fn split_lines(contents: [u8]) -> List<[u8]> {
  claim result.size == lines_of(contents).size
  claim every at, line in lines_of(contents) { result[at] == line }

  contents.split('\n').map(line => line.strip_prefix("\u{feff}") else line)
}

fn collect(airline: Airline, lines: [Line]) -> Schedule {
  claim result.airline == airline

  claim result.movements.size + result.bad_lines.size == lines.count(line => line is not :blank)

  // Just the good lines are counted, and just the others that aren't blank are reported.
  claim every each: Movement {
    result.movements.has(each) == any at in 0..lines.size { is_counted(lines, at, airline, each) }
  }

  claim every number: Int {
    is_listed(result.bad_lines, number) == is_faulty(lines, number - 1, airline)
  }

  var movements = List<Movement>(), bad_lines = List<BadLine>(), seen = Set<(Flight, Direction)>()
  for at, line in lines {
    invariant every each in movements {
      each.flight.airline == airline and seen.has((each.flight, each.direction))
    }

    invariant every flight: Flight {
      every direction: Direction {
        if seen.has((flight, direction)) {
          any earlier in 0..at {
            lines[earlier] is :movement(each)
              and each.flight == flight
              and each.direction == direction
          }
        }
      }
    }

    invariant every earlier in 0..at {
      if lines[earlier] is :movement(each) and each.flight.airline == airline {
        seen.has((each.flight, each.direction))
      }
    }

    invariant every each: Movement {
      movements.has(each) == any earlier in 0..at { is_counted(lines, earlier, airline, each) }
    }

    invariant every number: Int {
      is_listed(bad_lines, number) == (number <= at and is_faulty(lines, number - 1, airline))
    }

    problem: Problem = match line {
      :blank => continue
      :end => :early_end
      :bad(found) => found
      :movement(each) | :spoiled(each) if each.flight.airline != airline => :other_airline
      :movement(each) | :spoiled(each) if seen.has((each.flight, each.direction)) => :repeated
      :spoiled(_) => :hidden_text
      :movement(each) => {
        seen.add((each.flight, each.direction))
        movements.push(each)
        continue
      }
    }

    bad_lines.push(BadLine { number: at + 1, problem })
  }

  Schedule { airline, movements, bad_lines }
}

fn parse_line(bytes: [u8]) -> Line {
  claim (result is :blank) == is_blank(bytes)
  claim (result is :end) == is_end(bytes)
  claim if result is :movement(each) { spells(bytes, each) }
  claim every each: Movement {
    if spells(bytes, each) { result == :movement(each) }
  }

  hash = bytes.find_or_end('#')
  entry = parse_entry(bytes[..hash])
  if not bytes[hash..].trim().has('\r') { return entry }

  // The comment hides text, so the line is bad. A mistake before the comment keeps its own reason.
  match entry {
    :blank => :bad(:hidden_text)
    :end => :bad(:early_end)  // It can't close the file, so it's only listed if a later END does.
    :movement(each) => :spoiled(each)
    else => entry
  }
}

// Reads what comes before a line's comment.
fn parse_entry(bytes: [u8]) -> Line {
  claim (result is :blank) == (bytes.trim().size == 0)
  claim (result is :end) == (bytes.trim() == "END".bytes)
  claim if result is :movement(each) { spells_entry(bytes, each) }
  claim every each: Movement {
    if spells_entry(bytes, each) { result == :movement(each) }
  }

  trimmed = bytes.trim()
  if trimmed.is_empty() { return :blank }
  if trimmed == "END" { return :end }

  text = trimmed.utf8() else return :bad(:not_utf8)
  [clock, code, designator] = text.words().list() else return :bad(:wrong_shape)
  minute = parse_time(clock) else return :bad(:bad_time)
  direction = Direction.all.first_where(each => each.code == code) else return :bad(:bad_direction)
  flight = Flight.parse(designator) else return :bad(:bad_flight)
  :movement(Movement { minute, flight, direction })
}

fn parse_time(text: Str) -> Minute? {
  claim if result is some(minute) { spells_time(text, minute) }
  claim every minute: Minute {
    if spells_time(text, minute) { result == minute }
  }

  if text.size != "HH:MM".size { return none }
  parsed = try time.TimeOfDay.parse(text)
  parsed.hour * 60 + parsed.minute
}
