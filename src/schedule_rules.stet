// What a schedule file's bytes mean, stated plainly for the claims. None of this runs.
part of schedule

pub spec fn looks_whole(contents: [u8]) -> Bool { ends_with_end(contents) and not contents.has(0) }

pub spec fn ends_with_end(contents: [u8]) -> Bool {
  lines = lines_of(contents)
  any at in 0..lines.size { is_last_end(lines, at) }
}

// Whether a schedule counts just a file's good lines, and lists just its bad ones by their numbers.
pub spec fn is_read_from(schedule: Schedule, contents: [u8]) -> Bool {
  lines = lines_of(contents)
  (every each: Movement {
    schedule.movements.has(each)
      == any at in 0..lines.size { is_good(lines, at, schedule.airline, each) }
  })
    and every number: Int {
      is_listed(schedule.bad_lines, number) == is_bad(lines, number - 1, schedule.airline)
    }
}

// A file's lines, each without the byte order mark that it may begin with. The one at index 0 is
// line 1.
pub spec fn lines_of(contents: [u8]) -> List<List<u8>> {
  contents.parts('\n').map(line => without_mark(line))
}

spec fn without_mark(line: [u8]) -> List<u8> {
  if line.starts_with([0xef, 0xbb, 0xbf]) { line[3..] } else { line }
}

// A line's comment runs from its first # to its end, and its entry is what comes before that.
spec fn entry_of(line: [u8]) -> [u8] { line[..line.find('#') else line.size] }

spec fn hides_text(line: [u8]) -> Bool { goes_on_after_return(line[entry_of(line).size..]) }

// The only lines that may be passed over are those with just spaces, and perhaps a comment that
// hides nothing.
spec fn is_blank(line: [u8]) -> Bool { entry_of(line).trim().size == 0 and not hides_text(line) }

// Whether anything but white space follows a carriage return, where an editor starts a new line.
spec fn goes_on_after_return(text: [u8]) -> Bool {
  any at in 0..text.size {
    text[at] == '\r' and any later in at + 1..text.size { not text[later].is_space() }
  }
}

spec fn is_end(line: [u8]) -> Bool {
  entry_of(line).trim() == "END".bytes and not hides_text(line)
}

spec fn is_last_end(lines: [List<u8>], at: Int) -> Bool {
  0 <= at < lines.size
    and is_end(lines[at])
    and every later in at + 1..lines.size { is_blank(lines[later]) }
}

// Whether a line is one of the airline's movements, and no earlier line has its flight and
// direction.
spec fn is_good(lines: [List<u8>], at: Int, airline: Airline, movement: Movement) -> Bool {
  0 <= at < lines.size
    and spells(lines[at], movement)
    and movement.flight.airline == airline
    and every earlier in 0..at {
      every other: Movement {
        not (spells(lines[earlier], other) and is_repeat(other, movement))
      }
    }
}

// Every line is blank, good, bad or the closing END.
spec fn is_bad(lines: [List<u8>], at: Int, airline: Airline) -> Bool {
  0 <= at < lines.size
    and not is_blank(lines[at])
    and not is_last_end(lines, at)
    and every each: Movement { not is_good(lines, at, airline, each) }
}

spec fn is_listed(bad_lines: [BadLine], number: Int) -> Bool {
  any bad in bad_lines { bad.number == number }
}

pub spec fn spells(line: [u8], movement: Movement) -> Bool {
  spells_entry(entry_of(line), movement) and not hides_text(line)
}

// Whether an entry is UTF-8, and has the movement's time, direction and flight, and nothing else.
spec fn spells_entry(entry: [u8], movement: Movement) -> Bool {
  words = entry.trim().word_list()
  code = if movement.direction is :arrival { "ARR" } else { "DEP" }
  is_utf8(entry.trim())
    and words.size == 3
    and spells_time(words[0], movement.minute)
    and words[1] == code.bytes
    and spells_flight(words[2], movement.flight)
}

// These two are `is_good` and `is_bad`, for the parsed lines that come before END.
spec fn is_counted(lines: [Line], at: Int, airline: Airline, movement: Movement) -> Bool {
  0 <= at < lines.size
    and lines[at] == :movement(movement)
    and movement.flight.airline == airline
    and every earlier in 0..at {
      not (lines[earlier] is :movement(other) and is_repeat(other, movement))
    }
}

spec fn is_faulty(lines: [Line], at: Int, airline: Airline) -> Bool {
  0 <= at < lines.size
    and lines[at] is not :blank
    and not (lines[at] is :movement(each) and is_counted(lines, at, airline, each))
}

proof fn lines_agree(raw: [List<u8>], lines: [Line], last: Int, airline: Airline) {
  require raw.size == lines.size, is_last_end(raw, last)
  require every at, line in raw {
    (lines[at] is :blank) == is_blank(line) and (lines[at] is :end) == is_end(line)
  }

  require every at, line in raw {
    every each: Movement { (lines[at] == :movement(each)) == spells(line, each) }
  }

  claim every at: Int {
    every each: Movement {
      is_counted(lines[..last], at, airline, each) == is_good(raw, at, airline, each)
    }
  }

  claim every at: Int {
    is_faulty(lines[..last], at, airline) == is_bad(raw, at, airline)
  }
}

// The harm that must never happen: an upload that died is taken for a whole schedule. Whichever
// bytes of a file with no bad lines were written, it's refused, or else has all of its movements.
pub proof fn a_partial_file_loses_no_flights(airline: Airline, contents: [u8], written: [u8]) {
  // It may be cut short, and a byte that nobody wrote reads as zero.
  require written.size <= contents.size
  require every at, byte in written { byte == contents[at] or byte == 0 }
  claim if parse(airline, contents) returns some(whole) {
    if whole.bad_lines.is_empty() and parse(airline, written) returns some(part) {
      every each: Movement { part.movements.has(each) == whole.movements.has(each) }
    }
  }

  if not written.has(0) { cut_keeps_good_lines(airline, contents, written.size) }
}
