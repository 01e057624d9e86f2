fn parsed(contents: [u8]) -> Schedule { parse("BA", contents) else panic("the file is complete") }

fn shown(schedule: Schedule) -> List<Text> { schedule.movements.map(each => "{each}") }

test "a file's movements are read, whatever its spacing and line ends" {
  schedule = parsed(
    "\u{feff}# Monday\r\n00:00 ARR BA1\r\n\r\n  23:59\tDEP   BA1 \r\nEND\r\n\r\n# Sent by Ann"
  )
  expect shown(schedule) == ["00:00 ARR BA1", "23:59 DEP BA1"] and schedule.bad_lines.is_empty()
}

test "a file with only END has no movements" { expect parsed("END").movements.is_empty() }

table Mistake | line: Str           | problem: Problem {
  short       | "07:05 ARR"         | :wrong_shape
  long        | "07:05 ARR BA2 LHR" | :wrong_shape
  commas      | "07:05,ARR,BA2"     | :wrong_shape
  midnight    | "24:00 ARR BA2"     | :bad_time
  minute_60   | "07:60 ARR BA2"     | :bad_time
  one_digit   | "7:05 ARR BA2"      | :bad_time
  seconds     | "07:05:00 ARR BA2"  | :bad_time
  direction   | "07:05 IN BA2"      | :bad_direction
  no_number   | "07:05 ARR BA"      | :bad_flight
  lufthansa   | "07:05 ARR LH2"     | :other_airline
  icao        | "07:05 ARR BAW2"    | :other_airline
  again       | "06:00 ARR BA1"     | :repeated
  retimed     | "09:00 ARR BA001"   | :repeated
  end         | "END"               | :early_end
  hidden      | "#\r07:05 ARR BA2"  | :hidden_text
  two_notes   | "# one\r# two"      | :hidden_text
  spoiled     | "07:05 ARR BA2#\rx" | :hidden_text
}

test "a bad line is reported by its number, and the others still count" {
  mistake = each(Mistake.all)
  schedule = parsed("# Monday\n06:00 ARR BA1\n\n{mistake.line}\n08:00 DEP BA3\nEND\n")
  expect schedule.bad_lines == [BadLine { number: 4, problem: mistake.problem }]
  expect shown(schedule) == ["06:00 ARR BA1", "08:00 DEP BA3"]
}

test "a bad line keeps its number and its reason, whatever its comment holds" {
  mistake = each(Mistake.all)
  comment = each("#", " # BA2", "# END", " # was\r07:05 ARR BA4")
  schedule = parsed("06:00 ARR BA1\n{mistake.line}{comment}\n08:00 DEP BA3\nEND\n")
  expect schedule.bad_lines == [BadLine { number: 2, problem: mistake.problem }]
  expect shown(schedule) == ["06:00 ARR BA1", "08:00 DEP BA3"]
}

test "a comment at the end of a line needn't be UTF-8" {
  schedule = parsed(concat(["06:00 ARR BA1 # caf", [0xe9], "\nEND#", [0xff]]))
  expect shown(schedule) == ["06:00 ARR BA1"] and schedule.bad_lines.is_empty()
}

test "a NUL byte holds a file up even in a comment" {
  expect parse("BA", concat(["06:00 ARR BA1 # A3", [0], "\nEND"])) is none
}

test "a flight that its comment spoils doesn't make a later line a repeat" {
  schedule = parsed("06:00 ARR BA1 # was\r05:00\n07:00 ARR BA1\nEND")
  expect schedule.bad_lines == [BadLine { number: 1, problem: :hidden_text }]
  expect shown(schedule) == ["07:00 ARR BA1"]
}

test "bytes that aren't UTF-8 spoil only their own line" {
  schedule = parsed(concat(["06:00 ARR BA", [0xff], "\n# caf", [0xe9], "\n08:00 DEP BA3\nEND"]))
  expect schedule.bad_lines == [BadLine { number: 1, problem: :not_utf8 }]
  expect shown(schedule) == ["08:00 DEP BA3"]
}

const whole_file = "# THE END\n06:00 ARR BA1\n07:00 DEP BA22\nEND"

test "a file that's cut short anywhere is refused" {
  expect parse("BA", whole_file.bytes[..each(0..whole_file.size)]) is none
}

test "a file with byte order marks that's cut short anywhere is refused" {
  marked = "\u{feff}{whole_file.replace("\n", "\n\u{feff}")}"
  expect parse("BA", marked.bytes[..each(0..marked.size)]) is none
}

test "a file that goes on after END is refused" {
  expect parse("BA", "{whole_file}\n08:00 DEP BA3\n") is none
}

test "damage to a file never loses a line silently" (position: u8, byte: u8) {
  var body = copy "06:00 ARR BA1\n07:00 DEP BA22\n23:59 ARR BA3A".bytes
  body[Int(position) % body.size] = byte
  contents = concat([body, "\nEND"])
  if byte == 0 {
    expect parse("BA", contents) is none
    return
  }

  schedule = parsed(contents)
  meant = body.split('\n').filter(line => line.trim().first() is some(first) and first != '#')
  expect schedule.movements.size + schedule.bad_lines.size == meant.size
}

// A line as an editor shows it, and what ends it.
type Row = flight | commented_flight | comment | spaces | end | commented_end

table LineEnd | text: Str {
  lf          | "\n"
  cr_lf       | "\r\n"
  cr          | "\r"
  lf_cr       | "\n\r"
  cr_cr_lf    | "\r\r\n"
}

test "each flight that an editor shows is counted or reported, whatever ends the lines" (
  rows: List<(Row, LineEnd)>,
) {
  var contents = "", flights = List<(Text, Int)>()
  for at, (row, line_end) in rows {
    flight = "07:00 ARR BA{at}"
    text = match row {
      :flight => flight
      :commented_flight => "{flight} # note"
      :comment => "# note"
      :spaces => " \t"
      :end => "END"
      :commented_end => "END # note"
    }

    if row is :flight | :commented_flight { flights.push((flight, contents.count("\n") + 1)) }
    contents.add("{text}{line_end.text}")
  }

  for schedule in [parse("BA", contents), parse("BA", "{contents}\nEND")].filter_map(each => each) {
    for (flight, number) in flights {
      expect shown(schedule).has(flight) or schedule.bad_lines.any(bad => bad.number == number)
    }
  }
}

// What may come before a comment, and pieces of what may be in one.
table Entry   | text: Str {
  nothing     | ""
  arrival     | "07:00 ARR BA1"
  departure   | " 08:00 DEP BA1\r"
  retimed     | "09:00 ARR BA01 "
  lufthansa   | "07:00 ARR LH1"
  midnight    | "24:00 ARR BA2"
  short       | "07:00 ARR "
  end         | "END"
  half_an_end | "EN"
}

type Piece = entry(Entry) | hash | byte(u8)

// These are the only bytes that mean something in a comment, and they have tests of their own.
const special_bytes = ascii_set("\u{0}\r\n")

fn comment_of(pieces: [Piece]) -> List<u8> {
  var comment: List<u8> = ['#']
  for piece in pieces {
    match piece {
      :entry(entry) => comment.extend(entry.text)
      :hash => comment.push('#')
      :byte(byte) => comment.push(byte)
    }
  }

  comment.filter(byte => not special_bytes.has(byte))
}

test "a file is read just as it would be without its comments" (
  rows: List<(Entry, List<Piece>?, Bool)>,
) {
  var plain = "", commented = List<u8>()
  for (entry, pieces, has_return) in rows {
    line_end = if has_return { "\r\n" } else { "\n" }
    plain.add("{entry.text}{line_end}")
    commented.extend(concat([entry.text, pieces.map(each => comment_of(each)) else [], line_end]))
  }

  expect parse("BA", commented) == parse("BA", plain)
  expect parsed(concat([commented, "END"])) == parsed("{plain}END")
}

test "a file is read just as it would be without a byte order mark at the start of any line" (
  rows: List<(Bool, Entry, List<Piece>?, LineEnd)>,
) {
  var plain = List<u8>(), marked = List<u8>()
  for (has_mark, entry, pieces, line_end) in rows {
    if has_mark and (plain.is_empty() or plain.ends_with("\n")) { marked.extend("\u{feff}") }
    line = concat([entry.text, pieces.map(each => comment_of(each)) else [], line_end.text])
    plain.extend(line)
    marked.extend(line)
  }

  expect parse("BA", marked) == parse("BA", plain)
  expect parsed(concat([marked, "\n\u{feff}END"])) == parsed(concat([plain, "\nEND"]))
}
