// The harms that a comment must never do. The claims find a line's comment for themselves, so that
// they don't share a slip in `entry_of`.
part of schedule

// Each movement that counts is spelled out at the start of a line, before any # in it.
pub proof fn a_flight_in_a_comment_never_counts(airline: Airline, contents: [u8]) {
  claim if parse(airline, contents) returns some(parsed) {
    every each in parsed.movements {
      any line in lines_of(contents) {
        any size in 0..=line.size {
          not line[..size].has('#') and spells_entry(line[..size], each)
        }
      }
    }
  }
}

// If a line would be bad without its comment, it's listed under its own number with it.
pub proof fn a_comment_hides_no_mistake(airline: Airline, contents: [u8], at: Int, hash: Int) {
  spec lines = lines_of(contents)

  require 0 <= at < lines.size, 0 <= hash < lines[at].size
  require lines[at][hash] == '#', not lines[at][..hash].has('#')

  spec uncommented = lines[..at] + [lines[at][..hash]] + lines[at + 1..]
  claim if is_bad(uncommented, at, airline) and parse(airline, contents) returns some(parsed) {
    is_listed(parsed.bad_lines, at + 1)
  }
}
