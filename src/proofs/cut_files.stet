// Why a file that's cut short can't lose flights and still end with END.
part of schedule

proof fn cut_keeps_good_lines(airline: Airline, contents: [u8], size: Int) {
  require 0 <= size <= contents.size

  spec whole = lines_of(contents)
  spec part = lines_of(contents[..size])
  claim if ends_with_end(contents[..size])
      and every at in 0..whole.size { not is_bad(whole, at, airline) } {
    every each: Movement {
      (any at in 0..part.size { is_good(part, at, airline, each) })
        == (any at in 0..whole.size { is_good(whole, at, airline, each) })
    }
  }

  if not ends_with_end(contents[..size]) or any at in 0..whole.size { is_bad(whole, at, airline) } {
    return
  }

  // What's left has the whole file's first lines. Its last is END or blank, so the cut wasn't
  // inside a byte order mark.
  last = range_list(0, part.size).find_where(at => is_last_end(part, at)) else return
  cut_lines(contents, size)
  cut_outside_mark(contents[..size].parts('\n')[part.size - 1], contents.parts('\n')[part.size - 1])
  prove is_cut_of(part, whole)
  cut_after_end(part, whole, last, airline)
}

// Whether `part` has the first lines of `whole`, the last of them perhaps cut short.
spec fn is_cut_of(part: [List<u8>], whole: [List<u8>]) -> Bool {
  0 < part.size <= whole.size
    and (every at in 0..part.size - 1 { part[at] == whole[at] })
    and part[part.size - 1].is_prefix_of(whole[part.size - 1])
}

proof fn cut_lines(bytes: [u8], size: Int) {
  require 0 <= size <= bytes.size
  decreases size
  claim is_cut_of(bytes[..size].parts('\n'), bytes.parts('\n'))

  end = bytes.find_or_end('\n')
  if end < size { cut_lines(bytes[end + 1..], size - end - 1) }
}

proof fn cut_outside_mark(part: [u8], whole: [u8]) {
  require part.is_prefix_of(whole), is_blank(without_mark(part)) or is_end(without_mark(part))
  claim without_mark(part).is_prefix_of(without_mark(whole))
}

proof fn cut_after_end(part: [List<u8>], whole: [List<u8>], last: Int, airline: Airline) {
  require is_cut_of(part, whole), is_last_end(part, last)
  require every at in 0..whole.size { not is_bad(whole, at, airline) }
  claim every each: Movement {
    every at: Int {
      is_good(part, at, airline, each) == is_good(whole, at, airline, each)
    }
  }

  // The entry that was cut to END begins with E, and a movement begins with a digit. It isn't a bad
  // line either, so it's the whole file's closing END.
  cut_keeps_first_letter(entry_of(part[last]), entry_of(whole[last]))
  prove every each: Movement {
    if spells(whole[last], each) { '0' <= entry_of(whole[last]).trim()[0] <= '9' }
  }
}

proof fn cut_keeps_first_letter(part: [u8], whole: [u8]) {
  require part.is_prefix_of(whole), part.trim().size > 0
  claim whole.trim().size > 0 and whole.trim()[0] == part.trim()[0]
}
