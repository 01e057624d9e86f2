// A day's movements in time order, and what any window of that day holds.
import ./counts { Counts, Measure, counts_toward }
import ./movement { Minute, Movement, clock_time, minutes_per_day }

pub table Span | minutes: Int {
  hour         | 60
  quarter      | 15
}

// A window holds its first minute and its last, so the hour from 07:00 ends with 07:59.
pub data Window { span: Span, start: Minute } where start + span.minutes <= minutes_per_day

pub Window is Shown {
  fn text(self) -> Text {
    "{clock_time(@start)}-{clock_time(@start + @span.minutes - 1)}"
  }
}

// The movements that a window has to count, stated plainly for the claims.
pub spec fn held_by(movements: [Movement], window: Window, measure: Measure) -> [Movement] {
  movements.filter(each => is_held(each, window, measure))
}

pub spec fn is_held(movement: Movement, window: Window, measure: Measure) -> Bool {
  length = match window.span {
    :hour => 60
    :quarter => 15
  }

  window.start <= movement.minute < window.start + length and is_measured(movement, measure)
}

pub spec fn is_measured(movement: Movement, measure: Measure) -> Bool {
  match measure {
    :arrivals => movement.direction is :arrival
    :departures => movement.direction is :departure
    :total => true
  }
}

pub spec fn is_in_time_order(movements: [Movement]) -> Bool {
  every later in 0..movements.size {
    every earlier in 0..later { movements[earlier].minute <= movements[later].minute }
  }
}

// By time, then by flight, and then with an arrival before a departure.
pub spec fn is_in_report_order(movements: [Movement]) -> Bool {
  every later in 0..movements.size {
    every earlier in 0..later { may_precede(movements[earlier], movements[later]) }
  }
}

spec fn may_precede(a: Movement, b: Movement) -> Bool {
  if a.minute != b.minute { return a.minute < b.minute }
  if a.flight.airline != b.flight.airline { return a.flight.airline < b.flight.airline }
  if a.flight.number != b.flight.number { return a.flight.number < b.flight.number }
  if a.flight.suffix != b.flight.suffix { return a.flight.suffix < b.flight.suffix }
  a.direction is :arrival or b.direction is :departure
}

spec fn is_tally_of(tally: Counts, movements: [Movement]) -> Bool {
  every measure: Measure {
    tally.get(measure) == F64(movements.count(each => is_measured(each, measure)))
  }
}

// `running[i]` counts the first i movements, so a window's counts take one subtraction.
pub type Day { pub readonly movements: List<Movement>, running: List<Counts> }
  claim is_in_time_order(@movements)
  claim @running.size == @movements.size + 1
  claim every i in 0..@running.size { is_tally_of(@running[i], @movements[..i]) }

pub fn Day.new(unsorted: [Movement]) -> Day {
  claim is_permutation(result.movements, unsorted)
  claim is_in_report_order(result.movements)

  // The flight settles a tie, so that the order doesn't depend on which file landed first.
  movements = unsorted.sorted_by(each => (each.minute, each.flight, Int(each.direction)))
  var running: List<Counts> = [Counts {}]
  for at, each in movements {
    // Each tally so far is exact, though it's kept in floats.
    invariant every i in 0..running.size { is_tally_of(running[i], movements[..i]) }

    proof tally_grows(running[at], movements, at)
    running.push(running[at] + Counts.of_one(each.direction))
  }

  Day { movements, running }
}

pub fn Day.counts_in(self, window: Window) -> Counts {
  claim every measure: Measure {
    result.get(measure) == F64(held_by(@movements, window, measure).size)
  }

  (first, end) = @positions_of(window)
  counts = @running[end] - @running[first]
  proof tallies_subtract(@running[first], @running[end], @movements, first, end)
  prove every measure: Measure {
    counts.get(measure) == F64(held_by(@movements, window, measure).size)
  } by {
    run_is_held(@movements, window, measure, first, end)
  }

  counts
}

pub fn Day.movements_in(self, window: Window, measure: Measure) -> List<Movement> {
  claim result == held_by(@movements, window, measure)

  (first, end) = @positions_of(window)
  proof run_is_held(@movements, window, measure, first, end)
  @movements[first..end].filter(each => counts_toward(each.direction, measure))
}

// Returns the position of the window's first movement, and the one after its last.
fn Day.positions_of(self, window: Window) -> (Int, Int) {
  claim is_run_of(@movements, window, result.0, result.1)

  first = @movements.partition_point(each => each.minute < window.start)
  end = @movements.partition_point(each => each.minute < window.start + window.span.minutes)
  (first, end)
}

// Whether the window holds just the movements in first..end.
spec fn is_run_of(movements: [Movement], window: Window, first: Int, end: Int) -> Bool {
  0 <= first <= end <= movements.size
    and every i, each in movements { (first <= i < end) == is_held(each, window, :total) }
}

proof fn run_is_held(
  movements: [Movement],
  window: Window,
  measure: Measure,
  first: Int,
  end: Int,
) {
  require is_run_of(movements, window, first, end)
  claim held_by(movements, window, measure)
    == movements[first..end].filter(each => is_measured(each, measure))

  filter_none(movements[..first], each => is_held(each, window, measure))
  filter_none(movements[end..], each => is_held(each, window, measure))
  filter_same(
    movements[first..end],
    each => is_held(each, window, measure),
    each => is_measured(each, measure),
  )
}

proof fn tally_grows(tally: Counts, movements: [Movement], at: Int) {
  require 0 <= at < movements.size <= 1 << 48, is_tally_of(tally, movements[..at])
  claim is_tally_of(tally + Counts.of_one(movements[at].direction), movements[..at + 1])

  prove every measure: Measure {
    (tally + Counts.of_one(movements[at].direction)).get(measure)
      == F64(movements[..at + 1].count(each => is_measured(each, measure)))
  } by {
    spec before = movements[..at].count(each => is_measured(each, measure))
    spec added = Int(is_measured(movements[at], measure))
    floats_are_exact(before, added)
  }
}

proof fn tallies_subtract(
  shorter: Counts,
  longer: Counts,
  movements: [Movement],
  first: Int,
  end: Int,
) {
  require 0 <= first <= end <= movements.size <= 1 << 48
  require is_tally_of(shorter, movements[..first]), is_tally_of(longer, movements[..end])
  claim is_tally_of(longer - shorter, movements[first..end])

  prove every measure: Measure {
    (longer - shorter).get(measure)
      == F64(movements[first..end].count(each => is_measured(each, measure)))
  } by {
    spec before = movements[..first].count(each => is_measured(each, measure))
    spec added = movements[first..end].count(each => is_measured(each, measure))
    floats_are_exact(before, added)
  }
}

proof fn floats_are_exact(a: Int, b: Int) {
  require 0 <= a <= 1 << 48, 0 <= b <= 1 << 48
  claim F64(a) + F64(b) == F64(a + b) and F64(a + b) - F64(a) == F64(b)
}
