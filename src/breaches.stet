// Checks every rolling window of a day against the limits.
import ./counts { Measure }
import ./day { Day, Span, Window, held_by, is_in_time_order }
import ./limits { Limits, limit_on }
import ./movement { Movement, minutes_per_day }

// One limit that one window is over. The window's earliest movements use up the limit, and `beyond`
// has the rest.
pub data Breach { window: Window, measure: Measure, limit: Size, beyond: List<Movement> }

pub fn Breach.count(self) -> Int { @limit + @beyond.size }

// Returns the hours' breaches and then the quarters', each in order of time. A window that began
// before midnight or ran past it would hold only part of what the day's first or last one does, so
// those aren't needed.
pub fn find(day: Day, limits: Limits) -> List<Breach> {
  claim are_breaches_of(result, day.movements, limits)

  find_in_span(day, limits, :hour) + find_in_span(day, limits, :quarter)
}

fn find_in_span(day: Day, limits: Limits, span: Span) -> List<Breach> {
  claim is_in_order(result) and every breach in result { breach.window.span == span }
  claim every breach in result { is_exact(breach, day.movements, limits) }
  claim every window: Window {
    every measure: Measure {
      if window.span == span and is_over(day.movements, limits, window, measure) {
        is_reported(result, window, measure)
      }
    }
  }

  var found = List<Breach>()
  for start in 0..minutes_per_day - span.minutes + 1 {
    invariant is_in_order(found)
      and every breach in found { breach.window.span == span and breach.window.start < start }
    invariant every window: Window {
      every measure: Measure {
        if window.span == span
            and window.start < start
            and is_over(day.movements, limits, window, measure) {
          is_reported(found, window, measure)
        }
      }
    }

    found.append(find_in_window(day, limits, Window { span, start }))
  }

  found
}

fn find_in_window(day: Day, limits: Limits, window: Window) -> List<Breach> {
  claim is_in_order(result) and every breach in result { breach.window == window }
  claim every breach in result { is_exact(breach, day.movements, limits) }
  claim every measure: Measure {
    if is_over(day.movements, limits, window, measure) { is_reported(result, window, measure) }
  }

  counts = day.counts_in(window)
  var found = List<Breach>()
  for measure in Measure.all {
    limit = limits.get(window.span, measure)
    if counts.get(measure) > F64(limit) {
      beyond = day.movements_in(window, measure)[limit..]
      found.push(Breach { window, measure, limit, beyond })
    }
  }

  found
}

// Whether these are just the limits that the movements are over, each with its exact flights.
pub spec fn are_breaches_of(found: [Breach], movements: [Movement], limits: Limits) -> Bool {
  is_in_order(found)
    and (every breach in found { is_exact(breach, movements, limits) })
    and every window: Window {
      every measure: Measure {
        is_reported(found, window, measure) == is_over(movements, limits, window, measure)
      }
    }
}

// The order is strict, so no breach comes twice.
pub spec fn is_in_order(breaches: [Breach]) -> Bool {
  every later in 0..breaches.size {
    every earlier in 0..later { comes_before(breaches[earlier], breaches[later]) }
  }
}

spec fn comes_before(a: Breach, b: Breach) -> Bool {
  if a.window.span != b.window.span { return a.window.span is :hour }
  if a.window.start != b.window.start { return a.window.start < b.window.start }
  Int(a.measure) < Int(b.measure)
}

spec fn is_over(movements: [Movement], limits: Limits, window: Window, measure: Measure) -> Bool {
  held_by(movements, window, measure).size > limit_on(limits, window.span, measure)
}

spec fn is_reported(breaches: [Breach], window: Window, measure: Measure) -> Bool {
  any breach in breaches { breach.window == window and breach.measure == measure }
}

spec fn is_exact(breach: Breach, movements: [Movement], limits: Limits) -> Bool {
  held = held_by(movements, breach.window, breach.measure)
  breach.limit == limit_on(limits, breach.window.span, breach.measure)
    and held.size > breach.limit
    and breach.beyond == held[breach.limit..]
}

pub proof fn flights_are_in_time_order(day: Day, limits: Limits) {
  claim every breach in find(day, limits) { is_in_time_order(breach.beyond) }
}
