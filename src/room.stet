// Where there's room for another movement, as a day is filled one movement at a time.
import ./counts { Measure, counts_toward }
import ./day { Span, Window, is_held, is_measured }
import ./limits { Limits, limit_on }
import ./movement { Minute, Movement, minutes_per_day }

// Whether a movement, added to those that are placed, puts none of its windows over a limit.
pub spec fn fits(movement: Movement, placed: [Movement], limits: Limits) -> Bool {
  every window: Window {
    every measure: Measure {
      if is_held(movement, window, measure) {
        load(placed, window, measure) < limit_on(limits, window.span, measure)
      }
    }
  }
}

pub spec fn load(movements: [Movement], window: Window, measure: Measure) -> Int {
  movements.count(each => is_held(each, window, measure))
}

pub spec fn retimed(movement: Movement, minute: Minute) -> Movement {
  Movement { ..movement, minute }
}

// There's a gauge for each of the six limits.
pub type Room {
  gauges: List<Gauge>,
  pub readonly limits: ProofOnly<Limits>,
  pub readonly placed: ProofOnly<List<Movement>>,
}
  claim every gauge in @gauges {
    gauge.limit == limit_on(@limits, gauge.span, gauge.measure) and gauge.has_counted(@placed)
  }
  claim every span: Span {
    every measure: Measure {
      any gauge in @gauges { gauge.span == span and gauge.measure == measure }
    }
  }

pub fn Room.new(limits: Limits) -> Room {
  claim result.limits == limits and result.placed.size == 0

  var gauges = List<Gauge>()
  for span in Span.all {
    for measure in Measure.all {
      gauges.push(Gauge.new(span, measure, limits.get(span, measure)))
    }
  }

  Room { gauges, limits: proof_only(limits), placed: proof_only([]) }
}

// Whether the movement would put no window over a limit, if it were at this minute.
pub fn Room.is_free(self, movement: Movement, minute: Minute) -> Bool {
  claim result == fits(retimed(movement, minute), @placed, @limits)

  spec moved = retimed(movement, minute)
  prove every gauge in @gauges {
    if gauge.is_full[minute] and is_measured(moved, gauge.measure) {
      not fits(moved, @placed, @limits)
    }
  } by {
    full_gauge_refuses(gauge, moved, @placed, @limits)
  }

  not @gauges.any(
    gauge => gauge.is_full[minute] and counts_toward(movement.direction, gauge.measure)
  )
}

pub fn Room.place(edit self, movement: Movement, minute: Minute) {
  claim @limits == old @limits and @placed == old @placed + [retimed(movement, minute)]

  for edit gauge in @gauges {
    if counts_toward(movement.direction, gauge.measure) { gauge.add(minute) }
  }

  @placed = proof_only(@placed + [retimed(movement, minute)])
}

// How much of one limit each window has used, by the window's first minute. `is_full` marks every
// minute of each window that has used it all, so that a search needn't go through the windows.
type Gauge { span: Span, measure: Measure, limit: Size, used: List<Int>, is_full: List<Bool> }
  claim @used.size == minutes_per_day - @span.minutes + 1 and @is_full.size == minutes_per_day
  claim marks_full_windows(@is_full, @used, @span.minutes, @limit)

spec fn marks_full_windows(is_full: [Bool], used: [Int], length: Int, limit: Int) -> Bool {
  every minute in 0..is_full.size {
    is_full[minute]
      == any start in 0..used.size { start <= minute < start + length and used[start] >= limit }
  }
}

spec fn Gauge.has_counted(self, placed: [Movement]) -> Bool {
  every window: Window {
    if window.span == @span { @used.get(window.start) == load(placed, window, @measure) }
  }
}

fn Gauge.new(span: Span, measure: Measure, limit: Size) -> Gauge {
  claim result.span == span and result.measure == measure and result.limit == limit
  claim result.has_counted([])

  used = List.filled(minutes_per_day - span.minutes + 1, 0)
  Gauge { span, measure, limit, used, is_full: List.filled(minutes_per_day, limit == 0) }
}

fn Gauge.add(edit self, minute: Minute) {
  claim @span == old @span and @measure == old @measure and @limit == old @limit
  claim every start in 0..@used.size {
    @used[start] == (old @used)[start] + Int(start <= minute < start + @span.minutes)
  }

  length = @span.minutes
  for start in max(minute - length + 1, 0)..min(minute + 1, @used.size) {
    @used[start] += 1
    if @used[start] == @limit {
      for inside in start..start + length { @is_full[inside] = true }
    }
  }
}

proof fn full_gauge_refuses(gauge: Gauge, movement: Movement, placed: [Movement], limits: Limits) {
  require gauge.limit == limit_on(limits, gauge.span, gauge.measure), gauge.has_counted(placed)
  require gauge.is_full[movement.minute], is_measured(movement, gauge.measure)
  claim not fits(movement, placed, limits)

  prove every start in 0..gauge.used.size {
    if start <= movement.minute < start + gauge.span.minutes and gauge.used[start] >= gauge.limit {
      not fits(movement, placed, limits)
    }
  } by {
    spec window = Window { span: gauge.span, start }
    prove is_held(movement, window, gauge.measure)
    prove load(placed, window, gauge.measure) >= gauge.limit
  }
}
