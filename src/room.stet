// Where there's room for another movement, as a day is filled one movement at a time.
import ./counts { Measure, counts_toward }
import ./day { Span }
import ./limits { Limits }
import ./movement { Direction, Minute, minutes_per_day }

// There's a gauge for each of the six limits.
pub type Room { gauges: List<Gauge> }

pub fn Room.new(limits: Limits) -> Room {
  var gauges = List<Gauge>()
  for span in Span.all {
    for measure in Measure.all {
      gauges.push(Gauge.new(span, measure, limits.get(span, measure)))
    }
  }

  Room { gauges }
}

// Whether one more movement at this minute would put no window over a limit.
pub fn Room.is_free(self, minute: Minute, direction: Direction) -> Bool {
  not @gauges.any(gauge => gauge.is_full[minute] and counts_toward(direction, gauge.measure))
}

pub fn Room.place(edit self, minute: Minute, direction: Direction) {
  for edit gauge in @gauges {
    if counts_toward(direction, gauge.measure) { gauge.add(minute) }
  }
}

// How much of one limit each window has used, by the window's first minute. `is_full` marks every
// minute of each window that has used it all, so that a search needn't go through the windows.
type Gauge { span: Span, measure: Measure, limit: Size, used: List<Int>, is_full: List<Bool> }

fn Gauge.new(span: Span, measure: Measure, limit: Size) -> Gauge {
  used = List.filled(minutes_per_day - span.minutes + 1, 0)
  Gauge { span, measure, limit, used, is_full: List.filled(minutes_per_day, limit == 0) }
}

fn Gauge.add(edit self, minute: Minute) {
  length = @span.minutes
  for start in max(minute - length + 1, 0)..min(minute + 1, @used.size) {
    @used[start] += 1
    if @used[start] == @limit {
      for inside in start..start + length { @is_full[inside] = true }
    }
  }
}
