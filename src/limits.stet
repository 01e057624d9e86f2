// The limits that the coordinators set.
import ./counts { Measure }
import ./day { Span }

// The most that one window may hold. It's written as ARRIVALS/DEPARTURES/TOTAL, as in 44/46/88.
pub data Capacity { arrivals: Size, departures: Size, total: Size }

pub Capacity is Shown, FromText {
  misfit = "must be three whole numbers, such as 44/46/88"

  fn text(self) -> Text { "{@arrivals}/{@departures}/{@total}" }

  fn read(text: Str) -> Capacity? {
    claim every capacity: Capacity { (result == capacity) == spells_capacity(text, capacity) }

    [arrivals, departures, total] = text.split('/').list() else return none
    Capacity {
      arrivals: try read_limit(arrivals),
      departures: try read_limit(departures),
      total: try read_limit(total),
    }
  }
}

spec fn spells_capacity(text: [u8], capacity: Capacity) -> Bool {
  parts = text.parts('/')
  parts.size == 3
    and parts[0].parse_digits(10) == capacity.arrivals
    and parts[1].parse_digits(10) == capacity.departures
    and parts[2].parse_digits(10) == capacity.total
}

fn read_limit(digits: Str) -> Size? { Size.of(try digits.parse_digits(10)) }

pub data Limits { hour: Capacity, quarter: Capacity }

pub fn Limits.get(self, span: Span, measure: Measure) -> Size {
  claim result == limit_on(self, span, measure)

  capacity = match span {
    :hour => @hour
    :quarter => @quarter
  }

  match measure {
    :arrivals => capacity.arrivals
    :departures => capacity.departures
    :total => capacity.total
  }
}

// The limit that applies, stated plainly for the claims.
pub spec fn limit_on(limits: Limits, span: Span, measure: Measure) -> Int {
  match (span, measure) {
    (:hour, :arrivals) => limits.hour.arrivals
    (:hour, :departures) => limits.hour.departures
    (:hour, :total) => limits.hour.total
    (:quarter, :arrivals) => limits.quarter.arrivals
    (:quarter, :departures) => limits.quarter.departures
    (:quarter, :total) => limits.quarter.total
  }
}
