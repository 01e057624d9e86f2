// The limits that the coordinators set.
import ./counts { Measure }
import ./day { Span }

// The most that one window may hold. It's written as ARRIVALS/DEPARTURES/TOTAL, as in 44/46/88.
pub data Capacity { arrivals: Size, departures: Size, total: Size }

pub Capacity is Shown, FromText {
  misfit = "must be three whole numbers, such as 44/46/88"

  fn text(self) -> Text { "{@arrivals}/{@departures}/{@total}" }

  fn read(text: Str) -> Capacity? {
    [arrivals, departures, total] = text.split('/').list() else return none
    Capacity {
      arrivals: try read_limit(arrivals),
      departures: try read_limit(departures),
      total: try read_limit(total),
    }
  }
}

fn read_limit(digits: Str) -> Size? { Size.of(try digits.parse_digits(10)) }

pub data Limits { hour: Capacity, quarter: Capacity }

pub fn Limits.get(self, span: Span, measure: Measure) -> Size {
  capacity = match span {
    :hour => @hour
    :quarter => @quarter
  }

  match measure {
    :arrivals => capacity.arrivals
    :departures => capacity.departures
    :total => capacity.total
  }
}
