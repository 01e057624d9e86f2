// The three things that a limit can be on, and a vector with a count of each.
import ./movement { Direction }

pub type Measure = arrivals | departures | total

pub table counts_toward(direction: Direction, measure: Measure) -> Bool {
  :arrival   | :arrivals   => true
  :departure | :departures => true
  _          | :total      => true
  _          | _           => false
}

// A vector's fields have to be floats. These only ever hold whole numbers far below 2^53, which
// add and subtract exactly.
pub data Counts { arrivals: F64 = 0.0, departures: F64 = 0.0, total: F64 = 0.0 }
pub Counts is vector

pub fn Counts.of_one(direction: Direction) -> Counts {
  match direction {
    :arrival => Counts { arrivals: 1.0, total: 1.0 }
    :departure => Counts { departures: 1.0, total: 1.0 }
  }
}

pub fn Counts.get(self, measure: Measure) -> F64 {
  match measure {
    :arrivals => @arrivals
    :departures => @departures
    :total => @total
  }
}
