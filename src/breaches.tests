import ./flight { Flight }
import ./limits { Capacity }
import ./movement { Direction, Minute }

const roomy = Capacity { arrivals: 99, departures: 99, total: 99 }

fn ba(number: Size) -> Flight { Flight { airline: "BA", number } }

fn arrivals_at(minutes: [Minute]) -> Day {
  Day.new(minutes.map(minute => Movement { minute, flight: ba(minute), direction: :arrival }))
}

fn describe(breach: Breach) -> Text {
  flights = breach.beyond.map(each => "{each.flight}").join(" ")
  "{breach.window} {breach.measure.name} {breach.count()}>{breach.limit} {flights}"
}

test "a window that's exactly at its limit isn't reported" {
  two = Capacity { arrivals: 2, departures: 0, total: 2 }
  expect find(arrivals_at([420, 420, 480, 480]), Limits { hour: two, quarter: two }).is_empty()
}

test "an hour is over its limit, though no clock hour is" {
  limits = Limits { hour: Capacity { ..roomy, arrivals: 2 }, quarter: roomy }
  expect find(arrivals_at([450, 490, 508]), limits).map(describe)
    == ["07:29-08:28 arrivals 3>2 BA508", "07:30-08:29 arrivals 3>2 BA508"]
}

test "a quarter is over its own limit, though its hour has room" {
  limits = Limits { hour: roomy, quarter: Capacity { ..roomy, total: 1 } }
  expect find(arrivals_at([434, 420, 425]), limits)
    .map(describe)
    .has("07:00-07:14 total 3>1 BA425 BA434")
}

test "the first and last minutes of the day are checked, and don't share a window" {
  one = Capacity { ..roomy, arrivals: 1 }
  limits = Limits { hour: one, quarter: one }
  expect find(arrivals_at([0, 1439]), limits).is_empty()
  expect find(arrivals_at([0, 1, 1438, 1439]), limits).map(describe) == [
    "00:00-00:59 arrivals 2>1 BA1",
    "23:00-23:59 arrivals 2>1 BA1439",
    "00:00-00:14 arrivals 2>1 BA1",
    "23:45-23:59 arrivals 2>1 BA1439",
  ]
}

// The ranges are small, so that flights tie and windows fill up.
type SmallLimit = Int where 0 <= it <= 4
type Offset = Int where 0 <= it < 80
type FlightNumber = Int where 1 <= it <= 12
data Sample { offset: Offset, number: FlightNumber, direction: Direction }

// Works the answer out as SPEC.md words it, by going through every movement for every window.
fn slow_answer(movements: [Movement], limits: [SmallLimit; 6]) -> List<Text> {
  rows = movements.map(each => (Int(each.minute), each.flight, each.direction.name)).sorted()
  var lines = List<Text>()
  for which, length in [60, 15] {
    for start in 0..=1440 - length {
      inside = rows.filter(row => start <= row.0 and row.0 - start < length)
      for column, prefix in ["arrival", "departure", ""] {
        counted = inside.filter(row => row.2.starts_with(prefix))
        limit = limits[which * 3 + column]
        if counted.size > limit {
          lines.push("{length} {start} {column} {limit} {counted[limit..]}")
        }
      }
    }
  }

  lines
}

test "matches a slow model" (samples: List<Sample>, limits: [SmallLimit; 6], part_of_day: u8) {
  base = [0, 400, 1360][Int(part_of_day) % 3]
  movements = samples.map(each => {
    Movement { minute: base + each.offset, flight: ba(each.number), direction: each.direction }
  })

  hour = Capacity { arrivals: limits[0], departures: limits[1], total: limits[2] }
  quarter = Capacity { arrivals: limits[3], departures: limits[4], total: limits[5] }
  lines = find(Day.new(movements), Limits { hour, quarter }).map(breach => {
    rows = breach.beyond.map(each => (Int(each.minute), each.flight, each.direction.name))
    "{breach.window.span.minutes} {breach.window.start} {Int(breach.measure)} {breach.limit} {rows}"
  })

  expect lines == slow_answer(movements, limits)
}
