import ./flight { Flight }

fn busy_morning() -> Day {
  Day.new([
    Movement { minute: 480, flight: Flight { airline: "BA", number: 4 }, direction: :arrival },
    Movement { minute: 479, flight: Flight { airline: "LH", number: 3 }, direction: :departure },
    Movement { minute: 420, flight: Flight { airline: "LH", number: 2 }, direction: :arrival },
    Movement { minute: 420, flight: Flight { airline: "BA", number: 2 }, direction: :arrival },
    Movement { minute: 419, flight: Flight { airline: "BA", number: 1 }, direction: :departure },
  ])
}

test "a window holds its first and last minutes, and no others" {
  hour = Window { span: :hour, start: 420 }
  expect "{hour}" == "07:00-07:59"
  expect busy_morning().counts_in(hour) == Counts { arrivals: 2.0, departures: 1.0, total: 3.0 }

  quarter = Window { span: :quarter, start: 405 }
  expect "{quarter}" == "06:45-06:59"
  expect busy_morning().counts_in(quarter) == Counts { departures: 1.0, total: 1.0 }
}

test "a window's movements are in order of time, and then of flight" {
  hour = Window { span: :hour, start: 420 }
  flights = busy_morning().movements_in(hour, :total).map(each => "{each.flight}")
  expect flights == ["BA2", "LH2", "LH3"]
}

test "an empty day has empty windows" (window: Window) {
  expect Day.new([]).counts_in(window) == Counts {}
}
