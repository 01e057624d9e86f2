import ./flight { Flight }
import ./limits { Capacity }
import ./movement { Direction }

const roomy = Capacity { arrivals: 9, departures: 9, total: 9 }

fn one(direction: Direction) -> Movement {
  Movement { minute: 720, flight: Flight { airline: "BA", number: 1 }, direction }
}

fn Room.full_minutes(self, direction: Direction) -> List<Int> {
  minutes_in(0, 1439).filter(minute => not @is_free(one(direction), minute))
}

fn minutes_in(first: Int, last: Int) -> List<Int> {
  List.filled_by(last - first + 1, index => first + index)
}

test "a movement fills each minute that shares a window with it, for its own direction" {
  var room = Room.new(Limits { hour: Capacity { ..roomy, arrivals: 1 }, quarter: roomy })
  room.place(one(:arrival), 420)
  expect room.full_minutes(:arrival) == minutes_in(361, 479)
  expect room.full_minutes(:departure).is_empty()
}

test "an arrival and a departure fill just the quarters that hold them both" {
  var room = Room.new(Limits { hour: roomy, quarter: Capacity { ..roomy, total: 2 } })
  room.place(one(:arrival), 420)
  room.place(one(:departure), 430)
  expect room.full_minutes(each(Direction.all)) == minutes_in(416, 434)
}

test "nothing is filled across midnight" {
  var room = Room.new(Limits { hour: Capacity { ..roomy, total: 1 }, quarter: roomy })
  (minute, first, last) = each((0, 0, 59), (1439, 1380, 1439))
  room.place(one(:departure), minute)
  expect room.full_minutes(:arrival) == minutes_in(first, last)
}

test "a limit of 0 leaves no room, even in an empty day" {
  room = Room.new(Limits { hour: roomy, quarter: Capacity { ..roomy, departures: 0 } })
  expect room.full_minutes(:departure) == minutes_in(0, 1439)
  expect room.full_minutes(:arrival).is_empty()
}
