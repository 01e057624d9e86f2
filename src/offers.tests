import ./breaches
import ./flight { Flight }
import ./limits { Capacity }
import ./movement { Direction }

fn at(minute: Minute, number: Size, direction: Direction = :arrival) -> Movement {
  Movement { minute, flight: Flight { airline: "BA", number }, direction }
}

const one_a_quarter = Limits {
  hour: Capacity { arrivals: 9, departures: 9, total: 9 },
  quarter: Capacity { arrivals: 1, departures: 1, total: 1 },
}

fn moves_for(movements: [Movement], limits: Limits, reach: Minute) -> List<Move> {
  advise(Day.new(movements), limits, reach).moves
}

test "an offer may be just as far as the reach, and no further" {
  (reach, offer) = each((0, none), (11, none), (12, some(735)))
  expect moves_for([at(720, 1), at(723, 2)], one_a_quarter, reach)
    == [Move { movement: at(723, 2), offer }]
}

test "the first and last marks of the day are offered" {
  expect moves_for([at(15, 1), at(15, 2), at(30, 3)], one_a_quarter, 99)[0].offer == 0
  expect moves_for([at(1420, 1), at(1420, 2)], one_a_quarter, 99)[0].offer == 1435
}

test "a flight's arrival and departure are placed on their own" {
  expect moves_for([at(720, 1, :departure), at(720, 1)], one_a_quarter, 99)
    == [Move { movement: at(720, 1, :departure), offer: 735 }]
}

test "nothing is offered under a limit of 0" {
  closed = Limits { ..one_a_quarter, quarter: Capacity { arrivals: 0, departures: 1, total: 1 } }
  expect moves_for([at(720, 1), at(720, 2, :departure)], closed, 1439)
    == [Move { movement: at(720, 1), offer: none }]
}

// The ranges are small, so that flights tie and windows fill up.
type SmallLimit = Int where 0 <= it <= 4
type Offset = Int where 0 <= it < 80
type Samples = List<(Offset, Direction)> where it.size <= 14
type PartOfDay = start | morning | end
type Reach = Int where 0 <= it <= 130
data Case { samples: Samples, part: PartOfDay, limits: [SmallLimit; 6], reach: Reach }

fn Case.movements(self) -> List<Movement> {
  base = [0, 400, 1360][Int(@part)]
  List.filled_by(@samples.size, index => at(base + @samples[index].0, index, @samples[index].1))
}

fn Case.all_limits(self) -> Limits {
  Limits {
    hour: Capacity { arrivals: @limits[0], departures: @limits[1], total: @limits[2] },
    quarter: Capacity { arrivals: @limits[3], departures: @limits[4], total: @limits[5] },
  }
}

// The busiest window can always be taken to start with a movement.
fn is_within_limits(movements: [Movement], limits: Limits) -> Bool {
  movements.all(first => [(60, limits.hour), (15, limits.quarter)].all(((length, most)) => {
    inside = movements.filter(other => 0 <= other.minute - first.minute < length)
    inside.count(other => other.direction is :arrival) <= most.arrivals
      and inside.count(other => other.direction is :departure) <= most.departures
      and inside.size <= most.total
  }))
}

// Works the answer out as README.md words it, by checking the whole day for each time.
fn slow_answer(movements: [Movement], limits: Limits, reach: Int) -> List<Move> {
  var placed = List<Movement>(), moves = List<Move>()
  for movement in movements.sorted_by(one => (one.minute, one.flight)) {
    if is_within_limits(placed + [movement], limits) {
      placed.push(movement)
    } else {
      moves.push(Move { movement, offer: none })
    }
  }

  for edit move in moves {
    shifts = List.filled_by(reach + 1, distance => distance).flat_map(by => [by, -by])
    move.offer = shifts
      .filter_map(shift => Minute.of(move.movement.minute + shift))
      .first_where(
        minute => minute % 5 == 0
          and is_within_limits(placed + [Movement { ..move.movement, minute }], limits)
      )
    if move.offer is some(minute) { placed.push(Movement { ..move.movement, minute }) }
  }

  moves
}

test "matches a slow model" (case: Case) {
  expect moves_for(case.movements(), case.all_limits(), case.reach)
    == slow_answer(case.movements(), case.all_limits(), case.reach)
}

// Takes the offer, or withdraws the movement if it has none.
fn follow(edit movements: List<Movement>, move: Move) {
  movements.retain(other => other != move.movement)
  if move.offer is some(minute) { movements.push(Movement { ..move.movement, minute }) }
}

test "following all of the advice leaves no breach" (case: Case) {
  var movements = case.movements()
  for move in moves_for(case.movements(), case.all_limits(), case.reach) {
    follow(edit movements, move)
  }

  expect breaches.find(Day.new(movements), case.all_limits()).is_empty()
}

test "only a movement that's beyond a limit has to move" (case: Case) {
  found = breaches.find(Day.new(case.movements()), case.all_limits())
  for move in moves_for(case.movements(), case.all_limits(), case.reach) {
    expect found.any(breach => breach.beyond.has(move.movement))
  }
}

test "taking any one offer leaves the other moves as they were" (case: Case) {
  moves = moves_for(case.movements(), case.all_limits(), case.reach)
  for taken in moves.filter(move => move.offer is not none) {
    var movements = case.movements()
    follow(edit movements, taken)
    expect moves_for(movements, case.all_limits(), case.reach)
      == moves.filter(move => move != taken)
  }
}
