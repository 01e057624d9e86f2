// The schedule that counts now for each airline.
import ./day { Day }
import ./flight { Airline }
import ./movement { Movement }
import ./schedule { Schedule, has_no_repeats, is_repeat }

pub type Board { pub readonly schedules: Map<Airline, Schedule> = Map() }
  claim every airline, each in @schedules { each.airline == airline }

pub fn Board.new() -> Board { Board {} }

// Whether a movement counts.
pub spec fn Board.has(self, movement: Movement) -> Bool {
  @schedules.get(movement.flight.airline) is some(own) and own.movements.has(movement)
}

pub fn Board.replace(edit self, take newer: Schedule) {
  claim every each: Movement {
    @has(each)
      == if each.flight.airline == (old newer).airline {
        (old newer).movements.has(each)
      } else {
        (old self).has(each)
      }
  }

  airline = newer.airline
  @schedules[airline] = newer
}

pub fn Board.withdraw(edit self, airline: Airline) {
  claim every each: Movement {
    @has(each) == (each.flight.airline != airline and (old self).has(each))
  }

  @schedules.swap_remove(airline)
}

// The day is built afresh each time, so nothing of a replaced schedule can linger in its counts.
pub fn Board.day(self) -> Day {
  claim every each: Movement { result.movements.has(each) == @has(each) }
  claim has_no_repeats(result.movements)

  Day.new(@all_movements())
}

fn Board.all_movements(self) -> List<Movement> {
  claim every each: Movement { result.has(each) == @has(each) }
  claim has_no_repeats(result)

  var all = List<Movement>()
  for _, own in @schedules {
    invariant every each: Movement {
      all.has(each) == (@has(each) and not _rest.has(each.flight.airline))
    }

    invariant has_no_repeats(all)

    all.extend(own.movements)
  }

  all
}
