// The schedule that counts now for each airline, and the files that can't be used yet.
import ./day { Day }
import ./drop_folder { Finding, Holdup }
import ./flight { Airline }
import ./movement { Movement }
import ./schedule { Schedule, has_no_repeats, is_repeat }

pub type Board {
  pub readonly schedules: Map<Airline, Schedule> = Map(),
  pub readonly holdups: Map<Airline, Holdup> = Map(),
}
  claim every airline, each in @schedules { each.airline == airline }

pub fn Board.new() -> Board { Board {} }

// Whether a movement counts.
pub spec fn Board.has(self, movement: Movement) -> Bool {
  @schedules.get(movement.flight.airline) is some(own) and own.movements.has(movement)
}

// Takes in what a look at an airline's file found. Returns whether there's anything new to report,
// which there always is for a complete file.
pub fn Board.update(edit self, airline: Airline, finding: Finding) -> Bool {
  require if finding is :complete(newer) { newer.airline == airline }
  claim every each: Movement {
    @has(each) == match finding {
      :complete(newer) if each.flight.airline == airline => newer.movements.has(each)
      :missing if each.flight.airline == airline => false
      else => (old self).has(each)
    }
  }

  claim result or (@schedules == old @schedules and @holdups == old @holdups)

  match finding {
    :complete(newer) => {
      @holdups.swap_remove(airline)
      @schedules[airline] = newer
      true
    }
    :missing => {
      was_held_up = @holdups.swap_remove(airline) is not none
      was_counted = @schedules.swap_remove(airline) is not none
      was_held_up or was_counted
    }
    :held_up(reason) => {
      if @holdups.get(airline) == reason { return false }
      @holdups[airline] = reason
      true
    }
  }
}

// Whether any file or line has been left out.
pub fn Board.has_problems(self) -> Bool {
  not @holdups.is_empty() or @schedules.any((_, own) => not own.bad_lines.is_empty())
}

// The day is built afresh each time, so nothing of a replaced schedule can linger in its counts.
pub fn Board.day(self) -> Day {
  claim every each: Movement { result.movements.has(each) == @has(each) }
  claim has_no_repeats(result.movements)

  Day.new(@all_movements())
}

fn Board.all_movements(self) -> List<Movement> {
  claim every each: Movement { result.has(each) == @has(each) }
  claim has_no_repeats(result)

  var all = List<Movement>()
  for _, own in @schedules {
    invariant every each: Movement {
      all.has(each) == (@has(each) and not _rest.has(each.flight.airline))
    }

    all.extend(own.movements)
  }

  all
}
