// The schedule that counts now for each airline, and the files that can't be used yet.
import ./airline_file { Finding, Holdup }
import ./day { Day, is_in_report_order }
import ./flight { Airline }
import ./movement { Movement }
import ./schedule { Schedule, has_no_repeats, is_repeat }

pub type Board {
  pub readonly schedules: Map<Airline, Schedule> = Map(),
  pub readonly holdups: Map<Airline, Holdup> = Map(),
}
  claim every airline, each in @schedules { each.airline == airline }

pub fn Board.new() -> Board { Board {} }

// Whether a movement counts.
pub spec fn Board.has(self, movement: Movement) -> Bool {
  @schedules.get(movement.flight.airline) is some(own) and own.movements.has(movement)
}

// Whether a list has just the movements that count, once each and in order.
pub spec fn Board.is_listed_by(self, movements: [Movement]) -> Bool {
  has_no_repeats(movements)
    and is_in_report_order(movements)
    and every each: Movement { movements.has(each) == @has(each) }
}

// Whether every line of every file counts.
pub spec fn Board.is_whole(self) -> Bool {
  @holdups.size == 0 and every _, own in @schedules { own.bad_lines.size == 0 }
}

// Takes in what a look at an airline's file found. Returns whether there's anything new to report,
// which there always is for a complete file.
pub fn Board.update(edit self, airline: Airline, finding: Finding) -> Bool {
  require if finding is :complete(newer) { newer.airline == airline }
  claim every each: Movement {
    @has(each) == match finding {
      :complete(newer) if each.flight.airline == airline => newer.movements.has(each)
      :missing if each.flight.airline == airline => false
      else => (old self).has(each)
    }
  }

  // A file is shown as held up until it's complete or gone, and its bad lines go with its schedule.
  claim match finding {
    :complete(newer) => @schedules.get(airline) == newer and not @holdups.has(airline)
    :missing => not @schedules.has(airline) and not @holdups.has(airline)
    :held_up(reason) => @schedules == old @schedules and @holdups.get(airline) == reason
  }

  claim every other: Airline {
    if other != airline {
      @schedules.get(other) == (old @schedules).get(other)
        and @holdups.get(other) == (old @holdups).get(other)
    }
  }

  claim if finding is :complete(_) { result }
  claim result or (@schedules == old @schedules and @holdups == old @holdups)

  match finding {
    :complete(newer) => {
      @holdups.swap_remove(airline)
      @schedules[airline] = newer
      true
    }
    :missing => {
      was_held_up = @holdups.swap_remove(airline) is not none
      was_counted = @schedules.swap_remove(airline) is not none
      was_held_up or was_counted
    }
    :held_up(reason) => {
      if @holdups.get(airline) == reason { return false }
      @holdups[airline] = reason
      true
    }
  }
}

// Whether a report would count an airline's file, or say why it's held up.
pub fn Board.mentions(self, airline: Airline) -> Bool {
  @schedules.has(airline) or @holdups.has(airline)
}

// Whether any file or line has been left out.
pub fn Board.has_problems(self) -> Bool {
  claim result == not @is_whole()

  not @holdups.is_empty() or @schedules.any((_, own) => not own.bad_lines.is_empty())
}

// The day is built afresh each time, so nothing of a replaced schedule can linger in its counts.
pub fn Board.day(self) -> Day {
  claim @is_listed_by(result.movements)

  Day.new(@all_movements())
}

fn Board.all_movements(self) -> List<Movement> {
  claim every each: Movement { result.has(each) == @has(each) }
  claim has_no_repeats(result)

  var all = List<Movement>()
  for _, own in @schedules {
    invariant every each: Movement {
      all.has(each) == (@has(each) and not _rest.has(each.flight.airline))
    }

    all.extend(own.movements)
  }

  all
}
