// Works out which movements have to move, and offers each its nearest free time.
import ./day { Day }
import ./limits { Limits }
import ./movement { Minute, Movement, minutes_per_day }
import ./room { Room }

// Only the clock's five-minute marks are offered.
const mark_gap = 5

// A movement that has to move. It has no offer if no time within reach is free.
pub data Move { movement: Movement, offer: Minute? }

// `reach` is the furthest that a movement may be moved. The moves are in the day's order.
pub data Advice { reach: Minute, moves: List<Move> }

pub fn advise(day: Day, limits: Limits, reach: Minute) -> Advice {
  var room = Room.new(limits), displaced = List<Movement>()
  for movement in day.movements {
    if room.is_free(movement, movement.minute) {
      room.place(movement, movement.minute)
    } else {
      displaced.push(movement)
    }
  }

  // No offer is made until all who stay are known, or it could take a later flight's place.
  var moves = List<Move>()
  for movement in displaced {
    offer = nearest_free_time(room, movement, reach)
    if offer is some(minute) { room.place(movement, minute) }
    moves.push(Move { movement, offer })
  }

  Advice { reach, moves }
}

fn nearest_free_time(room: Room, movement: Movement, reach: Minute) -> Minute? {
  var nearest: Minute? = none, furthest: Int = reach
  for mark in 0..minutes_per_day / mark_gap {
    minute = mark * mark_gap
    distance = (minute - movement.minute).abs()

    // The marks come in order, so the later of two that are equally near wins.
    if distance <= furthest and room.is_free(movement, minute) {
      nearest = minute
      furthest = distance
    }
  }

  nearest
}
