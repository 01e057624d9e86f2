// Works out which movements have to move, and offers each its nearest free time.
part offer_rules, proofs/sound_advice, proofs/steady_advice

import ./breaches { Breach, are_breaches_of }
import ./counts { Measure }
import ./day { Day, Span, Window, held_by, is_held, is_in_report_order, is_measured }
import ./limits { Limits, limit_on }
import ./movement { Minute, Movement, minutes_per_day }
import ./room { Room, fits, load, retimed }
import ./schedule { has_no_repeats }

// Only the clock's five-minute marks are offered.
const mark_gap = 5

// A movement that has to move. It has no offer if no time within reach is free.
pub data Move { movement: Movement, offer: Minute? }

// `reach` is the furthest that a movement may be moved. The moves are in the day's order.
pub data Advice { reach: Minute, moves: List<Move> }

pub fn advise(day: Day, limits: Limits, reach: Minute) -> Advice {
  claim result.reach == reach and is_advice_for(result, day.movements, limits)

  var room = Room.new(limits), displaced = List<Movement>()
  for at, movement in day.movements {
    invariant room.limits == limits and room.placed == stayers(day.movements[..at], limits)
    invariant displaced == movers(day.movements[..at], limits)

    if room.is_free(movement, movement.minute) {
      room.place(movement, movement.minute)
    } else {
      displaced.push(movement)
    }
  }

  // No offer is made until all who stay are known, or it could take a later flight's place.
  var moves = List<Move>()
  spec kept = stayers(day.movements, limits)
  for at, movement in displaced {
    invariant room.limits == limits and room.placed == kept + as_offered(moves)
    invariant moves.map(move => move.movement) == displaced[..at]
    invariant are_nearest(moves, kept, limits, reach)

    offer = nearest_free_time(room, movement, reach)
    if offer is some(minute) { room.place(movement, minute) }
    moves.push(Move { movement, offer })
  }

  Advice { reach, moves }
}

fn nearest_free_time(room: Room, movement: Movement, reach: Minute) -> Minute? {
  claim is_nearest(Move { movement, offer: result }, room.placed, room.limits, reach)

  var nearest: Minute? = none, furthest: Int = reach
  for mark in 0..minutes_per_day / mark_gap {
    invariant furthest == if nearest is some(best) { (best - movement.minute).abs() } else { reach }

    // The nearest so far may be offered, and no mark that's been passed is better.
    invariant if nearest is some(best) {
      best < mark * mark_gap and may_offer(movement, best, room.placed, room.limits, reach)
    }

    invariant every other: Minute {
      if other < mark * mark_gap and may_offer(movement, other, room.placed, room.limits, reach) {
        nearest is some(best) and is_no_worse(best, other, movement.minute)
      }
    }

    minute = mark * mark_gap
    distance = (minute - movement.minute).abs()

    // The marks come in order, so the later of two that are equally near wins.
    if distance <= furthest and room.is_free(movement, minute) {
      nearest = minute
      furthest = distance
    }
  }

  nearest
}
