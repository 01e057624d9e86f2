// Why the advice clears the day, and troubles only flights that are beyond a limit.
part of offers

// The harm that must never happen: every airline does as it's told, and some of the flights are
// still too many for a run of minutes, wherever that starts.
pub proof fn following_the_advice_clears_the_day(
  advice: Advice,
  movements: [Movement],
  limits: Limits,
  crowd: [Movement],
  from: Int,
  span: Span,
  measure: Measure,
) {
  require is_advice_for(advice, movements, limits)
  require has_no_repeats(crowd)
  require every each in crowd {
    flies_after(advice.moves, movements, each)
      and is_measured(each, measure)
      and from <= each.minute < from + if span is :hour { 60 } else { 15 }
  }

  claim crowd.size <= limit_on(limits, span, measure)

  spec kept = stayers(movements, limits)
  spec placed = kept + as_offered(advice.moves)
  stayers_are_within_limits(movements, limits)
  offers_are_within_limits(advice.moves, kept, limits, advice.reach)
  each_stays_or_moves(movements, limits)
  offers_are_placed(advice.moves)
  prove every each in crowd { placed.has(each) }

  // The nearest window that lies within the day holds the whole crowd.
  nearest = Window { span, start: from.clamp(0, minutes_per_day - span.minutes) }
  pigeonhole(crowd, each => each, held_by(placed, nearest, measure))
  prove held_by(placed, nearest, measure).size == load(placed, nearest, measure)
}

// Whether a movement is in the day once each offer is taken, and the other moves are withdrawn.
spec fn flies_after(moves: [Move], movements: [Movement], movement: Movement) -> Bool {
  (movements.has(movement) and every move in moves { move.movement != movement })
    or any move in moves {
      move.offer is some(minute) and movement == retimed(move.movement, minute)
    }
}

spec fn keeps_limits(placed: [Movement], limits: Limits) -> Bool {
  every window: Window {
    every measure: Measure {
      load(placed, window, measure) <= limit_on(limits, window.span, measure)
    }
  }
}

proof fn stayers_are_within_limits(movements: [Movement], limits: Limits) {
  claim keeps_limits(stayers(movements, limits), limits)

  if movements.size > 0 {
    stayers_are_within_limits(movements[..movements.size - 1], limits)
  }
}

proof fn offers_are_within_limits(moves: [Move], kept: [Movement], limits: Limits, reach: Int) {
  require keeps_limits(kept, limits), are_nearest(moves, kept, limits, reach)
  claim keeps_limits(kept + as_offered(moves), limits)

  if moves.size > 0 {
    offers_are_within_limits(moves[..moves.size - 1], kept, limits, reach)
  }
}

proof fn each_stays_or_moves(movements: [Movement], limits: Limits) {
  claim is_permutation(stayers(movements, limits) + movers(movements, limits), movements)

  if movements.size > 0 { each_stays_or_moves(movements[..movements.size - 1], limits) }
}

proof fn offers_are_placed(moves: [Move]) {
  claim every move in moves {
    if move.offer is some(minute) { as_offered(moves).has(retimed(move.movement, minute)) }
  }

  if moves.size > 0 { offers_are_placed(moves[..moves.size - 1]) }
}

pub proof fn only_flights_beyond_a_limit_move(
  advice: Advice,
  found: [Breach],
  movements: [Movement],
  limits: Limits,
  move: Move,
) {
  require is_advice_for(advice, movements, limits), are_breaches_of(found, movements, limits)
  require advice.moves.has(move)
  claim any breach in found { breach.beyond.has(move.movement) }

  a_mover_is_beyond(movements, limits, move.movement)
}

spec fn is_beyond(
  movement: Movement,
  movements: [Movement],
  limits: Limits,
  window: Window,
  measure: Measure,
) -> Bool {
  (held, limit) = (held_by(movements, window, measure), limit_on(limits, window.span, measure))
  held.size > limit and held[limit..].has(movement)
}

proof fn a_mover_is_beyond(movements: [Movement], limits: Limits, mover: Movement) {
  require movers(movements, limits).has(mover)
  claim any window: Window {
    any measure: Measure { is_beyond(mover, movements, limits, window, measure) }
  }

  spec earlier = movements[..movements.size - 1]
  if movers(earlier, limits).has(mover) {
    a_mover_is_beyond(earlier, limits, mover)
  } else {
    // Those who stayed had used up some limit, and they all come before it.
    stayers_weigh_less(earlier, limits)
  }
}

proof fn stayers_weigh_less(movements: [Movement], limits: Limits) {
  claim every window: Window {
    every measure: Measure {
      load(stayers(movements, limits), window, measure) <= load(movements, window, measure)
    }
  }

  if movements.size > 0 { stayers_weigh_less(movements[..movements.size - 1], limits) }
}
