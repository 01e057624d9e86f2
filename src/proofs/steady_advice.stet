// Why one airline's taking an offer changes nobody else's.
part of offers

// `later` is the day once the offer at `at` has been taken, and nothing else has changed.
pub proof fn taking_an_offer_leaves_the_rest(
  advice: Advice,
  movements: [Movement],
  at: Int,
  minute: Minute,
  next: Advice,
  later: [Movement],
  limits: Limits,
) {
  require has_no_repeats(movements), is_in_report_order(movements)
  require has_no_repeats(later), is_in_report_order(later)
  require is_advice_for(advice, movements, limits), is_advice_for(next, later, limits)
  require next.reach == advice.reach, 0 <= at < advice.moves.size, advice.moves[at].offer == minute
  require every each: Movement {
    later.has(each)
      == (each == retimed(advice.moves[at].movement, minute)
        or (movements.has(each) and each != advice.moves[at].movement))
  }

  claim next.moves == advice.moves.without(at)

  spec mover = advice.moves[at].movement
  spec moved = retimed(mover, minute)
  spec kept = stayers(movements, limits)
  spec rest = advice.moves.without(at)

  // Apart from that movement, the two days are the same.
  each_stays_or_moves(movements, limits)
  prove movers(movements, limits)[at] == mover
  prove movements.has(mover)
  days_agree(movements, later, mover, minute)

  // The same others have to move, since it took no room before and fits with everybody now.
  stayers_are_within_limits(movements, limits)
  offers_are_within_limits(advice.moves, kept, limits, advice.reach)
  offered_without(advice.moves, at, moved)
  prove keeps_limits(kept + [moved], limits)
  nobody_comes_twice(movements, limits)
  dropping_a_mover(movements, mover, limits)
  adding_one_that_fits(later, moved, limits)
  apart_is_without(movers(movements, limits), at)
  prove next.moves.map(move => move.movement) == rest.map(move => move.movement)

  // Their offers are still the nearest, and there's only one nearest time.
  the_rest_are_nearest(advice.moves, at, moved, kept, stayers(later, limits), limits, advice.reach)
  nearest_is_unique(next.moves, rest, stayers(later, limits), limits, advice.reach)
}

spec fn apart_from(movements: [Movement], one: Movement) -> [Movement] {
  movements.filter(each => each != one)
}

spec fn are_distinct(movements: [Movement]) -> Bool {
  every later in 0..movements.size {
    every earlier in 0..later { movements[earlier] != movements[later] }
  }
}

// Whether each window holds as many of `more` as of `fewer` and `extra` together.
spec fn weighs_as(more: [Movement], fewer: [Movement], extra: [Movement]) -> Bool {
  every window: Window {
    every measure: Measure {
      load(more, window, measure) == load(fewer, window, measure) + load(extra, window, measure)
    }
  }
}

spec fn sorts_before(a: Movement, b: Movement) -> Bool {
  (a.minute, a.flight, Int(a.direction)) < (b.minute, b.flight, Int(b.direction))
}

proof fn days_agree(movements: [Movement], later: [Movement], mover: Movement, minute: Minute) {
  require has_no_repeats(movements), is_in_report_order(movements), movements.has(mover)
  require has_no_repeats(later), is_in_report_order(later)
  require every each: Movement {
    later.has(each) == (each == retimed(mover, minute) or (movements.has(each) and each != mover))
  }

  claim apart_from(later, retimed(mover, minute)) == apart_from(movements, mover)

  spec moved = retimed(mover, minute)
  same_members_sorted(apart_from(later, moved), apart_from(movements, mover), sorts_before)
}

proof fn apart_is_without(movements: [Movement], at: Int) {
  require are_distinct(movements), 0 <= at < movements.size
  claim apart_from(movements, movements[at]) == movements.without(at)
}

proof fn nobody_comes_twice(movements: [Movement], limits: Limits) {
  require are_distinct(movements)
  claim are_distinct(movers(movements, limits))
  claim every each in movers(movements, limits) { not stayers(movements, limits).has(each) }

  if movements.size > 0 {
    nobody_comes_twice(movements[..movements.size - 1], limits)
    each_stays_or_moves(movements[..movements.size - 1], limits)
  }
}

proof fn dropping_a_mover(movements: [Movement], mover: Movement, limits: Limits) {
  require not stayers(movements, limits).has(mover)
  claim stayers(apart_from(movements, mover), limits) == stayers(movements, limits)
  claim movers(apart_from(movements, mover), limits) == apart_from(movers(movements, limits), mover)

  last = movements.last() else return
  spec earlier = movements[..movements.size - 1]
  dropping_a_mover(earlier, mover, limits)
  prove apart_from(movements, mover)
    == apart_from(earlier, mover) + if last == mover { [] } else { [last] }
}

proof fn adding_one_that_fits(movements: [Movement], moved: Movement, limits: Limits) {
  require are_distinct(movements)
  require keeps_limits(stayers(apart_from(movements, moved), limits) + [moved], limits)
  claim movers(movements, limits) == movers(apart_from(movements, moved), limits)
  claim weighs_as(
    stayers(movements, limits),
    stayers(apart_from(movements, moved), limits),
    if movements.has(moved) { [moved] } else { [] },
  )

  last = movements.last() else return
  spec earlier = movements[..movements.size - 1]
  spec others = stayers(apart_from(earlier, moved), limits)
  prove apart_from(movements, moved)
    == apart_from(earlier, moved) + if last == moved { [] } else { [last] }
  prove stayers(apart_from(movements, moved), limits)
    == others + if last != moved and fits(last, others, limits) { [last] } else { [] }
  prove keeps_limits(others + [moved], limits)
  adding_one_that_fits(earlier, moved, limits)
  prove if last == moved { not earlier.has(moved) }
  if last != moved and fits(last, others, limits) {
    fits_beside(last, others, moved, stayers(earlier, limits), earlier.has(moved), limits)
  }

  prove fits(last, stayers(earlier, limits), limits)
    == (last == moved or fits(last, others, limits))
}

proof fn fits_beside(
  movement: Movement,
  others: [Movement],
  moved: Movement,
  kept: [Movement],
  has_moved: Bool,
  limits: Limits,
) {
  require keeps_limits(others + [movement] + [moved], limits)
  require weighs_as(kept, others, if has_moved { [moved] } else { [] })
  claim fits(movement, kept, limits)
}

proof fn offered_without(moves: [Move], at: Int, moved: Movement) {
  require 0 <= at < moves.size
  require moves[at].offer is some(minute) and moved == retimed(moves[at].movement, minute)
  claim weighs_as(as_offered(moves), as_offered(moves.without(at)), [moved])

  spec earlier = moves[..moves.size - 1]
  if at < earlier.size { offered_without(earlier, at, moved) }
}

// An offer that was made earlier left room for this one, and a later one has counted it already.
proof fn the_rest_are_nearest(
  moves: [Move],
  at: Int,
  moved: Movement,
  kept: [Movement],
  kept_later: [Movement],
  limits: Limits,
  reach: Int,
) {
  require 0 <= at < moves.size
  require moves[at].offer is some(minute) and moved == retimed(moves[at].movement, minute)
  require keeps_limits(kept, limits), are_nearest(moves, kept, limits, reach)
  require weighs_as(kept_later, kept, [moved])
  claim are_nearest(moves.without(at), kept_later, limits, reach)

  spec earlier = moves[..moves.size - 1]
  if at == earlier.size {
    offers_are_within_limits(moves, kept, limits, reach)
    prove keeps_limits(kept_later + as_offered(earlier), limits)
    nearest_in_less_room(earlier, kept, kept_later, [moved], limits, reach)
  } else {
    the_rest_are_nearest(earlier, at, moved, kept, kept_later, limits, reach)
    offered_without(earlier, at, moved)
    prove moves.without(at) == earlier.without(at) + [moves[earlier.size]]
    spec (before, after) =
      (kept + as_offered(earlier), kept_later + as_offered(earlier.without(at)))
    prove weighs_as(after, before, [])
    prove every each: Movement { fits(each, after, limits) == fits(each, before, limits) }
    prove is_nearest(moves[earlier.size], after, limits, reach)
  }
}

proof fn nearest_in_less_room(
  moves: [Move],
  fewer: [Movement],
  more: [Movement],
  extra: [Movement],
  limits: Limits,
  reach: Int,
) {
  require are_nearest(moves, fewer, limits, reach), weighs_as(more, fewer, extra)
  require keeps_limits(more + as_offered(moves), limits)
  claim are_nearest(moves, more, limits, reach)

  last = moves.last() else return
  spec earlier = moves[..moves.size - 1]
  spec (before, after) = (fewer + as_offered(earlier), more + as_offered(earlier))
  prove keeps_limits(after, limits)
  nearest_in_less_room(earlier, fewer, more, extra, limits, reach)
  prove every each: Movement {
    if fits(each, after, limits) { fits(each, before, limits) }
  }

  prove if last.offer is some(minute) { fits(retimed(last.movement, minute), after, limits) }
  prove is_nearest(last, after, limits, reach)
}

proof fn nearest_is_unique(a: [Move], b: [Move], kept: [Movement], limits: Limits, reach: Int) {
  require a.map(move => move.movement) == b.map(move => move.movement)
  require are_nearest(a, kept, limits, reach), are_nearest(b, kept, limits, reach)
  claim a == b

  if a.size > 0 {
    nearest_is_unique(a[..a.size - 1], b[..b.size - 1], kept, limits, reach)
  }
}
