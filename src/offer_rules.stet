// Who has to move and where to, stated plainly for the claims. None of this runs.
part of offers

// Whether just those move who have to, in order, and each has its nearest free time. That counts
// all who stay, and the offers that were made before its own.
pub spec fn is_advice_for(advice: Advice, movements: [Movement], limits: Limits) -> Bool {
  advice.moves.map(move => move.movement) == movers(movements, limits)
    and are_nearest(advice.moves, stayers(movements, limits), limits, advice.reach)
}

// Each keeps its time if it fits with those that have kept theirs so far.
spec fn stayers(movements: [Movement], limits: Limits) -> [Movement] {
  last = movements.last() else return []
  kept = stayers(movements[..movements.size - 1], limits)
  if fits(last, kept, limits) { kept + [last] } else { kept }
}

spec fn movers(movements: [Movement], limits: Limits) -> [Movement] {
  last = movements.last() else return []
  earlier = movements[..movements.size - 1]
  movers(earlier, limits) + if fits(last, stayers(earlier, limits), limits) { [] } else { [last] }
}

spec fn are_nearest(moves: [Move], kept: [Movement], limits: Limits, reach: Int) -> Bool {
  last = moves.last() else return true
  earlier = moves[..moves.size - 1]
  are_nearest(earlier, kept, limits, reach)
    and is_nearest(last, kept + as_offered(earlier), limits, reach)
}

// The movements that have an offer, at their new times.
spec fn as_offered(moves: [Move]) -> [Movement] {
  last = moves.last() else return []
  as_offered(moves[..moves.size - 1])
    + if last.offer is some(minute) { [retimed(last.movement, minute)] } else { [] }
}

spec fn is_nearest(move: Move, placed: [Movement], limits: Limits, reach: Int) -> Bool {
  (if move.offer is some(offer) { may_offer(move.movement, offer, placed, limits, reach) })
    and every other: Minute {
      if may_offer(move.movement, other, placed, limits, reach) {
        move.offer is some(offer) and is_no_worse(offer, other, move.movement.minute)
      }
    }
}

spec fn may_offer(
  movement: Movement,
  minute: Minute,
  placed: [Movement],
  limits: Limits,
  reach: Int,
) -> Bool {
  minute % 5 == 0
    and movement.minute - reach <= minute <= movement.minute + reach
    and fits(retimed(movement, minute), placed, limits)
}

// Of two that are equally near, the later wins.
spec fn is_no_worse(offer: Int, other: Int, scheduled: Int) -> Bool {
  (distance, others) = ((offer - scheduled).abs(), (other - scheduled).abs())
  distance < others or (distance == others and offer >= other)
}
