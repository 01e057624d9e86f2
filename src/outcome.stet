// What it means for a report to be true of the board, for the claims. None of this runs.
import ./board { Board }
import ./breaches { Breach, are_breaches_of }
import ./counts { Measure }
import ./day { Day, Span, Window, held_by, is_measured }
import ./file_names { Names }
import ./limits { Limits, limit_on }
import ./movement { Minute, Movement, minutes_per_day }
import ./offers { Advice, is_advice_for }
import ./schedule { has_no_repeats }

// Whether these are just the breaches of the movements that count on the board.
pub spec fn are_breaches_on(found: [Breach], board: Board, limits: Limits) -> Bool {
  any day: Day {
    board.is_listed_by(day.movements) and are_breaches_of(found, day.movements, limits)
  }
}

// Whether there's advice just if a reach was given, and it's for the movements that count on the
// board.
pub spec fn is_advice_on(advice: Advice?, board: Board, limits: Limits, reach: Minute?) -> Bool {
  given = advice else return reach is none
  reach == given.reach and any day: Day {
    board.is_listed_by(day.movements) and is_advice_for(given, day.movements, limits)
  }
}

// Whether a board is what the latest update left, or is empty if there has been none.
pub spec fn is_latest(shown: Board) -> Bool {
  if Board.update called {
    last Board.update(left, _, _) returned _ and identical(left, shown)
  } else {
    shown.schedules.size == 0 and shown.holdups.size == 0
  }
}

// Whether these names include each misnamed file of the latest listing.
pub spec fn cover_latest_listing(misnamed: Names) -> Bool {
  last file_names.list_files(_) returned listing and misnamed.has_all(listing.misnamed)
}

// The harm that must never happen: a report with no breach, though some of the flights that count
// are too many for a run of minutes, whichever airlines they belong to and wherever it starts.
pub proof fn a_clean_report_is_within_limits(
  board: Board,
  limits: Limits,
  crowd: [Movement],
  from: Int,
  span: Span,
  measure: Measure,
) {
  require are_breaches_on([], board, limits)
  require has_no_repeats(crowd)
  require every each in crowd {
    board.has(each)
      and is_measured(each, measure)
      and from <= each.minute < from + if span is :hour { 60 } else { 15 }
  }

  claim crowd.size <= limit_on(limits, span, measure)

  // The nearest window that lies within the day holds the whole crowd.
  nearest = Window { span, start: from.clamp(0, minutes_per_day - span.minutes) }
  prove every day: Day {
    if board.is_listed_by(day.movements) and are_breaches_of([], day.movements, limits) {
      crowd.size <= limit_on(limits, span, measure)
    }
  } by {
    spec held = held_by(day.movements, nearest, measure)
    pigeonhole(crowd, each => each, held)
  }
}
