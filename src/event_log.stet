// What the watcher writes to its log.
import logging
import system
import ./airline_file { Finding }
import ./breaches { Breach, is_in_order }
import ./file_names { file_name }
import ./flight { Airline }
import ./movement { clock_time }
import ./offers { Advice }
import ./report

pub fn log_finding(airline: Airline, finding: Finding) {
  file: (LogLine, LogLine) = ("file", "{file_name(airline)}")
  match finding {
    :complete(newer) => {
      logging.log(:info, "schedule read", [file], [("movements", newer.movements.size)])
      for bad in newer.bad_lines {
        logging.log(
          :warn,
          "bad line",
          [file, ("problem", bad.problem.message)],
          [("line", bad.number)],
        )
      }
    }
    :missing => logging.info("file removed", [file])
    :held_up(holdup) => logging.warn("file not used", [file, ("problem", report.describe(holdup))])
  }
}

// It may be a schedule under the wrong name, which somebody should hear of. A hidden file is only
// some program's temporary one.
pub fn log_ignored(name: Str) {
  if not name.starts_with(".") {
    logging.warn("file ignored, since it isn't named like BA.txt", [("file", "{name}")])
  }
}

pub fn log_recheck(movements: Int, found: [Breach]) {
  proved require is_in_order(found)

  logging.log(:info, "recheck", numbers: [
    ("movements", movements),
    ("windows_over", report.count_windows(found)),
  ])
  for breach in found { log_breach(breach) }
}

fn log_breach(breach: Breach) {
  // Plain interpolation would cut the list off at 1,000 bytes.
  flights = system.unquoted_line(report.list_flights(breach.beyond))
  logging.log(
    :warn,
    "limit breach",
    [("window", "{breach.window}"), ("measure", "{breach.measure.name}"), ("flights", flights)],
    [("minutes", breach.window.span.minutes), ("count", breach.count()), ("limit", breach.limit)],
  )
}

pub fn log_advice(advice: Advice) {
  for move in advice.moves {
    movement: (LogLine, LogLine) = ("movement", "{move.movement}")
    if move.offer is some(minute) {
      logging.info("move offered", [movement, ("to", "{clock_time(minute)}")])
    } else {
      logging.log(:warn, "no free time", [movement], [("within_minutes", advice.reach)])
    }
  }
}
