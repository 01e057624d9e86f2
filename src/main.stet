import cli
import io
import logging
import ./limits { Capacity, Limits }
import ./report
import ./watcher { are_breaches_on }

// Watches the schedules in FOLDER, and reports every sixty or fifteen minutes that's over a limit.
data Options {
  folder: cli.File,
  hour: Capacity,     // the most arrivals, departures and movements in any sixty minutes
  quarter: Capacity,  // the most in any fifteen minutes
  once: Bool,         // check the folder once and exit, with 1 if anything is wrong
} where is_no_looser(quarter, hour), "a --quarter limit can't be above its --hour limit"

Options is cli.Cli {
  folder as "FOLDER"
  hour as "--hour ARR/DEP/TOTAL"
  quarter as "--quarter ARR/DEP/TOTAL"
}

fn is_no_looser(quarter: Capacity, hour: Capacity) -> Bool {
  quarter.arrivals <= hour.arrivals
    and quarter.departures <= hour.departures
    and quarter.total <= hour.total
}

fn run(options: Options) -> u8 {
  // With --once, it prints one true report, and gives 0 just if that has nothing wrong in it.
  claim if succeeds and options.once {
    any report.render(_, board, found) returned text {
      are_breaches_on(found, board, Limits { hour: options.hour, quarter: options.quarter })
        and io.printed() == text.bytes
        and result == if found.is_empty() and board.is_whole() { 0 } else { 1 }
    }
  }

  limits = Limits { hour: options.hour, quarter: options.quarter }
  if options.once {
    return if watcher.check_once(options.folder.path(), limits) { 0 } else { 1 }
  }

  watcher.watch(options.folder.path(), limits)
  0
}

fn main() -> u8 {
  claim before run(options) { cli.read<Options> returned options }
  claim run.calls.size <= 1
  claim cli.read<Options> failed _ or run returned result or (run failed _ and result == 2)

  options = cli.read<Options>("capacity-watcher") catch e { return cli.report(e) }
  with Log = logging.JsonLogger.new() {
    run(options) catch e {
      logging.error("can't go on", [("problem", "{e}")])
      2
    }
  }
}
