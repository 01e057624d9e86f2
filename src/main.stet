import cli
import io
import ./limits { Capacity, Limits }
import ./watcher

// Reports every sixty or fifteen minutes in which the schedules in FOLDER are over a limit.
data Options {
  folder: cli.File,
  hour: Capacity,     // the most arrivals, departures and movements in any sixty minutes
  quarter: Capacity,  // the most in any fifteen minutes
} where is_no_looser(quarter, hour), "a --quarter limit can't be above its --hour limit"

Options is cli.Cli {
  folder as "FOLDER"
  hour as "--hour ARR/DEP/TOTAL"
  quarter as "--quarter ARR/DEP/TOTAL"
}

fn is_no_looser(quarter: Capacity, hour: Capacity) -> Bool {
  quarter.arrivals <= hour.arrivals
    and quarter.departures <= hour.departures
    and quarter.total <= hour.total
}

fn main() -> u8 {
  options = cli.read<Options>("capacity-watcher") catch e { return cli.report(e) }
  limits = Limits { hour: options.hour, quarter: options.quarter }
  is_clear = watcher.check_once(options.folder.path(), limits) catch e {
    return io.report(2, "capacity-watcher: {e}")
  }

  if is_clear { 0 } else { 1 }
}
