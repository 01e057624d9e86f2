import cli
import file_watch
import io
import logging
import ./agenda { Agenda }
import ./airline_file
import ./board { Board }
import ./limits { Capacity, Limits }
import ./movement { Minute }
import ./outcome { are_breaches_on, cover_latest_listing, is_advice_on, is_latest }
import ./report
import ./watcher

// Every report is true of the board, by the limits on the command line, and nothing else is
// printed.
claim never uses Stdout except [io.write_stdout, cli.read, cli.report]

claim before io.write_stdout(bytes) {
  any cli.read<Options>(_, _, _, _, _) returned options {
    last report.render(_, shown, _, found, advice) returned text
      and bytes == text.bytes
      and are_breaches_on(found, shown, Limits { hour: options.hour, quarter: options.quarter })
      and is_advice_on(
        advice,
        shown,
        Limits { hour: options.hour, quarter: options.quarter },
        options.offers,
      )
  }
}

// A file's bytes are only read at rest. A function that's listed here may do anything, so the only
// one of ours is `read_at_rest`, which has its own rules. None of the others gives a file's bytes.
claim never uses files except [
  airline_file.read_at_rest,
  io.stat,
  io.list,
  io.Folder.open_to_read,
  io.Folder.stat,
  FileInfo.check_access,
  FileInfo.id_of,
  FileInfo.read_folder,
  FileInfo.read_names,
  file_watch.watch_tree_filtered,
  file_watch.TreeWatch.next_skipping,
]

// Only a look reads, so it's always an airline's file, and the agenda says whether it seems open.
claim never uses airline_file.read_at_rest except [airline_file.look]

claim before airline_file.look(_, airline, guess) {
  last Agenda.seems_open(_, airline, _) returned guess
}

// The board takes in nothing but what a look found.
claim before Board.update(_, airline, finding) {
  last airline_file.look(_, airline, _) returned finding
}

// The board starts empty, and is only ever what the latest update left.
claim before Board.update(board, _, _) { is_latest(board) }
claim before report.render(_, board, _, _, _) { is_latest(board) }

// Every report has each misnamed file of the latest listing.
claim before report.render(_, _, misnamed, _, _) { cover_latest_listing(misnamed) }

// Watches the schedules in FOLDER, and reports every sixty or fifteen minutes that's over a limit.
data Options {
  folder: cli.File,
  hour: Capacity,     // the most arrivals, departures and movements in any sixty minutes
  quarter: Capacity,  // the most in any fifteen minutes
  once: Bool,         // check the folder once and exit, with 1 if anything is wrong
  offers: Minute?,    // offer each flight that doesn't fit a free time, at most this far away
} where is_no_looser(quarter, hour), "a --quarter limit can't be above its --hour limit"

Options is cli.Cli {
  folder as "FOLDER"
  hour as "--hour ARR/DEP/TOTAL"
  quarter as "--quarter ARR/DEP/TOTAL"
  offers as "--offers MINUTES"
}

fn is_no_looser(quarter: Capacity, hour: Capacity) -> Bool {
  quarter.arrivals <= hour.arrivals
    and quarter.departures <= hour.departures
    and quarter.total <= hour.total
}

fn run(options: Options) -> u8 {
  // With --once, it prints one true report with no time, and gives 0 just if that has nothing wrong
  // in it.
  claim if succeeds and options.once {
    any report.render(time, board, misnamed, found, _) returned text {
      time is none
        and are_breaches_on(found, board, Limits { hour: options.hour, quarter: options.quarter })
        and io.printed() == text.bytes
        and result
          == if found.is_empty() and board.is_whole() and misnamed.is_empty() { 0 } else { 1 }
    }
  }

  limits = Limits { hour: options.hour, quarter: options.quarter }
  if options.once {
    return if watcher.check_once(options.folder.path(), limits, options.offers) { 0 } else { 1 }
  }

  watcher.watch(options.folder.path(), limits, options.offers)
  0
}

fn main() -> u8 {
  // Once the options are read, it exits as `run` says, or with 2 if that fails.
  claim before run(options) { cli.read<Options> returned options }
  claim run.calls.size <= 1
  claim cli.read<Options> failed _ or run returned result or (run failed _ and result == 2)

  options = cli.read<Options>("capacity-watcher") catch e { return cli.report(e) }
  with Log = logging.JsonLogger.new() {
    run(options) catch e {
      logging.error("can't go on", [("problem", "{e}")])
      2
    }
  }
}
