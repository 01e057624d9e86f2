// Looks at the folder's files, and rechecks the day when they've changed.
import io
import ./board { Board }
import ./breaches
import ./drop_folder
import ./flight { Airline }
import ./limits { Limits }
import ./report

type Watcher { folder: Path, limits: Limits, board: Board = Board.new() }

// Checks what's in the folder now. Returns true if every file counts in full and no window is over
// a limit.
pub fn check_once(folder: Path, limits: Limits) -> Bool {
  var watcher = Watcher { folder, limits }
  _ = watcher.look_at(watcher.airlines_in_folder())
  is_within_limits = watcher.recheck()
  is_within_limits and not watcher.board.has_problems()
}

fn Watcher.airlines_in_folder(self) -> List<Airline> {
  io.list_names(@folder).filter_map(name => drop_folder.airline_of(name))
}

// Returns whether there's anything new to report.
fn Watcher.look_at(edit self, airlines: [Airline]) -> Bool {
  folder = io.Folder.open_to_read(@folder)
  var has_news = false
  for airline in airlines {
    finding = drop_folder.look(folder, airline, seems_open: false)
    if @board.update(airline, finding) { has_news = true }
  }

  has_news
}

// Returns true if no window is over a limit.
fn Watcher.recheck(self) -> Bool {
  found = breaches.find(@board.day(), @limits)
  io.write_stdout(report.render(Clock.now(), @board, found))
  found.is_empty()
}
