// Looks at the folder's files, and rechecks the day when they've changed.
import file_watch
import io
import system
import tasks
import unix
import ./agenda { Agenda }
import ./airline_file
import ./board { Board }
import ./breaches
import ./drop_folder { DropFolder }
import ./event_log
import ./file_names { Listing, Names }
import ./flight { Airline }
import ./limits { Limits }
import ./movement { Minute }
import ./offers
import ./outcome { are_breaches_on, cover_latest_listing, is_advice_on, is_latest }
import ./report

// How often to check for the changes that Linux doesn't report.
const patrol_time = 1s

type Watcher {
  folder: DropFolder,
  limits: Limits,
  // The furthest that an offer may move a movement. Without it, no offers are made.
  reach: Minute? = none,
  board: Board = Board.new(),
  misnamed: Names = Set(),
  agenda: Agenda = Agenda.new(),
  // How each file was just before its last look.
  stats: Map<Airline, system.Stat> = Map(),
}

// Checks what's in the folder now. Returns true if every file counts in full and no window is over
// a limit. The report has no time, so that the same folder always gives the same one.
pub fn check_once(folder: Path, limits: Limits, reach: Minute?) -> Bool {
  claim if succeeds {
    any report.render(time, board, misnamed, found, _) returned text {
      time is none
        and are_breaches_on(found, board, limits)
        and io.printed() == text.bytes
        and result == (found.is_empty() and board.is_whole() and misnamed.is_empty())
    }
  }

  var watcher = Watcher { folder: DropFolder.at(folder), limits, reach }
  watcher.first_look()
  watcher.recheck(none) and not watcher.board.has_problems() and watcher.misnamed.is_empty()
}

// Checks what's in the folder now, and again whenever that changes.
pub fn watch(folder: Path, limits: Limits, reach: Minute?) {
  // It never waits for another change while it has news that it hasn't reported.
  claim before file_watch.TreeWatch.next_skipping(_, _) {
    after Board.update(_, _, _) returned true { io.write_stdout returned _ }
  }

  claim before file_watch.TreeWatch.next_skipping(_, _) {
    after Watcher.list_and_look(_) returned true { io.write_stdout returned _ }
  }

  var watcher = Watcher { folder: DropFolder.at(folder), limits, reach }

  // The watch begins before the first listing, so that no file can land unseen between the two.
  var changes = file_watch.watch_tree_filtered(folder, [], is_unwatched)
  watcher.first_look()
  _ = watcher.recheck(Clock.now())

  while not tasks.is_canceled() {
    invariant is_latest(watcher.board) and cover_latest_listing(watcher.misnamed)

    batch = tasks.limit_waits(watcher.time_to_wait(), () => changes.next_skipping(is_unwatched))
    for change in batch else [] { watcher.note(change) }
    if watcher.catch_up() { _ = watcher.recheck(Clock.now()) }
  }
}

// A subfolder only matters if it takes an airline's name, and what's inside it never does.
fn is_unwatched(path: [u8], is_folder: Bool) -> Bool {
  path.has('/') or (is_folder and file_names.airline_of(system.decode_file_name(path)) is none)
}

fn Watcher.first_look(edit self) {
  claim follows_from(@board, old @board)
  claim if succeeds { cover_latest_listing(@misnamed) }

  @start_over()
  _ = @look_at_due_files()
  _ = @list_and_look()
}

// Makes every file due, including those that may have gone.
fn Watcher.start_over(edit self) {
  contents = file_names.list_everything(@folder.path)
  for name in contents.ignored { event_log.log_ignored(name) }

  airlines = @board.schedules.keys() + @board.holdups.keys() + contents.airlines
  @agenda.start_over(airlines, Clock.monotonic())
}

// It's never zero, since a wait of no time wouldn't collect the changes that have already come.
fn Watcher.time_to_wait(self) -> Duration {
  due = @agenda.next_due() else return patrol_time
  max(min(due - Clock.monotonic(), patrol_time), 1ms)
}

fn Watcher.note(edit self, change: unix.Change) {
  match change.kind {
    :watch_ended => fail io.error(@folder.path, :missing)
    :events_lost => @note_lost_changes()
    else => {
      name = system.decode_file_name(change.name)
      if file_names.airline_of(name) is some(airline) {
        @note_airline_change(airline, change.kind)
      } else {
        @note_other_change(name, change)
      }
    }
  }
}

// Anything may have happened meanwhile, to the files or to the folder itself.
fn Watcher.note_lost_changes(edit self) {
  @folder.check_after_lost_changes()
  @start_over()
  @agenda.list_later(Clock.monotonic())
}

fn Watcher.note_airline_change(edit self, airline: Airline, kind: unix.ChangeKind) {
  @agenda.note_change(airline, kind, Clock.monotonic())

  // A new mode or owner is only news if it locks the watcher out.
  if kind is :metadata_changed and not airline_file.may_read(@folder.path, airline) {
    @agenda.look_later(airline, Clock.monotonic())
  }
}

// A file that's no airline's is logged when it lands, and may be a misnamed one that comes or goes.
fn Watcher.note_other_change(edit self, name: Str, change: unix.Change) {
  if change.kind is :closed_after_write | :moved_here { event_log.log_ignored(name) }
  if change.kind is :created | :removed | :moved_here | :moved_away
      and file_names.is_misnamed(change.name) {
    @agenda.list_later(Clock.monotonic())
  }
}

// Linux reports a write only under the name that was opened, which may be another link to the file.
fn Watcher.note_unreported_changes(edit self, folder: io.Folder) {
  for airline, stat in @stats {
    if airline_file.stat_of(folder, airline) != stat {
      @agenda.look_later(airline, Clock.monotonic())
    }
  }
}

fn Watcher.remember_stat(edit self, folder: io.Folder, airline: Airline) {
  if airline_file.stat_of(folder, airline) is some(stat) {
    @stats[airline] = stat
  } else {
    @stats.swap_remove(airline)
  }
}

// Does all that's due, and returns whether there's anything new to report.
fn Watcher.catch_up(edit self) -> Bool {
  has_news = @look_at_due_files()
  if not @agenda.take_listing(has_news, Clock.monotonic()) { return has_news }
  @list_and_look() or has_news
}

// Brings the misnamed files up to date. One that has gone may now have an airline's name, though
// that change hasn't been heard of yet, so each new file in the listing gets a look first. Returns
// whether there's anything new to report, on the board or among the names.
fn Watcher.list_and_look(edit self) -> Bool {
  claim identical(@limits, old @limits)
    and @reach == old @reach
    and follows_from(@board, old @board)
  claim if succeeds {
    result == (Board.update returned true or @misnamed != old @misnamed)
  }

  // No name leaves the report unless that has every airline's file that was listed in its place.
  claim if succeeds {
    last file_names.list_files(_) returned listing and every name: List<u8> {
      @misnamed.has(name)
        == (listing.misnamed.has(name)
          or ((old @misnamed).has(name)
            and any airline in listing.airlines { not @accounts_for(airline) }))
    }
  }

  folder = @folder.open()
  listing = file_names.list_files(folder)
  for airline in listing.airlines {
    if not @has_looked_at(folder, airline) { @agenda.look_now(airline, Clock.monotonic()) }
  }

  has_news = @look_at_due_files()
  @update_misnamed(listing) or has_news
}

// Returns whether the misnamed files have changed.
fn Watcher.update_misnamed(edit self, take listing: Listing) -> Bool {
  earlier = replace(edit @misnamed, listing.misnamed)

  // A file that went before its look may have got its wrong name back, and one that's still landing
  // may be missing from the report.
  if not listing.airlines.all(airline => @accounts_for(airline)) {
    @misnamed.add_all(earlier)
    @agenda.list_later(Clock.monotonic())
  }

  @misnamed != earlier
}

fn Watcher.accounts_for(self, airline: Airline) -> Bool {
  @board.mentions(airline) and not @agenda.is_landing(airline)
}

// Whether the last look at an airline's name was at the file that has it now.
fn Watcher.has_looked_at(self, folder: io.Folder, airline: Airline) -> Bool {
  @stats.get(airline) is some(earlier)
    and airline_file.stat_of(folder, airline) is some(stat)
    and stat.is_same_file(earlier)
}

// Returns whether there's anything new to report.
fn Watcher.look_at_due_files(edit self) -> Bool {
  claim identical(@limits, old @limits)
    and @reach == old @reach
    and identical(@misnamed, old @misnamed)
  claim if succeeds { result == Board.update returned true }
  claim if succeeds and not result {
    @board.schedules == old @board.schedules and @board.holdups == old @board.holdups
  }

  claim follows_from(@board, old @board)

  // Every file that's due is looked at, and the board takes in each finding, unless the file has
  // only just gone, or is held up and has only just landed.
  claim after airline_file.look(_, airline, _) returned found {
    Board.update(airline: airline, finding: found) returned _
      or (found is not :complete(_) and Agenda.note_look(airline: airline) returned :too_soon)
  }

  claim before Board.update(_, airline, found) {
    last Agenda.note_look(_, airline, found, _) returned :stands
  }

  claim if succeeds {
    any Agenda.take_due(_, _) returned due {
      every airline in due { airline_file.look(airline: airline) returned _ }
    }
  }

  // The folder isn't kept open, because Linux wouldn't then report its removal.
  folder = @folder.open()
  @note_unreported_changes(folder)
  due = @agenda.take_due(Clock.monotonic())
  var has_news = false
  for at, airline in due {
    invariant every done in due[..at] { airline_file.look(airline: done) returned _ }
    invariant follows_from(@board, old @board)

    @remember_stat(folder, airline)
    finding = airline_file.look(folder, airline, @agenda.seems_open(airline, Clock.monotonic()))
    verdict = @agenda.note_look(airline, finding, Clock.monotonic())
    if verdict is :stands and @board.update(airline, finding) {
      event_log.log_finding(airline, finding)
      has_news = true
    }
  }

  has_news
}

// Whether a board is what the latest update left, or is still the first if there has been none.
spec fn follows_from(board: Board, first: Board) -> Bool {
  if Board.update called {
    last Board.update(left, _, _) returned _ and identical(left, board)
  } else {
    identical(board, first)
  }
}

// Returns true if no window is over a limit.
fn Watcher.recheck(self, time: Moment?) -> Bool {
  claim if succeeds {
    any report.render(shown_time, board, misnamed, found, advice) returned text {
      shown_time == time
        and identical(board, @board)
        and identical(misnamed, @misnamed)
        and are_breaches_on(found, board, @limits)
        and is_advice_on(advice, board, @limits, @reach)
        and io.printed() == text.bytes
        and result == found.is_empty()
    }
  }

  day = @board.day()
  found = breaches.find(day, @limits)
  advice = @reach.map(reach => offers.advise(day, @limits, reach))
  event_log.log_recheck(day.movements.size, found)
  if advice is some(given) { event_log.log_advice(given) }
  io.write_stdout(report.render(time, @board, @misnamed, found, advice))
  found.is_empty()
}
