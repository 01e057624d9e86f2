// Decides when to look at each airline's file, whether to believe what a look finds, and when to
// list the misnamed files.
//
// A file goes from a change to a report in four steps, which come in this order below.
// 1. `note_change` hears what Linux says has happened to the file, and makes it due.
// 2. `take_due` hands it to the watcher when its time comes.
// 3. The watcher looks at it, and `seems_open` gives the guess that the look may need.
// 4. `note_look` says whether the finding stands, and so goes on the board and into a report. If it
//    came too soon, or may clear by itself, the file is made due again.
import unix { ChangeKind }
import ./airline_file { Finding }
import ./flight { Airline }

// How long a change that may be only half done is kept out of the reports. That's a removal, a
// holdup of a file that has just landed, or a misnamed file's coming or going. It's also the
// longest wait for a look at a file that has changed, is open or can't be read.
pub const settle_time = 250ms

// The wait for a look that can't be made at once, but has to come before the next upload.
const shortest_wait = 2ms

// A sign that a file may be finished, which no look has yet confirmed. Linux reports a close just
// before it takes effect, and reports a link to a finished file as it does a new, empty one.
data Landing { since: MonotonicTime, is_only_created: Bool }

// All that's known of one airline's file between looks.
type FileState {
  // Linux has reported a write, and no close since.
  awaits_close: Bool = false,
  landing: Landing? = none,
  // When it was removed, or else was first found to be missing, until that's believed.
  gone_since: MonotonicTime? = none,
  // When looks began to find it being written, since it last landed. This only paces the retries.
  retried_since: MonotonicTime? = none,
}

pub type Agenda {
  files: Map<Airline, FileState> = Map(),
  // The queue of looks. Files that are due together are read and logged in the order they joined.
  due_at: Map<Airline, MonotonicTime> = Map(),
  listing_due_at: MonotonicTime? = none,
}

pub fn Agenda.new() -> Agenda { Agenda {} }

fn Agenda.state_of(self, airline: Airline) -> FileState { @files.get(airline) else FileState {} }

pub spec fn Agenda.is_due_by(self, airline: Airline, time: MonotonicTime) -> Bool {
  @due_at.get(airline) is some(due) and due <= time
}

pub fn Agenda.note_change(edit self, airline: Airline, kind: ChangeKind, now: MonotonicTime) {
  // Any change to a file's bytes or its name gets it a look, at once if the file may be finished.
  claim match kind {
    :closed_after_write | :moved_here => @is_due_by(airline, now)
    :created => @is_due_by(airline, now + 2ms)
    :removed | :moved_away | :written =>
      @due_at.get(airline) == ((old @due_at).get(airline) else now + 250ms)
    :metadata_changed | :watch_ended | :events_lost | :unreadable => @due_at == old @due_at
  }

  claim every other: Airline {
    if other != airline { @due_at.get(other) == (old @due_at).get(other) }
  }

  // A file awaits a close from a write until it's closed, it goes, or another takes its name. That
  // isn't the only way to seem open: `seems_open` also counts a file that has just been created.
  claim every each: Airline {
    @state_of(each).awaits_close == match kind {
      :written if each == airline => true
      :closed_after_write | :moved_here | :created | :removed | :moved_away if each == airline =>
        false
      else => (old self).state_of(each).awaits_close
    }
  }

  edit file = @files.get_or_insert(airline, FileState {})
  match kind {
    :written => {
      file.awaits_close = true
      @look_later(airline, now)
    }
    // This may be the close of a file that has been removed, so it leaves `gone_since` alone.
    :closed_after_write => {
      file.land(now, is_only_created: false)
      @look_now(airline, now)
    }
    :moved_here => {
      file.gone_since = none
      file.land(now, is_only_created: false)
      @look_now(airline, now)
    }
    // Some SFTP servers put a finished file in place by a hard link, which is only :created.
    :created => {
      file.gone_since = none
      file.land(now, is_only_created: true)
      @look_by(airline, now + shortest_wait)
    }
    :removed | :moved_away => {
      file.awaits_close = false
      file.gone_since = now
      @look_later(airline, now)
    }
    :metadata_changed | :watch_ended | :events_lost | :unreadable => {}
  }
}

// An earlier time stands, so that a stream of changes can't keep a holdup out of the reports.
fn FileState.land(edit self, now: MonotonicTime, is_only_created: Bool) {
  @landing = Landing { since: @landing?.since else now, is_only_created }
  @awaits_close = false
  @retried_since = none
}

// Makes these files due now. No file awaits a close any more, since that may have been lost. It
// keeps when each went, or a flood that loses changes again and again would put off every removal.
pub fn Agenda.start_over(edit self, airlines: [Airline], now: MonotonicTime) {
  claim every airline in airlines { @is_due_by(airline, now) }

  for _, edit file in @files { file.awaits_close = false }
  for airline in airlines { @due_at[airline] = now }
}

pub fn Agenda.look_now(edit self, airline: Airline, now: MonotonicTime) { @due_at[airline] = now }

fn Agenda.look_by(edit self, airline: Airline, time: MonotonicTime) {
  @due_at[airline] = min(@due_at.get(airline) else time, time)
}

// An earlier time stands, so that a stream of changes can't put the look off for ever.
pub fn Agenda.look_later(edit self, airline: Airline, now: MonotonicTime) {
  if not @due_at.has(airline) { @due_at[airline] = now + settle_time }
}

pub fn Agenda.next_due(self) -> MonotonicTime? {
  claim every _, time in @due_at { result is some(first) and first <= time }
  claim if @listing_due_at is some(time) { result is some(first) and first <= time }

  var times = @due_at.values()
  if @listing_due_at is some(time) { times.push(time) }
  times.min()
}

pub fn Agenda.take_due(edit self, now: MonotonicTime) -> List<Airline> {
  // It takes just the files that are due, and forgets none of the others.
  claim every airline: Airline {
    result.has(airline) == (old self).is_due_by(airline, now)
      and @due_at.get(airline)
        == if result.has(airline) { none } else { (old @due_at).get(airline) }
  }

  due = @due_at.keys().filter(airline => @due_at[airline] <= now)
  @due_at.retain((_, time) => time > now)
  due
}

// A file that has only just been created may have writes that haven't been reported yet.
pub fn Agenda.seems_open(self, airline: Airline, now: MonotonicTime) -> Bool {
  claim if @state_of(airline).awaits_close { result }
  claim if result { @state_of(airline).awaits_close or @is_landing(airline) }

  file = @state_of(airline)
  is_new =
    file.landing is some(landing) and landing.is_only_created and now < landing.since + settle_time
  is_new or file.awaits_close
}

pub fn Agenda.is_landing(self, airline: Airline) -> Bool { @state_of(airline).landing is not none }

// What to do with a finding. One that stands goes on the board, and one that's too soon is dropped.
pub type Verdict = stands | too_soon

// Takes in what a look has just found, and plans the file's next look if it needs one.
pub fn Agenda.note_look(
  edit self,
  airline: Airline,
  finding: Finding,
  now: MonotonicTime,
) -> Verdict {
  // A file is taken as gone just if its name has been free for 250 ms, or else is looked at then.
  claim if finding is :missing {
    gone_since = (old self).state_of(airline).gone_since
    (result is :stands) == (gone_since is some(since) and now - since >= 250ms)
      and (result is :stands or @is_due_by(airline, (gone_since else now) + 250ms))
  }

  // Otherwise it only puts off a holdup, and only until 250 ms after the file began to land.
  claim if result is :too_soon and finding is not :missing {
    finding is :held_up(_)
      and (old self).state_of(airline).landing is some(landing)
      and now < landing.since + 250ms
      and @is_due_by(airline, landing.since + 250ms)
  }

  // It plans no other look, except to retry a file that's open or can't be read.
  claim every other: Airline {
    is_done = result is :stands and finding is not :held_up(:being_written | :unreadable(_))
    if is_done or other != airline { @due_at.get(other) == (old @due_at).get(other) }
  }

  file = @state_of(airline)
  is_too_soon = file.is_too_soon(finding, now)

  // The look ends each of the file's waits, except one that this finding keeps going.
  var next = FileState { awaits_close: file.awaits_close }
  match finding {
    :complete(_) => {}
    :missing => if is_too_soon { next.gone_since = file.gone_since else now }
    :held_up(holdup) => {
      if is_too_soon { next.landing = file.landing }
      if holdup is :being_written { next.retried_since = file.retried_since else now }
    }
  }

  @files[airline] = next
  if next.gone_since is some(since) { @look_by(airline, since + settle_time) }
  if next.landing is some(landing) { @look_by(airline, landing.since + settle_time) }
  if next.retried_since is some(since) { @look_by(airline, now + retry_wait(now - since)) }
  if finding is :held_up(:unreadable(_)) { @look_later(airline, now) }
  if is_too_soon { :too_soon } else { :stands }
}

// A file may be missing only because it's being replaced. One that has just landed may be held up
// only because its close, or a new file's bytes, are yet to come.
fn FileState.is_too_soon(self, finding: Finding, now: MonotonicTime) -> Bool {
  match finding {
    :complete(_) => false
    :missing => now - (@gone_since else now) < settle_time
    :held_up(holdup) => {
      landing = @landing else return false
      (holdup is :being_written or landing.is_only_created) and now < landing.since + settle_time
    }
  }
}

// An open file may be about to close, so it's tried again soon, and then less and less often.
fn retry_wait(open_for: Duration) -> Duration { (open_for / 10).clamp(shortest_wait, settle_time) }

// The listing of misnamed files waits as long as a removal does, so that a file which is given a
// wrong name is withdrawn in the report that first lists it.
pub fn Agenda.list_later(edit self, now: MonotonicTime) {
  @listing_due_at = @listing_due_at else now + settle_time
}

// Returns whether to list the folder now. A listing that's waiting goes ahead of any report.
pub fn Agenda.take_listing(edit self, is_report_due: Bool, now: MonotonicTime) -> Bool {
  due = @listing_due_at else return false
  if now < due and not is_report_due { return false }
  @listing_due_at = none
  true
}
