// Decides when to look at each airline's file, and when to list the misnamed ones, from what the
// system says has happened.
import unix { ChangeKind }
import ./drop_folder { Finding }
import ./flight { Airline }

// A file that's removed or created is often being replaced, so it's given this long to settle. A
// file that's open or unreadable is tried again at least this often.
pub const settle_time = 250ms

// The wait for a look that can't be made at once, but has to come before the next upload.
const shortest_wait = 2ms

// A sign that a file may be finished, which no look has yet confirmed. Linux reports a close just
// before it takes effect, and reports a link to a finished file as it does a new, empty one.
data Landing { since: MonotonicTime, is_only_created: Bool }

pub type Agenda {
  due_at: Map<Airline, MonotonicTime> = Map(),
  // The files that have been written to, and not closed since.
  unclosed: Set<Airline> = Set(),
  // When each file that seems to have gone was removed, or else was first found to be missing.
  gone_since: Map<Airline, MonotonicTime> = Map(),
  landings: Map<Airline, Landing> = Map(),
  // When each file that's open was first found so, since its last close.
  open_since: Map<Airline, MonotonicTime> = Map(),
  listing_due_at: MonotonicTime? = none,
}

pub fn Agenda.new() -> Agenda { Agenda {} }

pub spec fn Agenda.is_due_by(self, airline: Airline, time: MonotonicTime) -> Bool {
  @due_at.get(airline) is some(due) and due <= time
}

pub fn Agenda.note(edit self, airline: Airline, kind: ChangeKind, now: MonotonicTime) {
  // Any change to a file's bytes or its name gets it a look, at once if the file may be finished.
  claim match kind {
    :closed_after_write | :moved_here => @is_due_by(airline, now)
    :created => @is_due_by(airline, now + 2ms)
    :removed | :moved_away | :written =>
      @due_at.get(airline) == ((old @due_at).get(airline) else now + 250ms)
    :metadata_changed | :watch_ended | :events_lost | :unreadable => @due_at == old @due_at
  }

  claim every other: Airline {
    if other != airline { @due_at.get(other) == (old @due_at).get(other) }
  }

  // A file seems open from a write until it's closed, or its name is given to another.
  claim every each: Airline {
    @unclosed.has(each) == match kind {
      :written if each == airline => true
      :closed_after_write | :moved_here | :created | :removed | :moved_away if each == airline =>
        false
      else => (old @unclosed).has(each)
    }
  }

  match kind {
    :removed | :moved_away => @gone_since[airline] = now
    :created | :moved_here => { @gone_since.swap_remove(airline) }
    else => {}
  }

  match kind {
    :closed_after_write | :moved_here => {
      @unclosed.swap_remove(airline)
      @note_landing(airline, false, now)
      @look_now(airline, now)
    }
    // Some SFTP servers put a finished file in place by a hard link, which is only :created.
    :created => {
      @unclosed.swap_remove(airline)
      @note_landing(airline, true, now)
      @look_by(airline, now + shortest_wait)
    }
    :removed | :moved_away => {
      @unclosed.swap_remove(airline)
      @look_later(airline, now)
    }
    :written => {
      @unclosed.add(airline)
      @look_later(airline, now)
    }
    :metadata_changed | :watch_ended | :events_lost | :unreadable => {}
  }
}

// An earlier time stands, so that a stream of changes can't keep a holdup out of the reports.
fn Agenda.note_landing(edit self, airline: Airline, is_only_created: Bool, now: MonotonicTime) {
  since = @landings.get(airline)?.since else now
  @landings[airline] = Landing { since, is_only_created }
  @open_since.swap_remove(airline)
}

pub fn Agenda.is_landing(self, airline: Airline) -> Bool { @landings.has(airline) }

fn Agenda.look_by(edit self, airline: Airline, time: MonotonicTime) {
  @due_at[airline] = min(@due_at.get(airline) else time, time)
}

pub fn Agenda.look_now(edit self, airline: Airline, now: MonotonicTime) { @due_at[airline] = now }

// An earlier time stands, so that a stream of changes can't put the look off for ever.
pub fn Agenda.look_later(edit self, airline: Airline, now: MonotonicTime) {
  if not @due_at.has(airline) { @due_at[airline] = now + settle_time }
}

// It waits as long as a removal does, so that a file which is given a wrong name is withdrawn in
// the report that first lists it.
pub fn Agenda.list_later(edit self, now: MonotonicTime) {
  @listing_due_at = @listing_due_at else now + settle_time
}

// Returns whether to list the folder now. A listing that's waiting goes ahead of any report.
pub fn Agenda.take_listing(edit self, is_report_due: Bool, now: MonotonicTime) -> Bool {
  due = @listing_due_at else return false
  if now < due and not is_report_due { return false }
  @listing_due_at = none
  true
}

// Returns whether to act on what a look has just found. A look that was due for another reason may
// find a file missing while it's being replaced, and then it's looked at again.
pub fn Agenda.has_settled(
  edit self,
  airline: Airline,
  is_missing: Bool,
  now: MonotonicTime,
) -> Bool {
  claim result
    == (not is_missing or ((old @gone_since).get(airline) is some(since) and now - since >= 250ms))
  claim result or @is_due_by(airline, ((old @gone_since).get(airline) else now) + 250ms)
  claim every other: Airline {
    if result or other != airline { @due_at.get(other) == (old @due_at).get(other) }
  }

  since = @gone_since.swap_remove(airline) else now
  if not is_missing or now - since >= settle_time { return true }

  @gone_since[airline] = since
  @due_at[airline] = since + settle_time
  false
}

// Returns whether a look has found a holdup that may only mean that it came too soon. That isn't
// reported, and the file is looked at again.
pub fn Agenda.is_too_soon(
  edit self,
  airline: Airline,
  finding: Finding,
  now: MonotonicTime,
) -> Bool {
  // It only puts off a holdup, and only until 250 ms after the file began to land.
  claim if result {
    finding is :held_up(_)
      and (old @landings).get(airline) is some(landing)
      and now < landing.since + 250ms
      and @is_due_by(airline, landing.since + 250ms)
  }

  landing = @landings.swap_remove(airline) else return false
  :held_up(holdup) = finding else return false
  may_clear = holdup is :being_written or landing.is_only_created
  if not may_clear or now >= landing.since + settle_time { return false }

  @landings[airline] = landing
  @look_by(airline, landing.since + settle_time)
  true
}

// Plans another look at a file whose holdup can clear with no further change. An open file may be
// about to close, so it's tried again soon, and then less and less often.
pub fn Agenda.plan_retry(edit self, airline: Airline, finding: Finding, now: MonotonicTime) {
  since = @open_since.swap_remove(airline) else now
  match finding {
    :held_up(:being_written) => {
      @open_since[airline] = since
      @look_by(airline, now + ((now - since) / 10).clamp(shortest_wait, settle_time))
    }
    :held_up(:unreadable(_)) => @look_later(airline, now)
    :held_up(:no_end | :has_gap(_)) | :complete(_) | :missing => {}
  }
}

// Makes these files due now. It forgets which were open, since their closes may have been lost. It
// keeps when each went, or a flood that loses changes again and again would put off every removal.
pub fn Agenda.start_over(edit self, airlines: [Airline], now: MonotonicTime) {
  claim every airline in airlines { @is_due_by(airline, now) }

  @unclosed.clear()
  for airline in airlines { @due_at[airline] = now }
}

// A file that has only just been created may have writes that haven't been reported yet.
pub fn Agenda.seems_open(self, airline: Airline, now: MonotonicTime) -> Bool {
  claim if @unclosed.has(airline) { result }
  claim if result { @unclosed.has(airline) or @is_landing(airline) }

  is_new = @landings.get(airline) is some(landing)
    and landing.is_only_created
    and now < landing.since + settle_time
  is_new or @unclosed.has(airline)
}

pub fn Agenda.next_due(self) -> MonotonicTime? {
  claim every _, time in @due_at { result is some(first) and first <= time }
  claim if @listing_due_at is some(time) { result is some(first) and first <= time }

  var times = @due_at.values()
  if @listing_due_at is some(time) { times.push(time) }
  times.min()
}

pub fn Agenda.take_due(edit self, now: MonotonicTime) -> List<Airline> {
  // It takes just the files that are due, and forgets none of the others.
  claim every airline: Airline {
    result.has(airline) == (old self).is_due_by(airline, now)
      and @due_at.get(airline)
        == if result.has(airline) { none } else { (old @due_at).get(airline) }
  }

  due = @due_at.keys().filter(airline => @due_at[airline] <= now)
  @due_at.retain((_, time) => time > now)
  due
}
